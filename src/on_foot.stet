// How far it is from one spot to another on foot. None of this runs. It says what the search in
// routes.stet has to find, and has to stay separate, or one slip would change both.
part of park

// Lengths are in tenths of a straight step.
pub spec fn step_length(heading: Heading) -> Int {
  if heading.dx == 0 or heading.dy == 0 { 10 } else { 14 }
}

spec fn length(steps: [Heading]) -> Int {
  claim result >= 0

  first = steps.first() else return 0
  step_length(first) + length(steps[1..])
}

spec data Walk { steps: [Heading] }

// The length of the shortest walk, or `limit` if none is shorter than that.
spec fn shortest(park: Park, from: Spot, to: Spot, limit: Int) -> Int {
  claim every other: Walk {
    if walk(park, from, other.steps) == to { result <= length(other.steps) }
  }

  claim result == limit or any best: Walk {
    walk(park, from, best.steps) == to and length(best.steps) == result
  }

  decreases max(limit, 0)

  if any other: Walk {
    walk(park, from, other.steps) == to and length(other.steps) < limit
  } {
    shortest(park, from, to, limit - 1)
  } else {
    limit
  }
}

// The length of the shortest walk between two open spots, by the steps that a dog can take.
pub spec fn Park.distance(self, from: Spot, to: Spot) -> Int {
  opaque
  shortest(self, from, to, length(way(self, from, to)))
}

// Some walk is just that long, and none is shorter.
pub proof fn distance_is_shortest(park: Park, from: Spot, to: Spot) {
  require park.is_open(from) and park.is_open(to)
  claim any best: Walk {
    walk(park, from, best.steps) == to and length(best.steps) == park.distance(from, to)
  }

  claim every other: Walk {
    if walk(park, from, other.steps) == to { park.distance(from, to) <= length(other.steps) }
  }

  open_ground_is_connected(park, from, to)
  by_home = Walk { steps: way(park, from, to) }
  prove walk(park, from, by_home.steps) == to
}
