// How far it is from one spot to another on foot. None of this runs. It says what the search in
// routes.stet has to find, and has to stay separate, or one slip would change both.
part of park

// Lengths are in tenths of a straight step.
pub spec fn step_length(heading: Heading) -> Int {
  if heading.dx == 0 or heading.dy == 0 { 10 } else { 14 }
}

spec fn length(steps: [Heading]) -> Int {
  claim result >= 0

  first = steps.first() else return 0
  step_length(first) + length(steps[1..])
}

spec data Walk { steps: [Heading] }

// The length of the shortest walk, or `limit` if none is shorter than that.
spec fn shortest(park: Park, from: Spot, to: Spot, limit: Int) -> Int {
  claim every other: Walk {
    if walk(park, from, other.steps) == to { result <= length(other.steps) }
  }

  claim result == limit or any best: Walk {
    walk(park, from, best.steps) == to and length(best.steps) == result
  }

  decreases max(limit, 0)

  if any other: Walk {
    walk(park, from, other.steps) == to and length(other.steps) < limit
  } {
    shortest(park, from, to, limit - 1)
  } else {
    limit
  }
}

// The length of the shortest walk between two open spots, by the steps that a dog can take.
pub spec fn Park.distance(self, from: Spot, to: Spot) -> Int {
  opaque
  shortest(self, from, to, length(way(self, from, to)))
}

// Some walk is just that long, and none is shorter.
pub proof fn distance_is_shortest(park: Park, from: Spot, to: Spot) {
  require park.is_open(from) and park.is_open(to)
  claim any best: Walk {
    walk(park, from, best.steps) == to and length(best.steps) == park.distance(from, to)
  }

  claim every other: Walk {
    if walk(park, from, other.steps) == to { park.distance(from, to) <= length(other.steps) }
  }

  open_ground_is_connected(park, from, to)
}

// What a search by all eight moves leaves: it has stayed on open ground, and missed no short cut.
spec fn is_full_search(park: Park, routes: Routes) -> Bool {
  routes.length_from(routes.goal) == 0
    and (every spot: Spot {
      if routes.has(spot) { park.is_open(spot) }
    })
    and every spot: Spot, heading: Heading {
      if routes.length_from(spot) is some(near) and park.step(spot, heading) is some(next) {
        routes.length_from(next) is some(far) and far <= near + step_length(heading)
      }
    }
}

proof fn no_walk_is_shorter(park: Park, routes: Routes, from: Spot, steps: [Heading]) {
  require is_full_search(park, routes)
    and park.is_open(from)
    and walk(park, from, steps) == routes.goal
  claim routes.length_from(from) is some(found) and found <= length(steps)

  if steps.first() is some(first) and park.step(from, first) is some(next) {
    no_walk_is_shorter(park, routes, next, steps[1..])
  }
}

// The walk that the routes give.
spec fn route(routes: Routes, from: Spot) -> [Heading] {
  decreases routes.length_from(from) else 0

  heading = routes.heading_from(from) else return []
  next = from.neighbor(heading) else return []
  [heading] + route(routes, next)
}

proof fn route_is_no_longer(park: Park, routes: Routes, from: Spot) {
  require is_full_search(park, routes) and routes.has(from)
  claim walk(park, from, route(routes, from)) == routes.goal
  claim routes.length_from(from) is some(found) and length(route(routes, from)) <= found
  decreases routes.length_from(from) else 0

  if routes.heading_from(from) is some(heading) and from.neighbor(heading) is some(next) {
    route_is_no_longer(park, routes, next)
  }
}

proof fn finds_the_distance(park: Park, routes: Routes, from: Spot) {
  require is_full_search(park, routes) and routes.has(from)
  claim routes.length_from(from) is some(found) and found == park.distance(from, routes.goal)

  distance_is_shortest(park, from, routes.goal)
  route_is_no_longer(park, routes, from)
  prove every other: Walk {
    if walk(park, from, other.steps) == routes.goal {
      (routes.length_from(from) else 0) <= length(other.steps)
    }
  } by {
    no_walk_is_shorter(park, routes, from, other.steps)
  }
}

// No step gains more than its own length.
pub proof fn step_gains_no_more(park: Park, from: Spot, heading: Heading, next: Spot, to: Spot) {
  require park.is_open(from) and park.is_open(to) and park.step(from, heading) == next
  claim park.distance(from, to) <= step_length(heading) + park.distance(next, to)

  distance_is_shortest(park, from, to)
  prove every rest: Walk {
    if walk(park, next, rest.steps) == to {
      park.distance(from, to) <= step_length(heading) + length(rest.steps)
    }
  } by {
    whole = Walk { steps: [heading] + rest.steps }
    prove walk(park, from, whole.steps) == to
      and length(whole.steps) == step_length(heading) + length(rest.steps)
  }
}
