// Walks over open ground, and the proofs about them. None of this runs. It says what the search in
// routes.stet has to find, and has to stay separate, or one slip would change both.
part of park

// ---- There's a walk between any two open spots ----

// Where these steps lead, or none if one of them is blocked.
spec fn walk(park: Park, from: Spot, steps: [Heading]) -> Spot? {
  first = steps.first() else return from
  walk(park, try park.step(from, first), steps[1..])
}

spec fn reversed(heading: Heading) -> Heading { Heading.all[(Int(heading) + 4) % 8] }

// The steps from one open spot to another, by way of home.
spec fn way(park: Park, from: Spot, to: Spot) -> [Heading] {
  decreases (park.ways_home.length_from(from) else 0) + (park.ways_home.length_from(to) else 0)

  if park.ways_home.heading_from(from) is some(heading) and from.neighbor(heading) is some(next) {
    [heading] + way(park, next, to)
  } else if park.ways_home.heading_from(to) is some(heading)
      and to.neighbor(heading) is some(next) {
    way(park, from, next) + [reversed(heading)]
  } else {
    []
  }
}

proof fn one_more_step(park: Park, from: Spot, steps: [Heading], last: Heading) {
  claim if walk(park, from, steps) is some(end) {
    walk(park, from, steps + [last]) == park.step(end, last)
  }

  if steps.first() is some(first) and park.step(from, first) is some(next) {
    one_more_step(park, next, steps[1..], last)
  }
}

// In any park, every open spot can be walked to from every other.
pub proof fn open_ground_is_connected(park: Park, from: Spot, to: Spot) {
  require park.is_open(from) and park.is_open(to)
  claim walk(park, from, way(park, from, to)) == to
  decreases (park.ways_home.length_from(from) else 0) + (park.ways_home.length_from(to) else 0)

  if park.ways_home.heading_from(from) is some(heading) and from.neighbor(heading) is some(next) {
    open_ground_is_connected(park, next, to)
  } else if park.ways_home.heading_from(to) is some(heading)
      and to.neighbor(heading) is some(next) {
    open_ground_is_connected(park, from, next)
    one_more_step(park, from, way(park, from, next), reversed(heading))
  }
}

// ---- How far it is on foot ----

// Lengths are in tenths of a straight step.
pub spec fn step_length(heading: Heading) -> Int {
  if heading.dx == 0 or heading.dy == 0 { 10 } else { 14 }
}

spec fn length(steps: [Heading]) -> Int {
  claim result >= 0

  first = steps.first() else return 0
  step_length(first) + length(steps[1..])
}

spec data Walk { steps: [Heading] }

// The length of the shortest walk, or `limit` if none is shorter than that.
spec fn shortest(park: Park, from: Spot, to: Spot, limit: Int) -> Int {
  claim every other: Walk {
    if walk(park, from, other.steps) == to { result <= length(other.steps) }
  }

  claim result == limit or any best: Walk {
    walk(park, from, best.steps) == to and length(best.steps) == result
  }

  decreases max(limit, 0)

  if any other: Walk {
    walk(park, from, other.steps) == to and length(other.steps) < limit
  } {
    shortest(park, from, to, limit - 1)
  } else {
    limit
  }
}

// The length of the shortest walk between two open spots, by the steps that a dog can take.
pub spec fn Park.distance(self, from: Spot, to: Spot) -> Int {
  opaque
  shortest(self, from, to, length(way(self, from, to)))
}

// Some walk is just that long, and none is shorter.
pub proof fn distance_is_shortest(park: Park, from: Spot, to: Spot) {
  require park.is_open(from) and park.is_open(to)
  claim any best: Walk {
    walk(park, from, best.steps) == to and length(best.steps) == park.distance(from, to)
  }

  claim every other: Walk {
    if walk(park, from, other.steps) == to { park.distance(from, to) <= length(other.steps) }
  }

  open_ground_is_connected(park, from, to)
}

// No step gains more than its own length.
pub proof fn step_gains_no_more(park: Park, from: Spot, heading: Heading, next: Spot, to: Spot) {
  require park.is_open(from) and park.is_open(to) and park.step(from, heading) == next
  claim park.distance(from, to) <= step_length(heading) + park.distance(next, to)

  distance_is_shortest(park, from, to)
  prove every rest: Walk {
    if walk(park, next, rest.steps) == to {
      park.distance(from, to) <= step_length(heading) + length(rest.steps)
    }
  } by {
    whole = Walk { steps: [heading] + rest.steps }
    prove walk(park, from, whole.steps) == to
      and length(whole.steps) == step_length(heading) + length(rest.steps)
  }
}

// ---- A search finds every open spot, and how far each is ----

// These routes start from every open spot, and from no other. If they take all eight moves, each
// is as short as any walk to their goal.
pub spec fn Park.is_mapped_by(self, routes: Routes) -> Bool {
  opaque
  every spot: Spot {
    routes.has(spot) == @is_open(spot)
      and if routes.moves == :all_eight and routes.length_from(spot) is some(length) {
        length == @distance(spot, routes.goal)
      } else {
        true
      }
  }
}

// A search that stops only where open ground does reaches an open spot just if it reaches home.
proof fn reaches_all_or_none(park: Park, routes: Routes, spot: Spot) {
  require park.is_open(spot)
  require every from: Spot, next: Spot {
    if routes.has(from) and from.is_beside(next) and park.is_open(next) { routes.has(next) }
  }

  claim routes.has(spot) == routes.has(home)
  decreases park.ways_home.length_from(spot) else 0

  if spot != home and spot.neighbor(park.ways_home.next_step(spot)) is some(next) {
    reaches_all_or_none(park, routes, next)
  }
}

// What a search by all eight moves leaves: it has stayed on open ground, and missed no short cut.
spec fn is_full_search(park: Park, routes: Routes) -> Bool {
  routes.length_from(routes.goal) == 0
    and (every spot: Spot {
      if routes.has(spot) { park.is_open(spot) }
    })
    and every spot: Spot, heading: Heading {
      if routes.length_from(spot) is some(near) and park.step(spot, heading) is some(next) {
        routes.length_from(next) is some(far) and far <= near + step_length(heading)
      }
    }
}

proof fn no_walk_is_shorter(park: Park, routes: Routes, from: Spot, steps: [Heading]) {
  require is_full_search(park, routes)
    and park.is_open(from)
    and walk(park, from, steps) == routes.goal
  claim routes.length_from(from) is some(found) and found <= length(steps)

  if steps.first() is some(first) and park.step(from, first) is some(next) {
    no_walk_is_shorter(park, routes, next, steps[1..])
  }
}

// The walk that the routes give.
spec fn route(routes: Routes, from: Spot) -> [Heading] {
  decreases routes.length_from(from) else 0

  heading = routes.heading_from(from) else return []
  next = from.neighbor(heading) else return []
  [heading] + route(routes, next)
}

proof fn route_is_no_longer(park: Park, routes: Routes, from: Spot) {
  require is_full_search(park, routes) and routes.has(from)
  claim walk(park, from, route(routes, from)) == routes.goal
  claim routes.length_from(from) is some(found) and length(route(routes, from)) <= found
  decreases routes.length_from(from) else 0

  if routes.heading_from(from) is some(heading) and from.neighbor(heading) is some(next) {
    route_is_no_longer(park, routes, next)
  }
}

proof fn finds_the_distance(park: Park, routes: Routes, from: Spot) {
  require is_full_search(park, routes) and routes.has(from)
  claim routes.length_from(from) is some(found) and found == park.distance(from, routes.goal)

  distance_is_shortest(park, from, routes.goal)
  route_is_no_longer(park, routes, from)
  prove every other: Walk {
    if walk(park, from, other.steps) == routes.goal {
      (routes.length_from(from) else 0) <= length(other.steps)
    }
  } by {
    no_walk_is_shorter(park, routes, from, other.steps)
  }
}
