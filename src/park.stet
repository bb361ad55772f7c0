// The park: its obstacles, the owner's blanket, and the ground that dogs and balls can be on.
part on_foot

import random
import ./ground { Heading, Spot, height }
import ./routes { Moves, Routes }

// The middle of the owner's blanket.
pub const home = Spot { x: 191, y: 18 }
pub const blanket_half_width = 8
pub const blanket_half_height = 7

// Where she comes into the park.
pub const gate = Spot { x: 4, y: home.y }

// Each strip of the park between these gets one obstacle, which leaves both ends clear.
const first_obstacle_x = 52
const last_obstacle_x = 168
const strip_width = 13

// Every park has this in one of its strips, so that no outing is a straight run home.
const centerpiece = Obstacle {
  shape: :fountain,
  center: Spot { x: first_obstacle_x + 4 * strip_width, y: home.y },
}

pub table Shape | half_width: Int | half_height: Int | is_round: Bool {
  tree          | 4               | 4                | true
  fountain      | 6               | 5                | true
  hedge         | 1               | 6                | false
  bench         | 5               | 1                | false
}

pub data Obstacle { shape: Shape, center: Spot }

pub fn Obstacle.covers(self, spot: Spot) -> Bool {
  (dx, dy) = (spot.x - @center.x, spot.y - @center.y)
  if dx.abs() > @shape.half_width or dy.abs() > @shape.half_height { return false }

  (across, down) = (2 * @shape.half_width + 1, 2 * @shape.half_height + 1)
  not @shape.is_round or (2 * dx * down).pow(2) + (2 * dy * across).pow(2) <= (across * down).pow(2)
}

pub fn is_on_blanket(spot: Spot) -> Bool {
  // Its hem counts, on all four sides.
  claim result == (183 <= spot.x <= 199 and 11 <= spot.y <= 25)

  (spot.x - home.x).abs() <= blanket_half_width and (spot.y - home.y).abs() <= blanket_half_height
}

// The square of the distance to the blanket's nearest spot, as the crow flies.
pub fn squared_distance_home(spot: Spot) -> Int {
  claim any nearest: Spot {
    is_on_blanket(nearest) and result == spot.squared_distance(nearest)
  }

  claim every other: Spot {
    if is_on_blanket(other) { result <= spot.squared_distance(other) }
  }

  nearest = Spot {
    x: spot.x.clamp(home.x - blanket_half_width, home.x + blanket_half_width),
    y: spot.y.clamp(home.y - blanket_half_height, home.y + blanket_half_height),
  }

  spot.squared_distance(nearest)
}

// The routes are frozen because the whole game is copied at each event.
pub type Park { pub readonly obstacles: List<Obstacle>, ways_home: Frozen<Routes> }
  claim @ways_home.goal == home and @ways_home.moves == :straight and @ways_home.has(home)
  // Open ground leaves out the obstacles, and ends only at one of them or at the fence.
  claim every spot: Spot {
    if @ways_home.has(spot) { spot == home or is_clear(@obstacles, spot) }
  }
  claim every spot: Spot, next: Spot {
    if @ways_home.has(spot) and spot.is_beside(next) and is_clear(@obstacles, next) {
      @ways_home.has(next)
    }
  }

fn is_clear(obstacles: [Obstacle], spot: Spot) -> Bool {
  not obstacles.any(obstacle => obstacle.covers(spot))
}

pub fn Park.new(take obstacles: List<Obstacle>) -> Park {
  ways_home = Routes.to(home, :straight, spot => is_clear(obstacles, spot))
  Park { obstacles, ways_home: Frozen.of(ways_home) }
}

pub fn Park.random(edit rng: random.Rng) -> Park {
  claim result.is_open(gate)

  // Obstacles may touch, and very rarely they reach from fence to fence.
  loop {
    park = Park.new(random_obstacles(edit rng))
    if park.is_open(gate) { return park }
  }
}

fn random_obstacles(edit rng: random.Rng) -> List<Obstacle> {
  var obstacles: List<Obstacle> = [centerpiece]
  for x in first_obstacle_x..last_obstacle_x by strip_width {
    if x == centerpiece.center.x { continue }
    center = Spot { x: x + rng.between(-2, 2), y: rng.between(3, height - 4) }
    obstacles.push(Obstacle { shape: Shape.all[rng.below(Shape.all.size)], center })
  }

  obstacles
}

// Open ground is what can be walked to from home. A pocket that obstacles seal off isn't open.
pub fn Park.is_open(self, spot: Spot) -> Bool { @ways_home.has(spot) }

// Returns where one step leads, or none if it's blocked. Dogs and balls all move by this.
pub fn Park.step(self, from: Spot, heading: Heading) -> Spot? {
  claim if result is some(next) { from.neighbor(heading) == next and @is_open(next) }
  claim if from.neighbor(heading) is some(next) and @is_open(next) { result == next }

  next = try from.neighbor(heading)
  if @is_open(next) { next } else { none }
}

// These routes start from every open spot, and from no other. If they take all eight moves, each
// is as short as any walk to their goal.
pub spec fn Park.is_mapped_by(self, routes: Routes) -> Bool {
  opaque
  every spot: Spot {
    routes.has(spot) == @is_open(spot)
      and if routes.moves == :all_eight and routes.length_from(spot) is some(length) {
        length == @distance(spot, routes.goal)
      } else {
        true
      }
  }
}

pub fn Park.routes_to(self, goal: Spot, moves: Moves) -> Routes {
  claim result.goal == goal and result.moves == moves
  claim if @is_open(goal) { @is_mapped_by(result) }

  routes = Routes.to(goal, moves, spot => @is_open(spot))
  prove every spot: Spot {
    if @is_open(spot) { routes.has(spot) == routes.has(home) }
  } by {
    reaches_all_or_none(self, routes, spot)
  }

  prove every spot: Spot {
    if moves == :all_eight and @is_open(goal) and routes.length_from(spot) is some(length) {
      length == @distance(spot, goal)
    }
  } by {
    finds_the_distance(self, routes, spot)
  }

  routes
}

// Returns the open spot that's closest to this one.
pub fn Park.open_spot_near(self, wanted: Spot) -> Spot {
  claim @is_open(result)
  claim if @is_open(wanted) { result == wanted }

  if @is_open(wanted) { return wanted }
  var best = home
  for x in 0..ground.width {
    for y in 0..height {
      spot = Spot { x, y }
      if @is_open(spot) and spot.squared_distance(wanted) < best.squared_distance(wanted) {
        best = spot
      }
    }
  }

  best
}

// Where a ball comes down if it flies this far due east, over anything in its way. If that isn't
// open ground, it falls short.
pub fn Park.landing_east_of(self, from: Spot, distance: Size) -> Spot {
  claim if @is_open(from) { @is_open(result) }
  claim result.y == from.y and from.x <= result.x <= from.x + distance
  claim every spot: Spot {
    if spot.y == from.y and result.x < spot.x <= from.x + distance { not @is_open(spot) }
  }

  for flown in reverse 1..=distance {
    spot = Spot { ..from, x: ground.X.of(from.x + flown) else continue }
    if @is_open(spot) { return spot }
  }

  from
}

// Where these steps lead, or none if one of them is blocked.
spec fn walk(park: Park, from: Spot, steps: [Heading]) -> Spot? {
  first = steps.first() else return from
  walk(park, try park.step(from, first), steps[1..])
}

spec fn reversed(heading: Heading) -> Heading { Heading.all[(Int(heading) + 4) % 8] }

// The steps from one open spot to another, by way of home.
spec fn way(park: Park, from: Spot, to: Spot) -> [Heading] {
  decreases (park.ways_home.length_from(from) else 0) + (park.ways_home.length_from(to) else 0)

  if park.ways_home.heading_from(from) is some(heading) and from.neighbor(heading) is some(next) {
    [heading] + way(park, next, to)
  } else if park.ways_home.heading_from(to) is some(heading)
      and to.neighbor(heading) is some(next) {
    way(park, from, next) + [reversed(heading)]
  } else {
    []
  }
}

proof fn one_more_step(park: Park, from: Spot, steps: [Heading], last: Heading) {
  claim if walk(park, from, steps) is some(end) {
    walk(park, from, steps + [last]) == park.step(end, last)
  }

  if steps.first() is some(first) and park.step(from, first) is some(next) {
    one_more_step(park, next, steps[1..], last)
  }
}

// In any park, every open spot can be walked to from every other.
pub proof fn open_ground_is_connected(park: Park, from: Spot, to: Spot) {
  require park.is_open(from) and park.is_open(to)
  claim walk(park, from, way(park, from, to)) == to
  decreases (park.ways_home.length_from(from) else 0) + (park.ways_home.length_from(to) else 0)

  if park.ways_home.heading_from(from) is some(heading) and from.neighbor(heading) is some(next) {
    open_ground_is_connected(park, next, to)
  } else if park.ways_home.heading_from(to) is some(heading)
      and to.neighbor(heading) is some(next) {
    open_ground_is_connected(park, from, next)
    one_more_step(park, from, way(park, from, next), reversed(heading))
  }
}

// A search that stops only where open ground does reaches an open spot just if it reaches home.
proof fn reaches_all_or_none(park: Park, routes: Routes, spot: Spot) {
  require park.is_open(spot)
  require every from: Spot, next: Spot {
    if routes.has(from) and from.is_beside(next) and park.is_open(next) { routes.has(next) }
  }

  claim routes.has(spot) == routes.has(home)
  decreases park.ways_home.length_from(spot) else 0

  if spot != home and spot.neighbor(park.ways_home.next_step(spot)) is some(next) {
    reaches_all_or_none(park, routes, next)
  }
}
