// The park: its obstacles, the owner's blanket, and the ground that dogs and balls can be on.
part on_foot

import random
import ./ground { Heading, Spot, height }
import ./routes { Moves, Routes }

// The middle of the owner's blanket.
pub const home = Spot { x: 191, y: 18 }
pub const blanket_half_width = 8
pub const blanket_half_height = 7

// Where she comes into the park.
pub const gate = Spot { x: 4, y: home.y }

// Each strip of the park between these gets one obstacle, which leaves both ends clear.
const first_obstacle_x = 52
const last_obstacle_x = 168
const strip_width = 13

// Every park has this in one of its strips, so that no outing is a straight run home.
const centerpiece = Obstacle {
  shape: :fountain,
  center: Spot { x: first_obstacle_x + 4 * strip_width, y: home.y },
}

pub table Shape | half_width: Int | half_height: Int | is_round: Bool {
  tree          | 4               | 4                | true
  fountain      | 6               | 5                | true
  hedge         | 1               | 6                | false
  bench         | 5               | 1                | false
}

pub data Obstacle { shape: Shape, center: Spot }

pub fn Obstacle.covers(self, spot: Spot) -> Bool {
  (dx, dy) = (spot.x - @center.x, spot.y - @center.y)
  if dx.abs() > @shape.half_width or dy.abs() > @shape.half_height { return false }

  (across, down) = (2 * @shape.half_width + 1, 2 * @shape.half_height + 1)
  not @shape.is_round or (2 * dx * down).pow(2) + (2 * dy * across).pow(2) <= (across * down).pow(2)
}

pub fn is_on_blanket(spot: Spot) -> Bool {
  // Its hem counts, on all four sides.
  claim result == (183 <= spot.x <= 199 and 11 <= spot.y <= 25)

  (spot.x - home.x).abs() <= blanket_half_width and (spot.y - home.y).abs() <= blanket_half_height
}

// The square of the distance to the blanket's nearest spot, as the crow flies.
pub fn squared_distance_home(spot: Spot) -> Int {
  claim any nearest: Spot {
    is_on_blanket(nearest) and result == spot.squared_distance(nearest)
  }

  claim every other: Spot {
    if is_on_blanket(other) { result <= spot.squared_distance(other) }
  }

  nearest = Spot {
    x: spot.x.clamp(home.x - blanket_half_width, home.x + blanket_half_width),
    y: spot.y.clamp(home.y - blanket_half_height, home.y + blanket_half_height),
  }

  spot.squared_distance(nearest)
}

// The routes are frozen because the whole game is copied at each event.
pub type Park { pub readonly obstacles: List<Obstacle>, ways_home: Frozen<Routes> }
  claim @ways_home.goal == home and @ways_home.moves == :straight and @ways_home.has(home)
  // Open ground leaves out the obstacles, and ends only at one of them or at the fence.
  claim every spot: Spot {
    if @ways_home.has(spot) { spot == home or is_clear(@obstacles, spot) }
  }
  claim every spot: Spot, next: Spot {
    if @ways_home.has(spot) and spot.is_beside(next) and is_clear(@obstacles, next) {
      @ways_home.has(next)
    }
  }

fn is_clear(obstacles: [Obstacle], spot: Spot) -> Bool {
  not obstacles.any(obstacle => obstacle.covers(spot))
}

pub fn Park.new(take obstacles: List<Obstacle>) -> Park {
  ways_home = Routes.to(home, :straight, spot => is_clear(obstacles, spot))
  Park { obstacles, ways_home: Frozen.of(ways_home) }
}

pub fn Park.random(edit rng: random.Rng) -> Park {
  claim result.is_open(gate)

  // Obstacles may touch, and very rarely they reach from fence to fence.
  loop {
    park = Park.new(random_obstacles(edit rng))
    if park.is_open(gate) { return park }
  }
}

fn random_obstacles(edit rng: random.Rng) -> List<Obstacle> {
  var obstacles: List<Obstacle> = [centerpiece]
  for x in first_obstacle_x..last_obstacle_x by strip_width {
    if x == centerpiece.center.x { continue }
    center = Spot { x: x + rng.between(-2, 2), y: rng.between(3, height - 4) }
    obstacles.push(Obstacle { shape: Shape.all[rng.below(Shape.all.size)], center })
  }

  obstacles
}

// Open ground is what can be walked to from home. A pocket that obstacles seal off isn't open.
pub fn Park.is_open(self, spot: Spot) -> Bool { @ways_home.has(spot) }

// Returns where one step leads, or none if it's blocked. Dogs and balls all move by this.
pub fn Park.step(self, from: Spot, heading: Heading) -> Spot? {
  claim if result is some(next) { from.neighbor(heading) == next and @is_open(next) }
  claim if from.neighbor(heading) is some(next) and @is_open(next) { result == next }

  next = try from.neighbor(heading)
  if @is_open(next) { next } else { none }
}

pub fn Park.routes_to(self, goal: Spot, moves: Moves) -> Routes {
  claim result.goal == goal and result.moves == moves
  claim if @is_open(goal) { @is_mapped_by(result) }

  routes = Routes.to(goal, moves, spot => @is_open(spot))
  prove every spot: Spot {
    if @is_open(spot) { routes.has(spot) == routes.has(home) }
  } by {
    reaches_all_or_none(self, routes, spot)
  }

  prove every spot: Spot {
    if moves == :all_eight and @is_open(goal) and routes.length_from(spot) is some(length) {
      length == @distance(spot, goal)
    }
  } by {
    finds_the_distance(self, routes, spot)
  }

  routes
}

// Returns the open spot that's closest to this one.
pub fn Park.open_spot_near(self, wanted: Spot) -> Spot {
  claim @is_open(result)
  claim if @is_open(wanted) { result == wanted }

  if @is_open(wanted) { return wanted }
  var best = home
  for x in 0..ground.width {
    for y in 0..height {
      spot = Spot { x, y }
      if @is_open(spot) and spot.squared_distance(wanted) < best.squared_distance(wanted) {
        best = spot
      }
    }
  }

  best
}

// Where a ball comes down if it flies this far due east, over anything in its way. If that isn't
// open ground, it falls short.
pub fn Park.landing_east_of(self, from: Spot, distance: Size) -> Spot {
  claim if @is_open(from) { @is_open(result) }
  claim result.y == from.y and from.x <= result.x <= from.x + distance
  claim every spot: Spot {
    if spot.y == from.y and result.x < spot.x <= from.x + distance { not @is_open(spot) }
  }

  for flown in reverse 1..=distance {
    spot = Spot { ..from, x: ground.X.of(from.x + flown) else continue }
    if @is_open(spot) { return spot }
  }

  from
}
