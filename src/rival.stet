// The other dogs, who run off with any ball that stops.
part chase_proof, rival_rules

import random
import ./ball { Ball, Loose, rolling }
import ./ground { Heading, Spot }
import ./pace { Speed, Stride, ticks_per_second }
import ./park { Park, home, squared_distance_home, step_gains_no_more, step_length }
import ./routes { Moves, Routes }

// A rival carries a ball about `carry_distance` spots west, or more if it has to.
pub table Breed | speed: Speed | carry_distance: Int | rest_seconds: Size {
  terrier       | 220          | 12                  | 6
  poodle        | 180          | 16                  | 8
  dachshund     | 130          | 10                  | 7
}

// A rival carries no ball west of this column, so that the retriever can get behind it.
const drop_column = 6

// For the same reason, it aims to leave this many rows between a ball and the north or south fence.
const fence_gap = 6

pub type Activity =
  | watching
  | chasing(target: Spot)
  | carrying(ball: Ball, to: Spot)
  | resting(ticks: Size)

pub type Rival {
  pub readonly breed: Breed,
  pub readonly spot: Spot,
  pub readonly heading: Heading = :west,
  pub readonly activity: Activity = :watching,
  stride: Stride = Stride {},
  routes: List<Frozen<Routes>> = [],  // To each place that it might head for.
}

pub fn Rival.new(breed: Breed, spot: Spot) -> Rival { Rival { breed, spot } }

pub fn Rival.ball(self) -> Ball? {
  if @activity is :carrying(ball, _) { ball } else { none }
}

// Moves the rival on by one tick. It chooses its ball again at each one.
pub fn Rival.act(edit self, park: Park, edit balls: List<Loose>, edit rng: random.Rng) {
  proved require @knows_its_way(park) and every ball in balls { park.is_open(ball.spot) }
  claim @knows_its_way(park)
  claim @has_had_turn(old self)

  // It goes for the nearest ball that has stopped, and for no other.
  claim @has_gone_for_nearest(old self, old balls, park)

  // Of two that are equally near, it chases the one that has been loose longer, by a shortest walk.
  spec stopped = stopped_spots(old balls)
  claim if @activity is :chasing(target) {
    is_first_of_nearest(park, stopped, old @spot, target)
      and @is_on_shortest_walk(old self, target, park)
  }

  // It takes a ball farther from home, or out from the west fence.
  claim if (old self).is_free() and @activity is :carrying(_, to) and is_drop_column_open(park) {
    goes_farther_from_home(@spot, to)
  }

  // It never spoils a juggle by touching a rolling ball.
  claim rolling(balls) == rolling(old balls)

  // The balls change only by one that it picks up or drops where it stands.
  claim @has_moved_only_its_ball(old self, old balls, balls)

  // They stay in the order that they came loose, so one that it drops loses any tie.
  claim (old self).keeps_in_order(old balls, balls)

  match @activity {
    :watching | :chasing(_) => @chase(park, edit balls, edit rng)
    :carrying(ball, to) => if @spot == to {
      balls.push(Loose.lying(ball, @spot))
      @rest()
    } else {
      // Only a chase has to be a shortest walk. This one just cuts the corners of a straight route.
      @plan([to], :straight, park)
      @run_along(@routes[0], park)
    }
    :resting(ticks) => @activity = if ticks > 1 { :resting(ticks - 1) } else { :watching }
  }
}

// Gives up the ball that it's carrying, if any.
pub fn Rival.surrender(edit self) -> Ball? {
  ball = try @ball()
  @rest()
  ball
}

fn Rival.rest(edit self) { @activity = :resting(@breed.rest_seconds * ticks_per_second) }

fn Rival.chase(edit self, park: Park, edit balls: List<Loose>, edit rng: random.Rng) {
  proved require @knows_its_way(park) and every ball in balls { park.is_open(ball.spot) }

  // It has a route to every stopped ball, so neither panic below can happen.
  claim never panics except [Routes.to]

  @plan(stopped_spots(balls), :all_eight, park)

  // Of two that are equally near, this finds the first, which has been loose longer.
  at = @routes.find_min_by(
    routes => routes.length_from(@spot) else panic("open ground is connected")
  ) else {
    @activity = :watching
    return
  }

  target = @routes[at].goal
  if target == @spot {
    here = balls.find_where(ball => ball.spot == target and not ball.is_rolling())
      else panic("a ball has stopped at each goal")
    @activity = :carrying(balls.remove(here).ball, @hiding_place(park, edit rng))
  } else {
    @activity = :chasing(target)
    @run_along(@routes[at], park)
  }
}

// Where the balls that have stopped are, beginning with the one that has been loose longest.
fn stopped_spots(balls: [Loose]) -> List<Spot> {
  claim every at, ball in balls {
    ball.is_rolling() or result.get(balls[..at].count(older => not older.is_rolling())) == ball.spot
  }

  prove every at in 0..balls.size { balls == balls[..at] + [balls[at]] + balls[at + 1..] }
  balls.filter(ball => not ball.is_rolling()).map(ball => ball.spot)
}

// Leaves it with the routes to just these goals. A search covers the whole park, so it searches
// only for a goal that's new.
fn Rival.plan(edit self, goals: [Spot], moves: Moves, park: Park) {
  proved require @knows_its_way(park) and every goal in goals { park.is_open(goal) }
  claim identical(self, Rival { ..old self, routes: @routes }) and @routes.size == goals.size
  claim every at, routes in @routes {
    routes.goal == goals[at] and routes.moves == moves and park.is_mapped_by(routes)
  }

  @routes = goals.map(goal => {
    @routes.first_where(known => known.goal == goal and known.moves == moves)
      else Frozen.of(park.routes_to(goal, moves))
  })
}

// Chooses where to drop the ball that it has just picked up.
fn Rival.hiding_place(self, park: Park, edit rng: random.Rng) -> Spot {
  claim if park.is_open(@spot) { park.is_open(result) }
  claim goes_no_nearer_home(@spot, result)
  claim if is_drop_column_open(park) { goes_farther_from_home(@spot, result) }

  wanted = Spot {
    x: max(min(@spot.x, home.x) - @breed.carry_distance, drop_column),
    y: rng.between(fence_gap, ground.height - 1 - fence_gap),
  }

  usual = park.open_spot_near(wanted)
  prove if @spot.x > drop_column { @is_nearer_home_than(Spot { ..wanted, x: drop_column }) }
  if @spot.x <= drop_column or @is_nearer_home_than(usual) {
    usual
  } else {
    // From north or south of the blanket, a little way west can be nearer to it. A rival that's
    // walled in leaves the ball where it is, which never happens in a level's park.
    @far_enough_west_of(wanted, park) else @spot
  }
}

// Returns the first open spot due west of `start` that's farther from home than the rival is.
fn Rival.far_enough_west_of(self, start: Spot, park: Park) -> Spot? {
  spec last = Spot { ..start, x: drop_column }
  for x in reverse drop_column..start.x {
    invariant if start.x > drop_column and park.is_open(last) and @is_nearer_home_than(last) {
      x > drop_column
    }

    place = Spot { ..start, x }
    if park.is_open(place) and @is_nearer_home_than(place) { return place }
  }

  none
}

fn Rival.is_nearer_home_than(self, place: Spot) -> Bool {
  squared_distance_home(@spot) < squared_distance_home(place)
}

fn Rival.run_along(edit self, routes: Frozen<Routes>, park: Park) {
  proved require park.is_open(@spot) and park.is_open(routes.goal) and routes.goal != @spot
  proved require park.is_mapped_by(routes)

  // It always has a route, so neither panic below can happen.
  claim never panics
  claim if routes.moves == :all_eight and @spot != old @spot {
    park.distance(old @spot, routes.goal)
      == step_length(@heading) + park.distance(@spot, routes.goal)
  }

  spec from = @spot
  if not @stride.advance(@breed.speed, @heading) { return }
  @heading = routes.heading_from(@spot) else panic("open ground is connected")
  @spot = park.step(@spot, @heading) else panic("a route stays on open ground")
  proof step_gains_no_more(park, from, @heading, @spot, routes.goal)
}
