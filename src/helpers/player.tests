// A simple player, for tests. It gets behind the last ball and runs at it, unless a good pop is
// already at hand.
import ../ball { Ball, Loose }
import ../ground { Heading, Spot }
import ../outing { Outing }
import ../park { Park, home, is_on_blanket }
import ../routes { Routes }

// It presses a key at most every 150 ms.
pub const reaction_ticks = 6

// The letter that makes her run this way.
pub fn key_for(heading: Heading) -> Text { ["w", "e", "d", "c", "s", "z", "a", "q"][Int(heading)] }

pub fn play(edit outing: Outing) {
  while not outing.is_over() {
    outing.steer(choose_heading(outing))
    for _ in 0..reaction_ticks { outing.tick() }
  }
}

pub fn choose_heading(outing: Outing) -> Heading {
  dog = outing.retriever.spot
  spots = outing.balls_out().map(((_, spot)) => spot)
  target = spots.min_by(spot => spot.x) else return toward(outing, home, none)
  next_out = outing.mouth.next_out() else return toward(outing, target, none)
  if pop_at_hand(outing.park, dog, next_out, spots) is some(heading) { return heading }

  aim = Heading.all
      .filter(heading => run_up(outing.park, target, heading) is not none)
      .min_by(heading => distance_left(outing.park, next_out, target, heading))
    else return toward(outing, target, none)

  (dx, dy) = (target.x - dog.x, target.y - dog.y)
  is_lined_up = dx * aim.dx + dy * aim.dy > 0 and (dx * aim.dy - dy * aim.dx).abs() <= 2
  if is_lined_up and dog.squared_distance(target) < 100 { return aim }
  toward(outing, run_up(outing.park, target, aim) else panic("it has a run-up"), target)
}

// Returns the best way to pop from where she is, if a step or two that way reaches a ball.
fn pop_at_hand(park: Park, dog: Spot, next_out: Ball, balls: [Spot]) -> Heading? {
  aim = try Heading.all.min_by(heading => distance_left(park, next_out, dog, heading))
  var spot = dog
  for _ in 0..2 {
    spot = try park.step(spot, aim)
    if balls.any(ball => ball.squared_distance(spot) <= 10) { return aim }
  }

  none
}

fn run_up(park: Park, target: Spot, aim: Heading) -> Spot? {
  var spot = target
  for _ in 0..5 { spot = try park.step(spot, aim.turned(4)) }
  spot
}

fn distance_left(park: Park, ball: Ball, from: Spot, aim: Heading) -> Int {
  var loose = Loose.popped(ball, from, aim)
  while loose.is_rolling() and not is_on_blanket(loose.spot) { loose.roll(park) }
  if is_on_blanket(loose.spot) { 0 } else { loose.spot.squared_distance(home) }
}

fn toward(outing: Outing, goal: Spot, avoiding: Spot?) -> Heading {
  dog = outing.retriever
  routes = Routes.to(goal, :straight, spot => {
    outing.park.is_open(spot) and not (avoiding is some(ball) and ball.squared_distance(spot) <= 12)
  })

  routes.heading_from(dog.spot)
    else if dog.is_running { dog.heading } else { dog.heading.turned(2) }
}
