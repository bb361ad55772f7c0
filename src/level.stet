// How outings get harder: each level adds a ball, and every other level adds a rival.
import random
import ./ball { Ball }
import ./ground { Spot, height }
import ./outing { Setup }
import ./pace { ticks_per_second }
import ./park { Park, gate }
import ./rival { Breed }

pub const hardest = 6
pub type Level = Int where 1 <= it <= hardest

// An outing is a success if at least this many balls get home.
pub const balls_to_pass = 3

pub fn ball_count(level: Level) -> Size { level + 2 }

pub fn seconds(level: Level) -> Size { 60 + 15 * level }

pub fn ticks(level: Level) -> Size { seconds(level) * ticks_per_second }

// All that chance decides about an outing. It suits any level, so a seed's parks don't depend on
// which levels are played.
pub type Draw { pub readonly park: Park, seed: u64 }
  claim @park.is_open(gate)

pub fn Draw.random(edit rng: random.Rng) -> Draw {
  park = Park.random(edit rng)
  Draw { park, seed: rng.next() }
}

pub fn setup(level: Level, draw: Draw) -> Setup {
  claim identical(result.park, draw.park) and result.ticks == ticks(level)

  // There are always more balls than her mouth holds.
  claim result.balls.size == ball_count(level) and result.balls.size >= 3

  // She starts at the west end, and can walk home from there.
  claim result.start.x < 10 and result.park.is_open(result.start)

  (park, seed) = (draw.park, draw.seed)
  var scatter = random.stream(seed, 1)

  var balls = List<(Ball, Spot)>()
  for index in 0..ball_count(level) {
    // The first three lie in her path, so that a new player's first run shows how a pop works.
    y = if index < 3 { gate.y } else { scatter.between(6, height - 7) }
    balls.push((Ball.all[index % Ball.all.size], Spot { x: 14 + 6 * index, y }))
  }

  var rivals = List<(Breed, Spot)>()
  for index in 0..level.ceil_div(2) {
    y = if index % 2 == 0 { 3 } else { height - 4 }
    rivals.push((Breed.all[index], Spot { x: 70 + 40 * index, y }))
  }

  Setup { park, start: gate, balls, rivals, ticks: ticks(level), seed }
}
