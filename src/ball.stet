// The kinds of ball, and how they roll and bounce. Two balls of one kind are alike in every way.
import ./ground { Heading, Spot }
import ./pace { Speed, Stride }
import ./park { Park }

// A rolling ball loses one part in `glide` of its speed at each tick, and keeps `bounce_percent` of
// it at a bounce. One that `veers` comes off at a crooked angle.
pub table Ball | pop_speed: Speed | glide: Int | bounce_percent: Int | veers: Bool {
  tennis       | 900              | 32         | 95                  | false
  sponge       | 700              | 22         | 20                  | false
  football     | 600              | 64         | 70                  | true
}

// Any slower than this, and a ball would look stopped while it still counted as rolling.
const slowest_roll = 25

// A popped ball needs this many ticks to get clear of her, or she would grab it again at once.
const flight_ticks = 14

// A ball that no dog has.
pub type Loose {
  pub readonly ball: Ball,
  pub readonly spot: Spot,
  pub readonly heading: Heading = :east,
  speed: Speed = 0,
  stride: Stride = Stride {},
  pub readonly flight_left: Size = 0,
}
  // No ball is out of her reach for more than about a third of a second.
  claim @flight_left <= 14

pub fn Loose.lying(ball: Ball, spot: Spot) -> Loose {
  claim result.ball == ball and result.spot == spot
  claim result.flight_left == 0 and not result.is_rolling()

  Loose { ball, spot }
}

pub fn Loose.popped(ball: Ball, spot: Spot, heading: Heading) -> Loose {
  claim result.ball == ball and result.spot == spot
  claim result.heading == heading and result.is_rolling() and result.flight_left == 14

  Loose { ball, spot, heading, speed: ball.pop_speed, flight_left: flight_ticks }
}

pub fn Loose.is_rolling(self) -> Bool { @speed > 0 }

pub spec fn rolling(balls: [Loose]) -> [Loose] { balls.filter(ball => ball.is_rolling()) }

pub fn Loose.can_be_grabbed(self) -> Bool { @flight_left == 0 }

// Moves the ball on by one tick.
pub fn Loose.roll(edit self, park: Park) {
  claim @ball == old @ball
  claim if park.is_open(old @spot) { park.is_open(@spot) }

  // It goes straight on, a spot at a time, and turns only where that way is blocked.
  claim if park.step(old @spot, old @heading) is some(ahead) {
    @heading == old @heading
      and (@spot == old @spot or @spot == ahead)
      and (old @speed == 0 or @stride.follows(old @stride, old @speed, @heading, @spot == ahead))
  } else {
    @spot == old @spot
  }

  // A rolling ball always slows down, and a stopped one stays put.
  claim if (old self).is_rolling() {
    @speed < old @speed
  } else {
    @speed == 0 and @spot == old @spot
  }

  // Whether or not it's still rolling, it gets a tick closer to being grabbed again.
  claim @flight_left == max(old @flight_left - 1, 0)

  if @flight_left > 0 { @flight_left -= 1 }
  if not @is_rolling() { return }

  if @stride.advance(@speed, @heading) {
    if park.step(@spot, @heading) is some(next) { @spot = next } else { @bounce(park) }
  }

  slower = @speed - @speed.ceil_div(@ball.glide)
  @speed = if slower < slowest_roll { 0 } else { slower }
}

// For claims, which can't call a method that edits.
pub fn Loose.after_roll(self, park: Park) -> Loose {
  claim never panics

  var ball = self
  ball.roll(park)
  ball
}

fn Loose.bounce(edit self, park: Park) {
  @speed = @speed * @ball.bounce_percent / 100
  @heading = mirrored(park, @spot, @heading)
  if @ball.veers {
    // The side depends on the exact spot, which is hard to guess but can be previewed.
    crooked = @heading.turned(if (@spot.x + @spot.y) % 2 == 0 { 1 } else { -1 })
    if park.step(@spot, crooked) is not none { @heading = crooked }
  }
}

// A surface that's open on just one side lies at a slant, so the ball glances off to that side.
fn mirrored(park: Park, spot: Spot, heading: Heading) -> Heading {
  match (park.step(spot, heading.turned(-1)), park.step(spot, heading.turned(1))) {
    (some(_), none) => heading.turned(-2)
    (none, some(_)) => heading.turned(2)
    else => heading.turned(4)
  }
}
