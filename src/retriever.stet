// How the retriever runs. A terminal can't tell when a key is released, so she keeps going until
// she's told otherwise.
import ./ground { Heading, Spot }
import ./pace { Speed, Stride }
import ./park { Park }

const running_speed: Speed = 333
const squared_reach = 10

pub type Retriever {
  pub readonly spot: Spot,
  pub readonly heading: Heading = :east,
  pub readonly is_running: Bool = false,
  stride: Stride = Stride {},
}

pub fn Retriever.new(spot: Spot) -> Retriever { Retriever { spot } }

pub fn Retriever.steer(edit self, heading: Heading) { (@heading, @is_running) = (heading, true) }

pub fn Retriever.sit(edit self) { @is_running = false }

// She only grabs on the run, so that a popped ball always has a direction.
pub fn Retriever.can_grab_at(self, spot: Spot) -> Bool {
  @is_running and @spot.squared_distance(spot) <= squared_reach
}

// Moves her on by one tick.
pub fn Retriever.run(edit self, park: Park) {
  claim if park.is_open(old @spot) { park.is_open(@spot) }

  if @is_running and @stride.advance(running_speed, @heading) { @take_step(park) }
}

fn Retriever.take_step(edit self, park: Park) {
  // She can take any step that a ball can.
  claim if park.step(old @spot, old @heading) is some(ahead) { @spot == ahead }

  if park.step(@spot, @heading) is some(ahead) {
    @spot = ahead
    return
  }

  for side in [@heading.turned(-1), @heading.turned(1)] {
    @spot = park.step(@spot, side) else continue

    // A slanting run turns to follow a wall. A straight one just sidesteps a corner.
    if @heading.is_diagonal() { @heading = side }
    return
  }

  @sit()
}
