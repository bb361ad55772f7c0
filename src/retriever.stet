// How the retriever runs. A terminal can't tell when a key is released, so she keeps going until
// she's told otherwise.
import ./ground { Heading, Spot }
import ./pace { Speed, Stride }
import ./park { Park }

const running_speed: Speed = 333
const squared_reach = 10

pub type Retriever {
  pub readonly spot: Spot,
  pub readonly heading: Heading = :east,
  pub readonly is_running: Bool = false,
  stride: Stride = Stride {},
}

pub fn Retriever.new(spot: Spot) -> Retriever { Retriever { spot } }

// Pushing against a wall isn't running. If it were, a held key would juggle off the wall for ever.
pub fn Retriever.steer(edit self, heading: Heading, park: Park) {
  @heading = heading
  @is_running = @next_step(park) is not none
}

pub fn Retriever.sit(edit self) { @is_running = false }

// She only grabs on the run, so that a popped ball always has a direction.
pub fn Retriever.can_grab_at(self, spot: Spot) -> Bool {
  @is_running and @spot.squared_distance(spot) <= squared_reach
}

// Moves her on by one tick.
pub fn Retriever.run(edit self, park: Park) {
  claim if park.is_open(old @spot) { park.is_open(@spot) }

  if @is_running and @stride.advance(running_speed, @heading) { @take_step(park) }
}

// For claims, which can't call a method that edits.
pub fn Retriever.after_run(self, park: Park) -> Retriever {
  claim never panics

  var dog = self
  dog.run(park)
  dog
}

fn Retriever.take_step(edit self, park: Park) {
  // She can take any step that a ball can.
  claim if park.step(old @spot, old @heading) is some(ahead) { @spot == ahead }

  (way, next) = @next_step(park) else return @sit()
  @spot = next

  // A slanting run turns to follow a wall. A straight one just sidesteps a corner.
  if @heading.is_diagonal() { @heading = way }
}

fn Retriever.next_step(self, park: Park) -> (Heading, Spot)? {
  for way in [@heading, @heading.turned(-1), @heading.turned(1)] {
    if park.step(@spot, way) is some(next) { return (way, next) }
  }

  none
}
