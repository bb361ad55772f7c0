// How the retriever runs. A terminal can't tell when a key is released, so she keeps going until
// she's told otherwise.
import ./ground { Heading, Spot }
import ./pace { Speed, Stride }
import ./park { Park }

const running_speed: Speed = 333
const squared_reach = 10

pub type Retriever {
  pub readonly spot: Spot,
  pub readonly heading: Heading = :east,
  pub readonly is_running: Bool = false,
  stride: Stride = Stride {},
}

pub fn Retriever.new(spot: Spot) -> Retriever { Retriever { spot } }

// Pushing against a wall isn't running. If it were, a held key would juggle off the wall for ever.
pub fn Retriever.steer(edit self, heading: Heading, park: Park) {
  claim @heading == heading and @spot == old @spot
  claim @is_running == any turn in -1..=1 { park.step(@spot, heading.turned(turn)) is not none }

  @heading = heading
  @is_running = @next_step(park) is not none
}

pub fn Retriever.sit(edit self) { @is_running = false }

// She only grabs on the run, so that a popped ball always has a direction.
pub fn Retriever.can_grab_at(self, spot: Spot) -> Bool {
  @is_running and @spot.squared_distance(spot) <= squared_reach
}

// Moves her on by one tick.
pub fn Retriever.run(edit self, park: Park) {
  claim if park.is_open(old @spot) { park.is_open(@spot) }
  claim @spot.squared_distance(old @spot) <= 2
  claim if not old @is_running { self == old self }

  // Where the way ahead is open, she keeps running that way at her own speed.
  claim if old @is_running and park.step(old @spot, old @heading) is some(ahead) {
    @is_running
      and @heading == old @heading
      and (@spot == old @spot or @spot == ahead)
      and @stride.follows(old @stride, running_speed, @heading, @spot == ahead)
  }

  if @is_running and @stride.advance(running_speed, @heading) { @take_step(park) }
}

// For claims, which can't call a method that edits.
pub fn Retriever.after_run(self, park: Park) -> Retriever {
  claim never panics

  var dog = self
  dog.run(park)
  dog
}

fn Retriever.take_step(edit self, park: Park) {
  // She can take any step that a ball can.
  claim if park.step(old @spot, old @heading) is some(ahead) { @spot == ahead }

  (way, next) = @next_step(park) else return @sit()
  @spot = next

  // A slanting run turns to follow a wall. A straight one just sidesteps a corner.
  if @heading.is_diagonal() { @heading = way }
}

fn Retriever.next_step(self, park: Park) -> (Heading, Spot)? {
  for way in [@heading, @heading.turned(-1), @heading.turned(1)] {
    if park.step(@spot, way) is some(next) { return (way, next) }
  }

  none
}

// A proof that one key takes her to any open spot beside her, within five ticks. Nothing calls it.
pub fn can_take_step(start: Retriever, park: Park, heading: Heading) -> Bool {
  claim result

  ahead = park.step(start.spot, heading) else return true
  var dog = start
  dog.steer(heading, park)
  for ticks in 0..5 {
    invariant dog.spot == start.spot and dog.heading == heading and dog.is_running
    invariant dog.stride.progress >= ticks * running_speed

    dog.run(park)
    if dog.spot == ahead { return true }
  }

  false
}
