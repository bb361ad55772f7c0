// Time and speed. Everything moves a spot at a time, so nothing can jump over an obstacle.
import ./ground { Heading }

pub const ticks_per_second = 40

// In thousandths of a spot per tick.
pub type Speed = Int where 0 <= it <= straight_step

const straight_step = 1000
const diagonal_step = 1414

// The progress that a dog or a ball has made toward its next spot.
pub data Stride { progress: Progress = 0 }
type Progress = Int where 0 <= it < diagonal_step

// This is `before` one tick later, and a step was taken just if there was enough progress for one.
pub spec fn Stride.follows(
  self,
  before: Stride,
  speed: Int,
  heading: Heading,
  has_stepped: Bool,
) -> Bool {
  length = if heading.dx == 0 or heading.dy == 0 { 1000 } else { 1414 }
  has_stepped == (before.progress + speed >= length)
    and @progress == before.progress + speed - if has_stepped { length } else { 0 }
}

// Adds a tick's progress, and returns true if that completes a step.
pub fn Stride.advance(edit self, speed: Speed, heading: Heading) -> Bool {
  claim @follows(old self, speed, heading, result)

  length = if heading.is_diagonal() { diagonal_step } else { straight_step }
  covered = @progress + speed
  is_complete = covered >= length
  @progress = if is_complete { covered - length } else { covered }
  is_complete
}

test "a diagonal run is no faster than a straight one" {
  (heading, expected) = each((Heading.east, 50), (Heading.south_east, 35))
  var stride = Stride {}, steps = 0
  for _ in 0..100 {
    if stride.advance(500, heading) { steps += 1 }
  }

  expect steps == expected
}
