// Places and directions in the park. x grows to the east, and y to the south.

pub const width = 200
pub const height = 36

pub type X = Int where 0 <= it < width
pub type Y = Int where 0 <= it < height
pub data Spot { x: X, y: Y }

// In clockwise order, which `turned` relies on.
pub table Heading | dx: Int | dy: Int {
  north           | 0       | -1
  north_east      | 1       | -1
  east            | 1       | 0
  south_east      | 1       | 1
  south           | 0       | 1
  south_west      | -1      | 1
  west            | -1      | 0
  north_west      | -1      | -1
}

// Turns clockwise by this many eighths of a circle.
pub fn Heading.turned(self, eighths: Int) -> Heading {
  Heading.all[(Int(self) + eighths).floor_mod(8)]
}

pub fn Heading.is_diagonal(self) -> Bool { @dx != 0 and @dy != 0 }

// The length of a step, in tenths of a straight one. Whole numbers keep ties exact.
pub fn Heading.length(self) -> Int {
  if @is_diagonal() { 14 } else { 10 }
}

// Returns the next spot that way, or none at the fence.
pub fn Spot.neighbor(self, heading: Heading) -> Spot? {
  Spot { x: try X.of(@x + heading.dx), y: try Y.of(@y + heading.dy) }
}

pub fn Spot.squared_distance(self, other: Spot) -> Int {
  (dx, dy) = (@x - other.x, @y - other.y)
  dx * dx + dy * dy
}

// One straight step apart.
pub spec fn Spot.is_beside(self, other: Spot) -> Bool {
  (@x - other.x).abs() + (@y - other.y).abs() == 1
}
