import ./ground { Spot }
import ./park { Obstacle }

test "an obstacle is drawn exactly where it blocks the way" {
  shape = each(Shape.all)
  placed = Obstacle { shape, center: Spot { x: shape.half_width, y: shape.half_height } }
  sprite = obstacle(shape)
  expect sprite.size == 2 * shape.half_height + 1
  for y, row in sprite {
    expect row.size == 2 * shape.half_width + 1
    for x, letter in row.bytes {
      expect (ink(letter) is not none) == placed.covers(Spot { x, y })
    }
  }
}
