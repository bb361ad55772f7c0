import colors { ColorSupport }
import ./ground { Spot }
import ./park { Obstacle }

test "an obstacle is drawn exactly where it blocks the way" {
  shape = each(Shape.all)
  placed = Obstacle { shape, center: Spot { x: shape.half_width, y: shape.half_height } }
  sprite = obstacle(shape)
  expect sprite.size == 2 * shape.half_height + 1
  for y, row in sprite {
    expect row.size == 2 * shape.half_width + 1
    for x, letter in row.bytes {
      expect (ink(letter) is not none) == placed.covers(Spot { x, y })
    }
  }
}

const palettes: [ColorSupport; 3] = [:ansi16, :ansi256, :true_color]

// What a terminal is sent for this color.
fn code(color: Color, palette: ColorSupport) -> Text {
  tui.format_runs([tui.Run { text: "x", style: tui.Style { color } }], palette)
}

fn expect_apart(these: [Color], those: [Color]) {
  palette = each(palettes)
  for one in these {
    for other in those { expect code(one, palette) != code(other, palette) }
  }
}

fn inks(sprite: Sprite) -> List<Color> { sprite.join("").bytes.filter_map(letter => ink(letter)) }

test "the dots and streaks differ from the lawn, in every palette" { expect_apart([guide], grass) }

test "all of every ball differs from the lawn and from her coat, in every palette" {
  ball = each(Ball.all)
  expect_apart(inks(ball_sprite(ball, each(true, false))) + [ball_color(ball)], grass[..] + [gold])
}

test "all of every dog differs from the lawn and the blanket, hem included, in every palette" {
  fur = each(Breed.all.map(breed => coat(breed)) + [gold])
  expect_apart(inks(dog(each(Pose.all))) + [fur], grass[..] + gingham + [blanket_hem])
}
