import colors { ColorSupport }
import ./helpers/frames { pixels }
import ./helpers/outings { heap, lying, staged, wait }
import ./park { Obstacle, Shape }
import ./rival { Breed }

fn lines_of(current: Outing) -> List<Text> {
  var frame = Frame.new((80, rows))
  draw(edit frame, current)
  frame.text().lines().map(line => "{line}")
}

test "the camera follows her, and stops at each end of the park" {
  (x, left) = each((0, -2), (100, 68), (199, 122))
  expect camera_left(Spot { x, y: 0 }, 80) == left
  expect camera_left(Spot { x, y: 0 }, columns) == -2
}

test "a ball is drawn where it lies, or pointed to if it's off the screen" {
  balls = [lying(:tennis, 71, 5), lying(:sponge, 67, 8), lying(:football, 148, 30)]
  lines = lines_of(staged(Spot { x: 100, y: 18 }, balls))
  expect lines[3].trim_end() == "  ██"
  expect lines[5].starts_with("<✚") and lines[16].ends_with("◆>")
}

test "her aim is dotted out once her mouth is full" {
  here = Spot { x: 100, y: 18 }
  var current = staged(here, heap([:tennis, :tennis], here))
  current.steer(:east)
  current.tick()
  expect not lines_of(current)[10].contains("▀  ▀  ▀")
  current.tick()
  expect lines_of(current)[10].contains("▀  ▀  ▀")
}

// Returns the color of each spot, on a terminal that's wide enough for the whole park.
fn on_terminal(current: Outing, palette: ColorSupport) -> Map<Spot, Color> {
  var frame = Frame.new((columns, rows)), display = tui.Display.new(tui.Modes { palette })
  draw(edit frame, current)
  var pane = tui.Pane.new(columns, rows, 0), spots = Map<Spot, Color>()
  _ = pane.push(display.draw(frame).bytes)
  for (column, row), color in pixels(pane.frame(0)) {
    if ground.X.of(column - verge) is some(x) and ground.Y.of(row - verge) is some(y) {
      spots[Spot { x, y }] = color
    }
  }

  spots
}

fn spots_colored(current: Outing, wanted: [Color]) -> Set<Spot> {
  Set.of(on_terminal(current, :true_color).filter((_, color) => wanted.has(color)).keys())
}

test "the blanket is drawn on exactly the spots that count as home" {
  current = staged(Spot { x: 20, y: 18 })
  lawn = spots_colored(current, [art.grass[0], art.grass[1]])
  for x in 100..width {
    for y in 0..height {
      expect is_on_blanket(Spot { x, y }) != lawn.has(Spot { x, y })
    }
  }
}

// There's a tree to the east and a fence to the north, so some of these paths bounce.
test "the dots show where her oldest ball really goes when it pops" {
  (heading, start) = (each(Heading.all), Spot { x: 100, y: 11 })
  (oldest, newest) =
    each((Ball.tennis, Ball.sponge), (Ball.sponge, Ball.football), (Ball.football, Ball.tennis))
  var current = staged(start, heap([oldest, newest, newest], start), obstacles: [
    Obstacle { shape: :tree, center: Spot { x: 116, y: 14 } },
  ])
  current.steer(heading)
  while current.mouth.held.size < 2 { current.tick() }
  dots = spots_colored(current, [art.guide])

  current.tick()
  current.sit()
  expect current.loose[0].ball == oldest and current.loose[0].spot == start
  var path = Set<Spot>()
  while current.loose[0].is_rolling() {
    current.tick()
    path.add(current.loose[0].spot)
  }

  expect not dots.is_empty() and path.has_all(dots)

  // The dots are about three spots apart, and she hides those that are under her.
  for spot in path {
    expect spot.squared_distance(start) < 50 or dots.any(dot => dot.squared_distance(spot) < 8)
  }
}

test "the dots end at the blanket, where the owner would catch the ball" {
  here = Spot { x: 171, y: 18 }
  var current = staged(here, heap([:football, :football], here))
  current.steer(:east)
  while current.mouth.held.size < 2 { current.tick() }
  expect spots_colored(current, [art.guide]).map(dot => dot.x) == [177, 180, 183]
}

test "an obstacle is on the screen exactly where she can't go" {
  shape = each(Shape.all)
  current = staged(home, obstacles: [Obstacle { shape, center: Spot { x: 60, y: each(3, 18) } }])
  lawn = spots_colored(current, [art.grass[0], art.grass[1]])
  for x in 0..100 {
    for y in 0..height {
      expect current.park.is_open(Spot { x, y }) == lawn.has(Spot { x, y })
    }
  }
}

test "each rival is drawn where it is, with the ball that it has taken" {
  spots = [40, 80, 120].map(x => Spot { x, y: 10 })
  var current = staged(
    home,
    Ball.all.map(ball => Loose.lying(ball, spots[Int(ball)])),
    rivals: Breed.all.map(breed => Rival.new(breed, spots[Int(breed)])),
  )
  current.tick()
  at = each(0..3)
  expect spots_colored(current, [art.coat(Breed.all[at])]).has(spots[at])
  expect spots_colored(current, [art.ball_color(Ball.all[at])]).keys()
    == [Spot { x: spots[at].x - 3, y: 10 }]
}

test "her oldest ball hangs in front, whichever way she faces" {
  (heading, oldest_x, newest_x) = each((Heading.east, 103, 102), (Heading.west, 97, 98))
  here = Spot { x: 100, y: 18 }
  var current = staged(here, heap([:tennis, :sponge], here))
  current.steer(heading)
  while current.mouth.held.size < 2 { current.tick() }
  expect spots_colored(current, [art.ball_color(:tennis)]).keys() == [Spot { ..here, x: oldest_x }]
  expect spots_colored(current, [art.ball_color(:sponge)]).keys() == [Spot { ..here, x: newest_x }]
}

test "a ball has a streak behind it until it stops" {
  here = Spot { x: 100, y: 18 }
  var current = staged(here, heap([:tennis, :tennis, :tennis], here))
  current.steer(:east)
  while current.juggle == 0 { current.tick() }

  // Her aim is dotted in the same color, so she turns away.
  current.steer(:west)
  current.sit()
  while current.loose[0].spot.x < 110 { current.tick() }
  while current.loose[0].is_rolling() {
    ball = current.loose[0].spot
    expect marks_east_of(current, here) == [ball.x - 3, ball.x - 2]
    current.tick()
  }

  expect marks_east_of(current, here).is_empty()
}

fn marks_east_of(current: Outing, from: Spot) -> List<Int> {
  spots_colored(current, [art.guide]).map(spot => Int(spot.x)).filter(x => x > from.x)
}

test "she's on the screen wherever she is, in a window of any width" (
  start: Spot,
  heading: Heading,
  extra: u8,
) {
  var current = staged(start, heap(Ball.all, start))
  current.steer(heading)
  wait(edit current, 3)

  var frame = Frame.new((min(80 + Int(extra), columns), rows))
  draw(edit frame, current)
  expect frame.runs().any(runs => runs.any(run => run.style.color == art.gold))
}

test "in 16 colors, the dachshund shows on the blanket, and a tennis ball in her mouth" {
  (thief, her, ball) = (Spot { x: 188, y: 18 }, Spot { x: 170, y: 18 }, Spot { x: 173, y: 18 })
  shown = on_terminal(
    staged(her, held: [:tennis, :sponge], rivals: [Rival.new(:dachshund, thief)]),
    :ansi16,
  )
  bare = on_terminal(staged(Spot { x: 20, y: 18 }), :ansi16)
  expect shown[thief] != bare[thief]
  expect shown[ball] != shown[her] and shown[ball] != bare[ball]
}

// This covers whatever the scene draws, and not just the colors that art.tests lists.
test "nothing on an empty lawn is lost in it with fewer colors" (
  heading: Heading,
  spots: [Spot; 4],
  ticks: u8,
) {
  var current = staged(
    spots[3],
    Ball.all.flat_map(ball => [Loose.lying(ball, spots[3]), Loose.lying(ball, spots[Int(ball)])]),
    rivals: Breed.all.map(breed => Rival.new(breed, spots[Int(breed)])),
  )
  current.steer(heading)
  wait(edit current, ticks)
  drawn = on_terminal(current, :true_color).filter((_, color) => not art.grass.has(color)).keys()
  for palette in [ColorSupport.ansi16, ColorSupport.ansi256] {
    (shown, bare) =
      (on_terminal(current, palette), on_terminal(staged(Spot { x: 20, y: 18 }), palette))
    lawn = [50, 60].map(x => bare[Spot { x, y: 18 }])
    for spot in drawn { expect not lawn.has(shown[spot]) }
  }
}
