// Paints the part of the park that's around the retriever.
import extra/tui { Color, Frame, Style }
import ./art { Pose, Sprite }
import ./ball { Ball, Loose }
import ./ground { Heading, Spot, height, width }
import ./outing { Outing }
import ./park { home, is_on_blanket }
import ./picture { Picture }
import ./rival { Rival }

// The fence is this far outside the ground, so that a dog at the edge still fits in the picture.
const verge = 2
pub const columns = width + 2 * verge
pub const rows = (height + 2 * verge) / 2

const mown_stripe_width = 10

// A picture of the park, whose first column is at `left`.
type Scene { picture: Picture, left: Int }

pub fn draw(edit frame: Frame, outing: Outing) {
  var scene = Scene {
    picture: Picture.new(frame.columns, rows),
    left: camera_left(outing.retriever.spot, frame.columns),
  }

  scene.paint_lawn()
  scene.paint_home()
  for obstacle in outing.park.obstacles {
    scene.stamp(art.obstacle(obstacle.shape), obstacle.center)
  }

  scene.paint_aim(outing)
  for loose in outing.loose { scene.paint_streak(loose) }
  for other in outing.rivals { scene.paint_rival(other) }
  scene.paint_retriever(outing)
  for loose in outing.loose { scene.paint_ball(loose) }

  scene.picture.show_on(edit frame)
  scene.point_to_unseen_balls(edit frame, outing)
}

// She's kept west of the middle, to show more of the way home.
fn camera_left(retriever: Spot, visible: Size) -> Int {
  min(max(retriever.x - visible * 2 / 5, -verge), width + verge - visible)
}

fn Scene.plot(edit self, x: Int, y: Int, color: Color) {
  @picture.plot(x - @left, y + verge, color)
}

fn Scene.tint(edit self, x: Int, y: Int, color: Color) {
  @picture.tint(x - @left, y + verge, color)
}

// `fill` is the color of the sprite's `#` pixels.
fn Scene.stamp(edit self, sprite: Sprite, center: Spot, fill: Color? = none, facing: Int = 1) {
  for y, row in sprite {
    for x, letter in row.bytes {
      color = (if letter == '#' { fill } else { art.ink(letter) }) else continue
      @plot(center.x + (x - row.size / 2) * facing, center.y + y - sprite.size / 2, color)
    }
  }
}

fn Scene.paint_lawn(edit self) {
  for x in @left..@left + @picture.columns {
    for y in -verge..height + verge {
      @tint(x, y, art.grass[x.floor_div(mown_stripe_width).floor_mod(2)])
      is_rail = x == -verge or y == -verge or x == width + verge - 1 or y == height + verge - 1
      is_post = (y < 0 or y >= height) and x % 5 == 0
      if is_rail or is_post { @plot(x, y, art.fence) }
    }
  }
}

fn Scene.paint_home(edit self) {
  (across, down) = (park.blanket_half_width, park.blanket_half_height)
  for x in home.x - across..=home.x + across {
    for y in home.y - down..=home.y + down {
      if (x - home.x).abs() == across or (y - home.y).abs() == down {
        @plot(x, y, art.blanket_hem)
      } else {
        @tint(x, y, art.gingham[(x / 2 + y / 2) % 2])
      }
    }
  }

  @stamp(art.owner, Spot { ..home, x: home.x + 4 })
}

// Dots the path that her oldest ball would take if it were popped now.
fn Scene.paint_aim(edit self, outing: Outing) {
  next_out = outing.mouth.next_out() else return
  var ghost = Loose.popped(next_out, outing.retriever.spot, outing.retriever.heading)
  var last_dot = ghost.spot
  while ghost.is_rolling() and not is_on_blanket(ghost.spot) {
    ghost.roll(outing.park)
    if ghost.spot.squared_distance(last_dot) >= 8 {
      last_dot = ghost.spot
      @plot(last_dot.x, last_dot.y, art.guide)
    }
  }
}

fn running_pose(spot: Spot, heading: Heading) -> Pose {
  along = if heading.dx == 0 { spot.y } else { spot.x }
  if along / 2 % 2 == 0 { :stretched } else { :gathered }
}

fn Scene.paint_retriever(edit self, outing: Outing) {
  dog = outing.retriever
  pose = if dog.is_running { running_pose(dog.spot, dog.heading) } else { :sitting }
  @paint_dog(dog.spot, dog.heading, pose, art.gold, outing.mouth.held)
}

fn Scene.paint_rival(edit self, dog: Rival) {
  pose: Pose = match dog.activity {
    :watching => :sitting
    :chasing(_) | :carrying(_, _) => running_pose(dog.spot, dog.heading)
    :resting(_) => :lying
  }

  held: List<Ball> = if dog.ball() is some(stolen) { [stolen] } else { [] }
  @paint_dog(dog.spot, dog.heading, pose, art.coat(dog.breed), held)
}

fn Scene.paint_dog(edit self, spot: Spot, heading: Heading, pose: Pose, coat: Color, held: [Ball]) {
  facing = if heading.dx < 0 { -1 } else { 1 }
  @stamp(art.dog(pose), spot, coat, facing)

  // The balls hang under the muzzle, with the oldest in front.
  for place, kind in held {
    @plot(spot.x + (3 - place) * facing, spot.y, art.ball_color(kind))
  }
}

// A ball has a streak behind it for as long as it's rolling.
fn Scene.paint_streak(edit self, loose: Loose) {
  if not loose.is_rolling() { return }
  (spot, heading) = (loose.spot, loose.heading)
  for back in 1..=3 {
    @plot(spot.x - back * heading.dx, spot.y - back * heading.dy, art.guide)
  }
}

fn Scene.paint_ball(edit self, loose: Loose) {
  is_turned = (loose.spot.x + 2 * loose.spot.y) / 4 % 2 == 1
  @stamp(art.ball_sprite(loose.ball, is_turned), loose.spot, art.ball_color(loose.ball))
}

fn Scene.point_to_unseen_balls(self, edit frame: Frame, outing: Outing) {
  for (kind, spot) in outing.balls_out() {
    (symbol, color) = (art.symbol(kind), art.ball_color(kind))
    (row, style) = ((spot.y + verge) / 2, Style { color, background: :black })
    if spot.x < @left { frame.put(0, row, "<{symbol}", style) }
    if spot.x >= @left + frame.columns { frame.put(frame.columns - 2, row, "{symbol}>", style) }
  }
}
