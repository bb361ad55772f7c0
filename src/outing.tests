import ./helpers/outings { heap, lying, staged, thief, wait }
import ./park { Obstacle }

// For helpers/, which can't set an outing's fields. This moves the balls that are out or in her
// mouth, and doesn't add any.
pub fn rearrange(edit outing: Outing, held: [Ball], loose: [Loose], rivals: [Rival]) {
  (outing.mouth, outing.loose, outing.rivals) = (Mouth.new(), copy loose, copy rivals)
  for ball in held { _ = outing.mouth.grab(ball) }
  expect outing.collection.size == held.size + outing.balls_out().size + outing.home.size
}

// For helpers/ too. The juggle is still going if a ball is rolling.
pub fn set_juggle(edit outing: Outing, longest: Size) {
  outing.longest_juggle = longest
  outing.juggle = if outing.loose.any(loose => loose.is_rolling()) { longest } else { 0 }
}

test "everything starts where it's put, or beside an obstacle that's there" {
  (wanted, start) =
    each((Spot { x: 9, y: 7 }, Spot { x: 9, y: 7 }), (Spot { x: 47, y: 20 }, Spot { x: 45, y: 20 }))
  outing = Outing.new(Setup {
    park: Park.new([Obstacle { shape: :tree, center: Spot { x: 50, y: 20 } }]),
    start: wanted,
    balls: [(:sponge, wanted)],
    rivals: [(:poodle, wanted)],
    ticks: 99,
  })

  expect outing.retriever.spot == start and outing.loose == [Loose.lying(:sponge, start)]
  expect outing.rivals == [Rival.new(:poodle, start)]
}

// She runs east along the row that leads to the blanket, with these balls in her way.
fn running_from(x: ground.X, balls: [(Ball, ground.X)], ticks: Size = 1000) -> Outing {
  var outing =
    staged(Spot { x, y: 18 }, balls.map(((ball, at)) => lying(ball, at, 18)), ticks: ticks)
  outing.steer(:east)
  outing
}

fn three_in_a_row() -> Outing {
  running_from(0, [(:tennis, 5), (:sponge, 10), (:football, 15)])
}

test "a third ball pops the first out ahead of her" {
  var outing = three_in_a_row()
  wait(edit outing, 30)
  expect outing.mouth.held == [:tennis, :sponge]
  wait(edit outing, 15)
  expect outing.mouth.held == [:sponge, :football]
  expect outing.loose is [popped]
    and popped.ball == :tennis
    and popped.spot.x > outing.retriever.spot.x
    and popped.spot.y == 18
}

test "a ball pops out whichever way she's running" {
  (heading, start) = (each(Heading.all), Spot { x: 50, y: 18 })
  var outing = staged(start, heap(Ball.all, start))
  outing.steer(heading)
  wait(edit outing, 10)
  [popped] = outing.loose else panic("one ball is out")
  expect (popped.spot.x - 50).sign() == heading.dx and (popped.spot.y - 18).sign() == heading.dy
}

test "a straight run over an empty lawn juggles all three home" {
  var outing = three_in_a_row()
  wait(edit outing, 600)
  expect outing.is_every_ball_home() and outing.mouth.held.is_empty()
}

test "she keeps her mouthful while a ball is left behind" {
  var outing = running_from(170, [(:tennis, 175), (:sponge, 178), (:football, 15)])
  wait(edit outing, 200)
  expect is_on_blanket(outing.retriever.spot)
  expect outing.home.is_empty() and outing.mouth.held == [:tennis, :sponge]
}

test "each pop adds to the juggle, which breaks when the last ball stops" {
  var outing = three_in_a_row()
  wait(edit outing, 30)
  expect outing.juggle == 0
  wait(edit outing, 15)
  expect outing.juggle == 1
  while outing.mouth.held != [:football, :tennis] { outing.tick() }
  expect outing.juggle == 2

  outing.sit()
  while outing.loose[0].is_rolling() {
    expect outing.juggle == 2
    outing.tick()
  }

  expect outing.juggle == 0
  outing.steer(:east)
  wait(edit outing, 45)
  expect outing.juggle == 1 and outing.score().longest_juggle == 2
}

test "her mouthful counts at the last whistle only if she's on the blanket" {
  (ticks, balls_home) = each((39, 0), (40, 2))
  var outing = running_from(170, [(:tennis, 175), (:sponge, 178), (:football, 15)], ticks)
  wait(edit outing, 200)
  expect outing.is_over() and outing.score() == Score { balls_home }
}

test "a ball that's still rolling home at the last whistle doesn't count" {
  (ticks, balls_home) = each((10, 0), (25, 1))
  var outing = running_from(170, [(:tennis, 170), (:sponge, 170), (:football, 170)], ticks)
  wait(edit outing, 200)
  expect outing.score() == Score { longest_juggle: 1, balls_home }
}

test "a ball that rolls onto the blanket is home, even as it comes within her reach" {
  // She waits just west of the blanket, and sets off as the football rolls onto its corner.
  start = Spot { x: 182, y: 14 }
  var outing = staged(start, [Loose.popped(:football, Spot { x: 183, y: 1 }, :south)], held: [
    :tennis,
    :sponge,
  ])
  while not is_on_blanket(outing.loose[0].after_roll(outing.park).spot) { outing.tick() }
  outing.steer(:west)
  outing.tick()
  expect outing.home == [:football] and outing.mouth.held == [:tennis, :sponge]
}

// A dachshund starts on top of the football, which is ahead of her.
fn with_thieves(count: Size) -> Outing {
  staged(
    Spot { x: 0, y: 18 },
    [lying(:tennis, 1, 18), lying(:sponge, 2, 18), lying(:football, 8, 18)],
    rivals: List.filled(count, Rival.new(:dachshund, Spot { x: 8, y: 18 })),
  )
}

test "she snatches a ball back from a rival, which pops her oldest" {
  var outing = with_thieves(1)
  outing.steer(:east)
  outing.tick()
  expect outing.rivals[0].ball() == :football
  wait(edit outing, 20)
  expect outing.mouth.held == [:sponge, :football] and outing.juggle == 1
  expect outing.rivals[0].activity is :resting(_)
}

test "when two rivals reach a ball together, only one gets it" {
  var outing = with_thieves(2)
  outing.tick()
  expect outing.rivals[0].ball() == :football
  expect outing.rivals[1].activity == :chasing(Spot { x: 2, y: 18 })
}

test "a rival turns at once to a nearer ball that another drops" {
  (near, far) = (Spot { x: 30, y: 18 }, Spot { x: 170, y: 18 })
  var outing = staged(
    Spot { x: 0, y: 0 },
    [Loose.lying(:tennis, near), Loose.lying(:sponge, far)],
    rivals: [Rival.new(:dachshund, Spot { x: 40, y: 18 }), Rival.new(:terrier, near)],
  )
  while outing.rivals[1].activity is not :resting(_) { outing.tick() }
  expect outing.rivals[0].activity == :chasing(outing.rivals[1].spot)
}

test "a ball that has just been dropped loses a tie to one that was already lying there" {
  (older, newer) = each((60, 40), (40, 60))
  terrier = Rival.new(:terrier, Spot { x: 50, y: 18 })
  poodle =
    rival.carrying(:poodle, :football, Spot { x: newer, y: 18 }, to: Spot { x: newer, y: 18 })
  var outing = staged(
    Spot { x: 0, y: 18 },
    [lying(:sponge, older, 18)],
    rivals: each([terrier, poodle], [poodle, terrier]),
  )
  outing.tick()
  expect outing.rivals.any(rival => rival.activity == :chasing(Spot { x: older, y: 18 }))
  expect outing.loose == [lying(:sponge, older, 18), lying(:football, newer, 18)]
  wait(edit outing, 50)
  expect outing.rivals.filter_map(rival => rival.ball()) == [:sponge]
}

test "each of three rivals fetches the ball nearest to it, drops it, rests and goes again" {
  var outing = staged(
    Spot { x: 0, y: 0 },
    Ball.all.map(ball => lying(ball, 50 + 55 * Int(ball), 18)),
    rivals: Breed.all.map(breed => Rival.new(breed, Spot { x: 55 + 55 * Int(breed), y: 18 })),
  )
  at = each(0..3)
  while outing.rivals[at].ball() is none and not outing.is_over() { outing.tick() }
  expect outing.rivals[at].ball() == Ball.all[at]
  while outing.rivals[at].ball() is not none and not outing.is_over() { outing.tick() }
  expect outing.loose.has(Loose.lying(Ball.all[at], outing.rivals[at].spot))
  wait(edit outing, [6, 8, 7][at] * 40 - 1)
  expect outing.rivals[at].activity is :resting(_)
  wait(edit outing, 2)
  expect outing.rivals[at].activity is :chasing(_) | :carrying(_, _)
}

test "a ball that's lying still doesn't break the juggle while another rolls" {
  var outing = running_from(0, [(:tennis, 5), (:sponge, 10), (:football, 15), (:sponge, 150)])
  wait(edit outing, 45)
  while outing.mouth.held != [:football, :tennis] {
    expect outing.juggle == 1
    outing.tick()
  }

  expect outing.juggle == 2 and not outing.loose[0].is_rolling()
}

test "she keeps her mouthful while a rival has the last ball, until the last whistle" {
  (start, far) = (Spot { x: 180, y: 18 }, Spot { x: 50, y: 18 })
  var outing = staged(
    start,
    heap([:tennis, :sponge], start) + [Loose.lying(:football, far)],
    rivals: [Rival.new(:dachshund, far)],
    ticks: 20,
  )
  outing.steer(:east)
  wait(edit outing, 19)
  expect is_on_blanket(outing.retriever.spot)
  expect outing.loose.is_empty() and outing.rivals[0].ball() == :football
  expect outing.home.is_empty() and outing.mouth.held == [:tennis, :sponge]
  outing.tick()
  expect outing.home == [:tennis, :sponge] and outing.mouth.held.is_empty()
}

test "of several balls in reach, she takes one at a time, and a rival's last" {
  var outing = staged(
    Spot { x: 5, y: 18 },
    [lying(:tennis, 3, 18), lying(:sponge, 2, 18)],
    rivals: [thief(:dachshund, :football, 8, 18)],
  )
  outing.steer(:north)
  for held in [List.filled(1, Ball.tennis), [:tennis, :sponge], [:sponge, :football]] {
    outing.tick()
    expect outing.mouth.held == held
  }
}

test "a ball that stops at her feet can be grabbed again, once its flight is over" {
  // The hedges leave a lane that's one spot wide, so a sponge ball stops almost at once.
  start = Spot { x: 50, y: 18 }
  var outing = staged(
    start,
    [Loose.lying(:tennis, start), Loose.popped(:sponge, start, :east)],
    obstacles: [48, 52].map(x => Obstacle { shape: :hedge, center: Spot { ..start, x } }),
  )
  for tick in 1..14 {
    outing.steer(if tick % 6 < 3 { :north } else { :south })
    outing.tick()
    expect outing.mouth.held == [:tennis]
  }

  expect not outing.loose[0].is_rolling()
  outing.tick()
  expect outing.mouth.held == [:tennis, :sponge]
}

// She sits at (x, 18) among these rivals, holding a tennis ball and then a sponge ball.
fn sitting_among(x: ground.X, rivals: [Rival], obstacles: [Obstacle] = []) -> Outing {
  staged(Spot { x, y: 18 }, held: [:tennis, :sponge], rivals: rivals, obstacles: obstacles)
}

test "a bark makes a thief let go and rest, and its ball lands six spots east" {
  var outing = sitting_among(50, [thief(:terrier, :football, 60, 18)])
  before = copy outing
  outing.bark()
  expect outing.loose == [lying(:football, 66, 18)] and outing.barks_left == 2
  expect outing.rivals[0].activity == :resting(6 * 40)
  expect outing.rivals[0].spot == Spot { x: 60, y: 18 }
  expect outing.retriever == before.retriever and outing.mouth.held == [:tennis, :sponge]
  expect outing.ticks_left == before.ticks_left and outing.score() == Score {}
}

test "a bark carries exactly 20 spots, and leaves alone a rival that has no ball" {
  var outing = staged(Spot { x: 50, y: 18 }, [lying(:sponge, 100, 18)], rivals: [
    thief(:terrier, :football, 62, 34),
    thief(:poodle, :tennis, 30, 17),
    Rival.new(:dachshund, Spot { x: 55, y: 18 }),
  ])
  outing.tick()  // The dachshund sets off, and no rival gets as far as its next spot.
  before = copy outing.rivals

  outing.bark()
  expect outing.loose == [lying(:sponge, 100, 18), lying(:football, 68, 34)]
  expect outing.rivals[1..] == before[1..] and outing.barks_left == 2
  expect outing.rivals[1].ball() == :tennis and outing.rivals[2].activity is :chasing(_)
}

test "one bark startles two thieves, and neither adds to the juggle nor keeps it going" {
  her = Spot { x: 50, y: 18 }
  popped = Loose.popped(:football, her, :east)
  thieves = [thief(:poodle, :tennis, 40, 10), thief(:dachshund, :sponge, 58, 25)]
  var outing = staged(her, [popped], held: [:tennis, :sponge], rivals: thieves, juggle: 4)

  outing.bark()
  expect outing.loose == [popped, lying(:tennis, 46, 10), lying(:sponge, 64, 25)]
  expect outing.rivals.map(rival => rival.activity) == [:resting(8 * 40), :resting(7 * 40)]
  expect outing.barks_left == 2
  while outing.loose[0].is_rolling() {
    expect outing.juggle == 4
    outing.tick()
  }

  expect outing.juggle == 0
}

test "the terrier's ball lands first, then the poodle's, then the dachshund's" {
  thieves = Breed.all.map(breed => thief(breed, Ball.all[Int(breed)], 60 - Int(breed), 18))
  var outing = sitting_among(50, each(thieves, thieves.reversed()))
  outing.bark()
  expect outing.loose.map(loose => loose.ball) == Ball.all and outing.barks_left == 2
}

test "a barked ball that lands at her feet is grabbed at the next tick" {
  var outing = sitting_among(50, [thief(:terrier, :football, 44, 18)])
  outing.steer(:east)
  outing.bark()
  expect outing.loose == [lying(:football, 50, 18)] and outing.mouth.held == [:tennis, :sponge]
  outing.tick()
  expect outing.mouth.held == [:sponge, :football] and outing.juggle == 1
  expect outing.loose == [Loose.popped(:tennis, Spot { x: 50, y: 18 }, :east)]
}

test "another rival may take a barked ball at once" {
  var outing = sitting_among(50, [
    thief(:terrier, :football, 60, 18),
    Rival.new(:poodle, Spot { x: 66, y: 18 }),
  ])
  outing.bark()
  outing.tick()
  expect outing.rivals[1].ball() == :football
}

test "a barked ball is home at the next tick if it lands on the blanket, and not if it's short" {
  var on_hem = sitting_among(170, [thief(:terrier, :football, 177, 18)])
  var short = sitting_among(170, [thief(:terrier, :football, 176, 18)])
  on_hem.bark()
  on_hem.tick()
  short.bark()
  short.tick()
  expect on_hem.home == [:football] and on_hem.loose.is_empty()
  expect short.home.is_empty() and short.loose == [lying(:football, 182, 18)]
}

test "no dog gets a ball that's barked onto the blanket, even on the last tick" {
  var outing = sitting_among(181, [
    thief(:terrier, :football, 177, 18),
    Rival.new(:poodle, Spot { x: 183, y: 18 }),
  ])
  outing.ticks_left = each(1, 99)
  outing.steer(:east)
  outing.bark()
  outing.tick()
  expect outing.home == [:football] and outing.mouth.held == [:tennis, :sponge]
}

test "a barked ball flies over an obstacle, but falls short rather than land in one" {
  // The hedge covers x from 59 to 61, and the bench from 55 to 65.
  (shape, from, to) = each(
    (park.Shape.hedge, 56, 62),
    (park.Shape.hedge, 55, 58),
    (park.Shape.hedge, 52, 58),
    (park.Shape.bench, 54, 54),
  )
  obstacle = Obstacle { shape, center: Spot { x: 60, y: 18 } }
  var outing = sitting_among(70, [thief(:terrier, :football, from, 18)], [obstacle])
  outing.bark()
  expect outing.loose == [lying(:football, to, 18)]
}

test "a barked ball doesn't land in a corner that's sealed off" {
  var outing = sitting_among(
    180,
    [thief(:terrier, :football, 188, 2)],
    [
      Obstacle { shape: :hedge, center: Spot { x: 190, y: 2 } },
      Obstacle { shape: :bench, center: Spot { x: 195, y: 7 } },
    ],
  )
  outing.bark()
  expect outing.loose == [lying(:football, 188, 2)]
}

test "a barked ball stays inside the fence" {
  var outing = sitting_among(190, [thief(:terrier, :football, each(193..200), 5)])
  outing.bark()
  expect outing.loose == [lying(:football, 199, 5)]
}

test "a bark does nothing with no thief in range, no barks left or no time left" {
  (x, barks_left, ticks_left) = each((71, 3, 99), (55, 0, 99), (55, 3, 0))
  before = Outing {
    ..sitting_among(50, [thief(:terrier, :football, x, 18)]),
    barks_left,
    ticks_left,
  }

  var outing = copy before
  outing.bark()
  expect outing.barks_left == barks_left and outing.loose.is_empty()
  expect outing.rivals == before.rivals
}
