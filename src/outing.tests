// A tick of an outing. bark_rules.tests has the barks.
import ./helpers/outings { heap, lying, staged, thief, wait }
import ./park { Obstacle }

// For helpers/, which can't set an outing's fields. This moves the balls that are out or in her
// mouth, and doesn't add any.
pub fn rearrange(edit outing: Outing, held: [Ball], loose: [Loose], rivals: [Rival]) {
  (outing.mouth, outing.loose, outing.rivals) = (Mouth.new(), copy loose, copy rivals)
  for ball in held { _ = outing.mouth.grab(ball) }
  expect outing.collection.size == held.size + outing.balls_out().size + outing.brought_home.size
}

// For helpers/ too. The juggle is still going if a ball is rolling.
pub fn set_juggle(edit outing: Outing, longest: Size) {
  outing.longest_juggle = longest
  outing.juggle = if outing.loose.any(loose => loose.is_rolling()) { longest } else { 0 }
}

// She runs east along the row that leads to the blanket, with these balls in her way.
fn running_from(x: ground.X, balls: [(Ball, ground.X)], ticks: Size = 1000) -> Outing {
  var outing =
    staged(Spot { x, y: 18 }, balls.map(((ball, at)) => lying(ball, at, 18)), ticks: ticks)
  outing.steer(:east)
  outing
}

fn three_in_a_row() -> Outing {
  running_from(0, [(:tennis, 5), (:sponge, 10), (:football, 15)])
}

// A dachshund starts on top of the football, which is ahead of her.
fn with_thieves(count: Size) -> Outing {
  staged(
    Spot { x: 0, y: 18 },
    [lying(:tennis, 1, 18), lying(:sponge, 2, 18), lying(:football, 8, 18)],
    rivals: List.filled(count, Rival.new(:dachshund, Spot { x: 8, y: 18 })),
  )
}

// ---- The start ----

test "everything starts where it's put, or beside an obstacle that's there" {
  (wanted, start) =
    each((Spot { x: 9, y: 7 }, Spot { x: 9, y: 7 }), (Spot { x: 47, y: 20 }, Spot { x: 45, y: 20 }))
  outing = Outing.new(Setup {
    park: Park.new([Obstacle { shape: :tree, center: Spot { x: 50, y: 20 } }]),
    start: wanted,
    balls: [(:sponge, wanted)],
    rivals: [(:poodle, wanted)],
    ticks: 99,
  })

  expect outing.retriever.spot == start and outing.loose == [Loose.lying(:sponge, start)]
  expect outing.rivals == [Rival.new(:poodle, start)]
}

// ---- Grabbing and popping ----

test "a third ball pops the first out ahead of her" {
  var outing = three_in_a_row()
  wait(edit outing, 30)
  expect outing.mouth.held == [:tennis, :sponge]
  wait(edit outing, 15)
  expect outing.mouth.held == [:sponge, :football]
  expect outing.loose is [popped]
    and popped.ball == :tennis
    and popped.spot.x > outing.retriever.spot.x
    and popped.spot.y == 18
}

test "a ball pops out whichever way she's running" {
  (heading, start) = (each(Heading.all), Spot { x: 50, y: 18 })
  var outing = staged(start, heap(Ball.all, start))
  outing.steer(heading)
  wait(edit outing, 10)
  [popped] = outing.loose else panic("one ball is out")
  expect (popped.spot.x - 50).sign() == heading.dx and (popped.spot.y - 18).sign() == heading.dy
}

test "she snatches a ball back from a rival, which pops her oldest" {
  var outing = with_thieves(1)
  outing.steer(:east)
  outing.tick()
  expect outing.rivals[0].ball() == :football
  wait(edit outing, 20)
  expect outing.mouth.held == [:sponge, :football] and outing.juggle == 1
  expect outing.rivals[0].activity is :resting(_)
}

test "of several balls in reach, she takes one at a time, and a rival's last" {
  var outing = staged(
    Spot { x: 5, y: 18 },
    [lying(:tennis, 3, 18), lying(:sponge, 2, 18)],
    rivals: [thief(:dachshund, :football, 8, 18)],
  )
  outing.steer(:north)
  for held in [List.filled(1, Ball.tennis), [:tennis, :sponge], [:sponge, :football]] {
    outing.tick()
    expect outing.mouth.held == held
  }
}

test "a ball that stops at her feet can be grabbed again, once its flight is over" {
  // The hedges leave a lane that's one spot wide, so a sponge ball stops almost at once.
  start = Spot { x: 50, y: 18 }
  var outing = staged(
    start,
    [Loose.lying(:tennis, start), Loose.popped(:sponge, start, :east)],
    obstacles: [48, 52].map(x => Obstacle { shape: :hedge, center: Spot { ..start, x } }),
  )
  for tick in 1..14 {
    outing.steer(if tick % 6 < 3 { :north } else { :south })
    outing.tick()
    expect outing.mouth.held == [:tennis]
  }

  expect not outing.loose[0].is_rolling()
  outing.tick()
  expect outing.mouth.held == [:tennis, :sponge]
}

// ---- The juggle ----

test "each pop adds to the juggle, which breaks when the last ball stops" {
  var outing = three_in_a_row()
  wait(edit outing, 30)
  expect outing.juggle == 0
  wait(edit outing, 15)
  expect outing.juggle == 1
  while outing.mouth.held != [:football, :tennis] { outing.tick() }
  expect outing.juggle == 2

  outing.sit()
  while outing.loose[0].is_rolling() {
    expect outing.juggle == 2
    outing.tick()
  }

  expect outing.juggle == 0
  outing.steer(:east)
  wait(edit outing, 45)
  expect outing.juggle == 1 and outing.tally().longest_juggle == 2
}

test "a ball that's lying still doesn't break the juggle while another rolls" {
  var outing = running_from(0, [(:tennis, 5), (:sponge, 10), (:football, 15), (:sponge, 150)])
  wait(edit outing, 45)
  while outing.mouth.held != [:football, :tennis] {
    expect outing.juggle == 1
    outing.tick()
  }

  expect outing.juggle == 2 and not outing.loose[0].is_rolling()
}

// ---- Getting balls home ----

test "a straight run over an empty lawn juggles all three home" {
  var outing = three_in_a_row()
  wait(edit outing, 600)
  expect outing.is_every_ball_home() and outing.mouth.held.is_empty()
}

test "a ball that rolls onto the blanket is home, even as it comes within her reach" {
  // She waits just west of the blanket, and sets off as the football rolls onto its corner.
  start = Spot { x: 182, y: 14 }
  var outing = staged(start, [Loose.popped(:football, Spot { x: 183, y: 1 }, :south)], held: [
    :tennis,
    :sponge,
  ])
  while not is_on_blanket(outing.loose[0].after_roll(outing.park).spot) { outing.tick() }
  outing.steer(:west)
  outing.tick()
  expect outing.brought_home == [:football] and outing.mouth.held == [:tennis, :sponge]
}

test "she keeps her mouthful while a ball is left behind" {
  var outing = running_from(170, [(:tennis, 175), (:sponge, 178), (:football, 15)])
  wait(edit outing, 200)
  expect is_on_blanket(outing.retriever.spot)
  expect outing.brought_home.is_empty() and outing.mouth.held == [:tennis, :sponge]
}

test "she keeps her mouthful while a rival has the last ball, until the last whistle" {
  (start, far) = (Spot { x: 180, y: 18 }, Spot { x: 50, y: 18 })
  var outing = staged(
    start,
    heap([:tennis, :sponge], start) + [Loose.lying(:football, far)],
    rivals: [Rival.new(:dachshund, far)],
    ticks: 20,
  )
  outing.steer(:east)
  wait(edit outing, 19)
  expect is_on_blanket(outing.retriever.spot)
  expect outing.loose.is_empty() and outing.rivals[0].ball() == :football
  expect outing.brought_home.is_empty() and outing.mouth.held == [:tennis, :sponge]
  outing.tick()
  expect outing.brought_home == [:tennis, :sponge] and outing.mouth.held.is_empty()
}

// ---- The last whistle ----

test "her mouthful counts at the last whistle only if she's on the blanket" {
  (ticks, balls_home) = each((39, 0), (40, 2))
  var outing = running_from(170, [(:tennis, 175), (:sponge, 178), (:football, 15)], ticks)
  wait(edit outing, 200)
  expect outing.is_over() and outing.tally() == Tally { balls_home }
}

test "a ball that's still rolling home at the last whistle doesn't count" {
  (ticks, balls_home) = each((10, 0), (25, 1))
  var outing = running_from(170, [(:tennis, 170), (:sponge, 170), (:football, 170)], ticks)
  wait(edit outing, 200)
  expect outing.tally() == Tally { longest_juggle: 1, balls_home }
}

// ---- Several rivals at once ----

test "when two rivals reach a ball together, only one gets it" {
  var outing = with_thieves(2)
  outing.tick()
  expect outing.rivals[0].ball() == :football
  expect outing.rivals[1].activity == :chasing(Spot { x: 2, y: 18 })
}

test "a rival turns at once to a nearer ball that another drops" {
  (near, far) = (Spot { x: 30, y: 18 }, Spot { x: 170, y: 18 })
  var outing = staged(
    Spot { x: 0, y: 0 },
    [Loose.lying(:tennis, near), Loose.lying(:sponge, far)],
    rivals: [Rival.new(:dachshund, Spot { x: 40, y: 18 }), Rival.new(:terrier, near)],
  )
  while outing.rivals[1].activity is not :resting(_) { outing.tick() }
  expect outing.rivals[0].activity == :chasing(outing.rivals[1].spot)
}

test "a ball that has just been dropped loses a tie to one that was already lying there" {
  (older, newer) = each((60, 40), (40, 60))
  terrier = Rival.new(:terrier, Spot { x: 50, y: 18 })
  poodle =
    rival.carrying(:poodle, :football, Spot { x: newer, y: 18 }, to: Spot { x: newer, y: 18 })
  var outing = staged(
    Spot { x: 0, y: 18 },
    [lying(:sponge, older, 18)],
    rivals: each([terrier, poodle], [poodle, terrier]),
  )
  outing.tick()
  expect outing.rivals.any(rival => rival.activity == :chasing(Spot { x: older, y: 18 }))
  expect outing.loose == [lying(:sponge, older, 18), lying(:football, newer, 18)]
  wait(edit outing, 50)
  expect outing.rivals.filter_map(rival => rival.ball()) == [:sponge]
}

test "each of three rivals fetches the ball nearest to it, drops it, rests and goes again" {
  var outing = staged(
    Spot { x: 0, y: 0 },
    Ball.all.map(ball => lying(ball, 50 + 55 * Int(ball), 18)),
    rivals: Breed.all.map(breed => Rival.new(breed, Spot { x: 55 + 55 * Int(breed), y: 18 })),
  )
  at = each(0..3)
  while outing.rivals[at].ball() is none and not outing.is_over() { outing.tick() }
  expect outing.rivals[at].ball() == Ball.all[at]
  while outing.rivals[at].ball() is not none and not outing.is_over() { outing.tick() }
  expect outing.loose.has(Loose.lying(Ball.all[at], outing.rivals[at].spot))
  wait(edit outing, [6, 8, 7][at] * 40 - 1)
  expect outing.rivals[at].activity is :resting(_)
  wait(edit outing, 2)
  expect outing.rivals[at].activity is :chasing(_) | :carrying(_, _)
}
