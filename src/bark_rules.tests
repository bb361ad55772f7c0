// Barks, in one outing. view.tests has the key, and level.tests has a plain model of a bark.
import ./helpers/outings { lying, staged, thief }
import ./park { Obstacle, Shape }

// She sits at (x, 18) among these rivals, holding a tennis ball and then a sponge ball.
fn sitting_among(x: ground.X, rivals: [Rival], obstacles: [Obstacle] = []) -> Outing {
  staged(Spot { x, y: 18 }, held: [:tennis, :sponge], rivals: rivals, obstacles: obstacles)
}

// ---- Whom it startles ----

test "a bark makes a thief let go and rest, and its ball lands six spots east" {
  var outing = sitting_among(50, [thief(:terrier, :football, 60, 18)])
  before = copy outing
  outing.bark()
  expect outing.loose == [lying(:football, 66, 18)] and outing.barks_left == 2
  expect outing.rivals[0].activity == :resting(6 * 40)
  expect outing.rivals[0].spot == Spot { x: 60, y: 18 }
  expect outing.retriever == before.retriever and outing.mouth.held == [:tennis, :sponge]
  expect outing.ticks_left == before.ticks_left and outing.tally() == Tally {}
}

test "a bark carries exactly 20 spots, and leaves alone a rival that has no ball" {
  var outing = staged(Spot { x: 50, y: 18 }, [lying(:sponge, 100, 18)], rivals: [
    thief(:terrier, :football, 62, 34),
    thief(:poodle, :tennis, 30, 17),
    Rival.new(:dachshund, Spot { x: 55, y: 18 }),
  ])
  outing.tick()  // The dachshund sets off, and no rival gets as far as its next spot.
  before = copy outing.rivals

  outing.bark()
  expect outing.loose == [lying(:sponge, 100, 18), lying(:football, 68, 34)]
  expect outing.rivals[1..] == before[1..] and outing.barks_left == 2
  expect outing.rivals[1].ball() == :tennis and outing.rivals[2].activity is :chasing(_)
}

test "one bark startles two thieves, and neither adds to the juggle nor keeps it going" {
  her = Spot { x: 50, y: 18 }
  popped = Loose.popped(:football, her, :east)
  thieves = [thief(:poodle, :tennis, 40, 10), thief(:dachshund, :sponge, 58, 25)]
  var outing = staged(her, [popped], held: [:tennis, :sponge], rivals: thieves, juggle: 4)

  outing.bark()
  expect outing.loose == [popped, lying(:tennis, 46, 10), lying(:sponge, 64, 25)]
  expect outing.rivals.map(rival => rival.activity) == [:resting(8 * 40), :resting(7 * 40)]
  expect outing.barks_left == 2
  while outing.loose[0].is_rolling() {
    expect outing.juggle == 4
    outing.tick()
  }

  expect outing.juggle == 0
}

test "a bark does nothing with no thief in range, no barks left or no time left" {
  (x, barks_left, ticks_left) = each((71, 3, 99), (55, 0, 99), (55, 3, 0))
  before = Outing {
    ..sitting_among(50, [thief(:terrier, :football, x, 18)]),
    barks_left,
    ticks_left,
  }

  var outing = copy before
  outing.bark()
  expect outing.barks_left == barks_left and outing.loose.is_empty()
  expect outing.rivals == before.rivals
}

// ---- Where the ball lands ----

test "the terrier's ball lands first, then the poodle's, then the dachshund's" {
  thieves = Breed.all.map(breed => thief(breed, Ball.all[Int(breed)], 60 - Int(breed), 18))
  var outing = sitting_among(50, each(thieves, thieves.reversed()))
  outing.bark()
  expect outing.loose.map(loose => loose.ball) == Ball.all and outing.barks_left == 2
}

test "a barked ball flies over an obstacle, but falls short rather than land in one" {
  // The hedge covers x from 59 to 61, and the bench from 55 to 65.
  (shape, from, to) =
    each((Shape.hedge, 56, 62), (Shape.hedge, 55, 58), (Shape.hedge, 52, 58), (Shape.bench, 54, 54))
  obstacle = Obstacle { shape, center: Spot { x: 60, y: 18 } }
  var outing = sitting_among(70, [thief(:terrier, :football, from, 18)], [obstacle])
  outing.bark()
  expect outing.loose == [lying(:football, to, 18)]
}

test "a barked ball doesn't land in a corner that's sealed off" {
  var outing = sitting_among(
    180,
    [thief(:terrier, :football, 188, 2)],
    [
      Obstacle { shape: :hedge, center: Spot { x: 190, y: 2 } },
      Obstacle { shape: :bench, center: Spot { x: 195, y: 7 } },
    ],
  )
  outing.bark()
  expect outing.loose == [lying(:football, 188, 2)]
}

test "a barked ball stays inside the fence" {
  var outing = sitting_among(190, [thief(:terrier, :football, each(193..200), 5)])
  outing.bark()
  expect outing.loose == [lying(:football, 199, 5)]
}

// ---- Who gets the ball ----

test "a barked ball that lands at her feet is grabbed at the next tick" {
  var outing = sitting_among(50, [thief(:terrier, :football, 44, 18)])
  outing.steer(:east)
  outing.bark()
  expect outing.loose == [lying(:football, 50, 18)] and outing.mouth.held == [:tennis, :sponge]
  outing.tick()
  expect outing.mouth.held == [:sponge, :football] and outing.juggle == 1
  expect outing.loose == [Loose.popped(:tennis, Spot { x: 50, y: 18 }, :east)]
}

test "another rival may take a barked ball at once" {
  var outing = sitting_among(50, [
    thief(:terrier, :football, 60, 18),
    Rival.new(:poodle, Spot { x: 66, y: 18 }),
  ])
  outing.bark()
  outing.tick()
  expect outing.rivals[1].ball() == :football
}

test "a barked ball is home at the next tick if it lands on the blanket, and not if it's short" {
  var on_hem = sitting_among(170, [thief(:terrier, :football, 177, 18)])
  var short = sitting_among(170, [thief(:terrier, :football, 176, 18)])
  on_hem.bark()
  on_hem.tick()
  short.bark()
  short.tick()
  expect on_hem.brought_home == [:football] and on_hem.loose.is_empty()
  expect short.brought_home.is_empty() and short.loose == [lying(:football, 182, 18)]
}

test "no dog gets a ball that's barked onto the blanket, even on the last tick" {
  var outing = sitting_among(181, [
    thief(:terrier, :football, 177, 18),
    Rival.new(:poodle, Spot { x: 183, y: 18 }),
  ])
  outing.ticks_left = each(1, 99)
  outing.steer(:east)
  outing.bark()
  outing.tick()
  expect outing.brought_home == [:football] and outing.mouth.held == [:tennis, :sponge]
}
