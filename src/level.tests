import ./ball { Loose }
import ./ground { Heading }
import ./outing { Outing }
import ./helpers/player
import ./routes { Routes }

fn outing_at(level: Level, seed: Int) -> Outing {
  var rng = random.new(seed)
  Outing.new(setup(level, Draw.random(edit rng)))
}

test "the levels go from three balls and one rival to eight and three" {
  (level, balls, rivals, time) = each(
    (1, 3, 1, 75),
    (2, 4, 1, 90),
    (3, 5, 2, 105),
    (4, 6, 2, 120),
    (5, 7, 3, 135),
    (6, 8, 3, 150),
  )
  current = outing_at(level, 0)
  expect current.loose.size == balls and current.ticks_left == time * 40
  expect current.rivals.map(rival => rival.breed) == Breed.all[..rivals]
  expect Ball.all.all(ball => current.collection.has(ball))
}

test "a simple player can bring every ball home at each level" {
  level = each(1..=hardest)
  expect [0, 1, 2, 3, 4, 5, 6, 7].any(seed => {
    var current = outing_at(level, seed)
    player.play(edit current)
    current.is_every_ball_home()
  })
}

test "holding one key doesn't bring three balls home" {
  var current = outing_at(1, each(0..12))
  while not current.is_over() {
    current.steer(:east)
    current.tick()
  }

  expect current.tally().balls_home < 3
}

// The player's sensible moves keep the balls in play, and the slips send them everywhere.
test "the rules hold at every tick of a clumsy outing" (
  level: Level,
  seed: u32,
  slips: [Heading?; 40],
) {
  var current = outing_at(level, seed), known = Map<Spot, Routes>()
  for slip in slips {
    current.steer(slip else player.choose_heading(current))
    for _ in 0..2 * player.reaction_ticks {
      before = copy current
      current.tick()
      expect_rules(before, current, edit known)
    }
  }
}

test "the rules hold through the longest outing, under random keys" {
  seed = each(0..10)
  var current = outing_at(hardest, seed), rng = random.new(seed), known = Map<Spot, Routes>()
  while not current.is_over() {
    if rng.below(15) == 0 { current.steer(Heading.all[rng.below(8)]) }
    before = copy current
    current.tick()
    expect_rules(before, current, edit known)
  }
}

// A plain model of a bark. Returns true if it should have startled anyone.
fn expect_bark(before: Outing, after: Outing, barks_so_far: Int) -> Bool {
  var loose = copy before.loose
  for at, rival in before.rivals {
    (dx, dy) = (rival.spot.x - before.retriever.spot.x, rival.spot.y - before.retriever.spot.y)
    if barks_so_far < 3 and F64(dx * dx + dy * dy).sqrt() <= 20.0 and rival.ball() is some(ball) {
      var landing = rival.spot
      for x in rival.spot.x..=min(rival.spot.x + 6, 199) {
        if before.park.is_open(Spot { ..landing, x }) { landing.x = x }
      }

      loose.push(Loose.lying(ball, landing))
      expect after.rivals[at].spot == rival.spot
      expect after.rivals[at].activity == :resting([6, 8, 7][at] * 40)
    } else {
      expect after.rivals[at] == rival
    }
  }

  expect after.loose == loose and after.retriever == before.retriever
  expect after.mouth.held == before.mouth.held and after.juggle == before.juggle
  expect after.ticks_left == before.ticks_left and after.tally() == before.tally()
  loose.size > before.loose.size
}

test "the rules hold through the longest outing, with F pressed at random" {
  seed = each(0..10)
  var current = outing_at(hardest, seed), rng = random.new(seed), known = Map<Spot, Routes>()
  var barks = 0
  while not current.is_over() {
    if rng.below(15) == 0 {
      current.steer(Heading.all[rng.below(8)])
    } else if rng.below(15) == 0 {
      current.steer(player.choose_heading(current))
    }

    if rng.below(60) == 0 {
      unbarked = copy current
      current.bark()
      if expect_bark(unbarked, current, barks) { barks += 1 }
    }

    before = copy current
    current.tick()
    expect_rules(before, current, edit known)
    expect current.barks_left == 3 - barks
  }

  expect barks == 3
}

// `known` has the routes that have been searched for so far in this park.
fn on_foot(park: Park, from: Spot, to: Spot, edit known: Map<Spot, Routes>) -> Int {
  known.get_or_insert_by(to, () => park.routes_to(to, :all_eight)).length_from(from)
    else panic("open ground is connected")
}

fn expect_rules(before: Outing, after: Outing, edit known: Map<Spot, Routes>) {
  expect after.mouth.held.size <= 2
  if before.mouth.held is [_, newer]
      and after.mouth.held != before.mouth.held
      and not after.is_over() {
    expect after.mouth.held[0] == newer
  }

  for loose in after.loose {
    expect not after.park.obstacles.any(obstacle => obstacle.covers(loose.spot))
  }

  stopped = after.loose.filter(loose => not loose.is_rolling()).map(loose => loose.spot)
  for at, rival in after.rivals {
    :chasing(target) = rival.activity else continue
    from = before.rivals[at].spot
    was_beaten_to_it = after.rivals.any(other => other.spot == target and other.ball() is not none)
    expect stopped.has(target) or was_beaten_to_it
    walk = on_foot(after.park, from, target, edit known)
    for spot in stopped { expect on_foot(after.park, from, spot, edit known) >= walk }
  }
}

test "she starts at the west end, even with a seed whose obstacles would form a wall" {
  current = outing_at(1, each(3010039613950, 6011269701865, 5015841152440))
  expect current.retriever.spot == Spot { x: 4, y: 18 }
  expect current.loose.map(loose => loose.spot.x) == [14, 20, 26]
}
