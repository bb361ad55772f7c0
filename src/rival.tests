import ./helpers/outings { lying }
import ./park { Obstacle, Shape }

// For helpers/, which can't set a rival's fields.
pub fn carrying(breed: Breed, ball: Ball, spot: Spot, to: Spot) -> Rival {
  Rival { breed, spot, activity: :carrying(ball, to) }
}

const start = Spot { x: 60, y: 20 }

// There's a hedge just west of the terrier.
fn after(ticks: Int, take balls: List<Loose>) -> (Rival, List<Loose>) {
  lawn = Park.new([Obstacle { shape: :hedge, center: Spot { x: 55, y: 20 } }])
  var rival = Rival.new(:terrier, start), rng = random.new(1)
  for _ in 0..ticks { rival.act(lawn, edit balls, edit rng) }
  (rival, balls)
}

// Returns where a terrier picks up its first ball, if it does so in time.
fn fetches(lawn: Park, from: Spot, take balls: List<Loose>, seconds: Int = 3) -> Spot? {
  var rival = Rival.new(:terrier, from), rng = random.new(1)
  for _ in 0..seconds * ticks_per_second {
    rival.act(lawn, edit balls, edit rng)
    if rival.ball() is not none { return rival.spot }
  }

  none
}

// ---- Which ball it goes for ----

// In tenths of a step.
fn walk_lengths(lawn: Park, from: Spot, balls: [Loose]) -> List<Size> {
  balls.filter_map(ball => lawn.routes_to(ball.spot, :all_eight).length_from(from))
}

test "a rival only watches a rolling ball, even under its nose" {
  (rival, balls) = after(50, [Loose.popped(:tennis, start, :east)])
  expect rival.activity == :watching and rival.spot == start and balls.size == 1
}

test "it goes for the nearest ball that has stopped" {
  (rival, _) =
    after(10, [lying(:sponge, 70, 20), Loose.popped(:tennis, start, :east), lying(:sponge, 60, 11)])
  expect rival.activity == :chasing(Spot { x: 60, y: 11 }) and rival.spot == Spot { x: 60, y: 18 }
}

test "it turns when a nearer ball stops" {
  var rival = after(10, [lying(:sponge, 90, 20)]).0, rng = random.new(1)
  var balls: List<Loose> = [lying(:sponge, 90, 20), lying(:sponge, 62, 30)]
  for _ in 0..5 { rival.act(Park.new([]), edit balls, edit rng) }
  expect rival.spot == Spot { x: 62, y: 21 }
}

test "it passes up a ball behind a hedge for one that's a shorter walk" {
  lawn = Park.new([Obstacle { shape: :hedge, center: Spot { x: 100, y: 18 } }])
  (from, behind, beyond) = (Spot { x: 97, y: 18 }, lying(:sponge, 103, 18), lying(:sponge, 87, 18))
  expect walk_lengths(lawn, from, [behind, beyond]) == [176, 100]
  expect fetches(lawn, from, [behind, beyond]) == beyond.spot
}

test "ten diagonal steps are a shorter walk than seventeen straight ones" {
  (lawn, from) = (Park.new([]), Spot { x: 100, y: 18 })
  (straight, diagonal) = (lying(:sponge, 83, 18), lying(:sponge, 110, 28))
  expect walk_lengths(lawn, from, [straight, diagonal]) == [170, 140]
  expect fetches(lawn, from, [straight, diagonal]) == diagonal.spot
}

test "it isn't torn when the way to each of two balls leads nearer to the other" {
  lawn = Park.new([
    Obstacle { shape: :fountain, center: Spot { x: 117, y: 5 } },
    Obstacle { shape: :tree, center: Spot { x: 129, y: 6 } },
  ])
  (from, near, far) = (Spot { x: 124, y: 5 }, lying(:sponge, 135, 5), lying(:sponge, 114, 0))
  expect walk_lengths(lawn, from, [near, far]) == [148, 284]
  expect fetches(lawn, from, [near, far]) == near.spot
  expect fetches(lawn, from, [far, near]) == near.spot

  // It gets either ball once the other has gone.
  alone = each(near, far)
  expect fetches(lawn, from, [alone], seconds: 10) == alone.spot
}

// ---- Ties ----

test "it doesn't dither between two balls that are equally near" {
  (older, newer) = each(
    (lying(:sponge, 60, 25), lying(:sponge, 60, 15)),
    (lying(:sponge, 60, 15), lying(:sponge, 60, 25)),
    (lying(:sponge, 65, 20), lying(:sponge, 60, 15)),
    (lying(:sponge, 60, 15), lying(:sponge, 65, 20)),
  )
  (rival, balls) = after(25, [older, newer])
  expect rival.ball() == :sponge and balls == [newer]
}

test "five diagonal steps tie with seven straight ones, so it takes the ball that was loose first" {
  (lawn, from) = (Park.new([]), Spot { x: 100, y: 18 })
  (older, newer) = each(
    (lying(:sponge, 105, 23), lying(:sponge, 93, 18)),
    (lying(:sponge, 93, 18), lying(:sponge, 105, 23)),
  )
  expect walk_lengths(lawn, from, [older, newer]) == [70, 70]
  expect fetches(lawn, from, [older, newer]) == older.spot
}

test "of two balls on one spot, it takes the one that was loose first" {
  (older, newer) = (lying(:football, 63, 20), lying(:sponge, 63, 20))
  (rival, balls) = after(20, [older, newer])
  expect rival.ball() == :football and balls == [newer]
}

// ---- Getting to the ball ----

test "it finds its way around a hedge" {
  expect after(120, [lying(:sponge, 50, 20)]).0.ball() == :sponge
}

test "it gets its ball in time, while another rolls about" {
  (lawn, ball) = (Park.new([]), lying(:sponge, 70, 20))
  (count, is_enough) = each((77, false), (78, true))
  var ticks = List<List<Loose>>()
  for x in 0..count {
    ticks.push([Loose.popped(:tennis, Spot { x, y: 20 }, :east), ball])
  }

  var rng = random.new(1)
  expect gets_its_ball(Rival.new(:dachshund, start), lawn, [ball.spot], 0, ticks, edit rng)
    == is_enough
}

// A slow, plain measure, in tenths of a step: it sweeps the park until no walk gets shorter.
fn walks_to(lawn: Park, goal: Spot) -> Map<Spot, Int> {
  var walks = Map.of_pairs([(goal, 0)]), is_settled = false
  while not is_settled {
    is_settled = true
    var at = 0
    var spots = walks.keys()
    while at < spots.size {
      spot = spots[at]
      at += 1
      for dx in -1..=1 {
        for dy in -1..=1 {
          next = Spot {
            x: ground.X.of(spot.x + dx) else continue,
            y: ground.Y.of(spot.y + dy) else continue,
          }

          if not lawn.is_open(next) { continue }
          walk = walks[spot] + if dx != 0 and dy != 0 { 14 } else { 10 }
          if not walks.has(next) { spots.push(next) } else if walks[next] <= walk { continue }
          walks[next] = walk
          is_settled = false
        }
      }
    }
  }

  walks
}

// Everything is crowded into one corner, so that the obstacles get in the way.
fn in_corner(edit rng: random.Rng) -> Spot { Spot { x: rng.below(36), y: rng.below(24) } }

test "it takes a shortest walk to the ball that's nearest on foot, and gets it" {
  var rng = random.new(each(0..150))
  lawn = Park.new(List.filled_by(6, _ => Obstacle {
    shape: Shape.all[rng.below(4)],
    center: in_corner(edit rng),
  }))

  var rival = Rival.new(Breed.all[rng.below(3)], lawn.open_spot_near(in_corner(edit rng)))
  var balls =
    List.filled_by(3, at => Loose.lying(Ball.all[at], lawn.open_spot_near(in_corner(edit rng))))
  walks = walks_to(lawn, rival.spot)
  nearest = copy (balls.min_by(ball => walks[ball.spot]) else panic("there are balls"))

  // A ball that's still rolling makes no difference.
  balls.insert(0, Loose.popped(:tennis, rival.spot, :east))
  var walked = 0
  for _ in 0..2 * walks[nearest.spot] {
    if rival.spot == nearest.spot { break }
    before = rival.spot
    rival.act(lawn, edit balls, edit rng)
    expect rival.activity == :chasing(nearest.spot) and lawn.is_open(rival.spot)
    walked += [0, 10, 14][before.squared_distance(rival.spot)]
  }

  rival.act(lawn, edit balls, edit rng)
  expect rival.ball() == nearest.ball and walked == walks[nearest.spot]
}

// ---- Carrying it off ----

// The square of the distance to the blanket's nearest spot, found by trying them all.
fn plain_gap(spot: Spot) -> Int {
  var least = Int.max_value()
  for x in 183..=199 {
    for y in 11..=25 { least = min(least, spot.squared_distance(Spot { x, y })) }
  }

  least
}

// Returns where a rival drops a ball that it takes here.
fn drop_from(lawn: Park, breed: Breed, taken: Spot, seed: Int) -> Spot {
  var rival = Rival.new(breed, taken), rng = random.new(seed)
  var balls: List<Loose> = [Loose.lying(:tennis, taken)]
  while rival.activity is not :resting(_) { rival.act(lawn, edit balls, edit rng) }
  balls[0].spot
}

test "it drops the ball farther from home, and rests" {
  (rival, balls) = after(300, [lying(:sponge, 90, 20)])
  expect rival.activity is :resting(_) and rival.spot.x == 78
  expect balls == [Loose.lying(:sponge, rival.spot)]
}

test "the terrier takes a ball 12 spots west, or to 6 spots from the west fence" {
  (taken, x) = each((Spot { x: 100, y: 18 }, 88), (Spot { x: 0, y: 9 }, 6))
  expect drop_from(Park.new([]), :terrier, taken, each(0..10)).x == x
}

test "with a ball, it goes round a hedge by the side that has the fewest straight steps" {
  lawn = Park.new([Obstacle { shape: :hedge, center: Spot { x: 58, y: 18 } }])
  var rival = carrying(:poodle, :tennis, Spot { x: 64, y: 12 }, to: Spot { x: 48, y: 24 })
  var balls = List<Loose>(), rng = random.new(1), path = List<(Int, Int)>()
  for tick in 1..=149 {
    expect balls.is_empty()
    rival.act(lawn, edit balls, edit rng)
    if tick % 40 == 0 { path.push((rival.spot.x, rival.spot.y)) }
  }

  expect path == [(60, 17), (60, 24), (53, 24)] and balls.size == 1
}

test "it never drops a ball on the blanket" {
  rival = Rival.new(each(Breed.all), Spot { x: 199, y: 0 })
  var rng = random.new(each(0..5))
  expect not park.is_on_blanket(rival.hiding_place(Park.new([]), edit rng))
}

test "a ball that's taken beside the blanket is dropped a little farther from it" {
  (lawn, breed) = (Park.new([]), each(Breed.all))
  taken = each(Spot { x: 191, y: 1 }, Spot { x: 199, y: 35 })
  for seed in 0..40 {
    expect 10 * 10 < plain_gap(drop_from(lawn, breed, taken, seed)) <= 30 * 30
  }
}

test "from anywhere in a random park, a ball goes a little farther from the blanket" {
  var rng = random.new(each(0..6))
  lawn = Park.random(edit rng)
  for x in 7..ground.width {
    for y in 0..ground.height {
      (taken, breed) = (Spot { x, y }, Breed.all[rng.below(3)])
      if not lawn.is_open(taken) or park.is_on_blanket(taken) { continue }
      var same = copy rng
      place = Rival.new(breed, taken).hiding_place(lawn, edit rng)
      expect plain_gap(place) > plain_gap(taken) and 6 <= place.x and taken.x - place.x <= 30

      // It goes no farther than its breed usually does, if that's far enough.
      usual_x = max(min(x, 191) - [12, 16, 10][Int(breed)], 6)
      usual = lawn.open_spot_near(Spot { x: usual_x, y: same.between(6, 29) })
      expect place == usual or plain_gap(usual) <= plain_gap(taken)
    }
  }
}

test "a rival with a wall just west of it leaves the ball where it is, and no nearer home" {
  wall = [6, 18, 30].map(y => Obstacle { shape: :hedge, center: Spot { x: 178, y } })
  taken = Spot { x: 180, y: 0 }
  expect drop_from(Park.new(wall), each(Breed.all), taken, seed: 1) == taken
}
