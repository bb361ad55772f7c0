import ./park { Obstacle }

const start = Spot { x: 60, y: 20 }

fn stopped(x: ground.X, y: ground.Y) -> Loose { Loose.lying(:sponge, Spot { x, y }) }

// There's a hedge just west of the terrier.
fn after(ticks: Int, take balls: List<Loose>) -> (Rival, List<Loose>) {
  lawn = Park.new([Obstacle { shape: :hedge, center: Spot { x: 55, y: 20 } }])
  var rival = Rival.new(:terrier, start), rng = random.new(1)
  for _ in 0..ticks { rival.act(lawn, edit balls, edit rng) }
  (rival, balls)
}

test "a rival only watches a rolling ball, even under its nose" {
  (rival, balls) = after(50, [Loose.popped(:tennis, start, :east)])
  expect rival.activity == :watching and rival.spot == start and balls.size == 1
}

test "it goes for the nearest ball that has stopped" {
  (rival, _) = after(10, [stopped(70, 20), Loose.popped(:tennis, start, :east), stopped(60, 11)])
  expect rival.activity == :chasing(Spot { x: 60, y: 11 }) and rival.spot == Spot { x: 60, y: 18 }
}

test "it doesn't dither between two balls that are equally near" {
  (older, newer) = each(
    (stopped(60, 25), stopped(60, 15)),
    (stopped(60, 15), stopped(60, 25)),
    (stopped(65, 20), stopped(60, 15)),
    (stopped(60, 15), stopped(65, 20)),
  )
  (rival, balls) = after(25, [older, newer])
  expect rival.ball() == :sponge and balls == [newer]
}

test "it turns when a nearer ball stops" {
  var rival = after(10, [stopped(90, 20)]).0, rng = random.new(1)
  var balls: List<Loose> = [stopped(90, 20), stopped(62, 30)]
  for _ in 0..5 { rival.act(Park.new([]), edit balls, edit rng) }
  expect rival.spot == Spot { x: 62, y: 21 }
}

test "it finds its way around a hedge" { expect after(120, [stopped(50, 20)]).0.ball() == :sponge }

test "it drops the ball farther from home, and rests" {
  (rival, balls) = after(300, [stopped(90, 20)])
  expect rival.activity is :resting(_) and rival.spot.x == 78
  expect balls == [Loose.lying(:sponge, rival.spot)]
}

test "it never drops a ball on the blanket" {
  rival = Rival.new(each(Breed.all), Spot { x: 199, y: 0 })
  var rng = random.new(each(0..5))
  expect not park.is_on_blanket(rival.hiding_place(Park.new([]), edit rng))
}

// This is an open question in NOTES.md.
test "it turns to and fro while the way to each of two balls leads nearer to the other" {
  lawn = Park.new([
    Obstacle { shape: :fountain, center: Spot { x: 117, y: 5 } },
    Obstacle { shape: :tree, center: Spot { x: 129, y: 6 } },
  ])
  var rival = Rival.new(:terrier, Spot { x: 124, y: 5 }), rng = random.new(1), trodden = Set<Spot>()
  var balls: List<Loose> = [stopped(135, 5), stopped(114, 0)]
  for _ in 0..400 {
    rival.act(lawn, edit balls, edit rng)
    trodden.add(rival.spot)
  }

  expect trodden.size == 2 and balls.size == 2

  // It gets either ball once the other has gone.
  _ = balls.remove(each(0, 1))
  for _ in 0..400 {
    if rival.ball() is none { rival.act(lawn, edit balls, edit rng) }
  }

  expect rival.ball() == :sponge
}
