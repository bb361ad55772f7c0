const tree = Obstacle { shape: :tree, center: Spot { x: 50, y: 20 } }

test "a tree is round, and blocks a step" {
  park = Park.new([tree])
  expect park.step(Spot { x: 45, y: 20 }, :east) is none
  expect park.step(Spot { x: 45, y: 16 }, :east) == Spot { x: 46, y: 16 }
  expect park.open_spot_near(Spot { x: 47, y: 20 }) == Spot { x: 45, y: 20 }
}

test "a corner that's sealed off isn't open ground" {
  park = Park.new([
    Obstacle { shape: :hedge, center: Spot { x: 9, y: 4 } },
    Obstacle { shape: :bench, center: Spot { x: 4, y: 9 } },
  ])
  expect not park.is_open(Spot { x: 2, y: 2 })
  expect park.is_open(Spot { x: 2, y: 11 })
}

test "obstacles never cut a random park in two, or stand on the blanket" (seed: u32) {
  var rng = random.new(seed)
  park = Park.random(edit rng)
  for x in 0..ground.width {
    for y in 0..height {
      spot = Spot { x, y }
      if x < 40 or is_on_blanket(spot) { expect park.is_open(spot) }
      if park.obstacles.any(obstacle => obstacle.covers(spot)) { expect not park.is_open(spot) }
    }
  }
}
