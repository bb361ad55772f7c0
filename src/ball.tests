import random

fn pop_and_wait(park: Park, ball: Ball, from: Spot, heading: Heading) -> Loose {
  var loose = Loose.popped(ball, from, heading)
  while loose.is_rolling() { loose.roll(park) }
  loose
}

test "a sponge ball stops first, and a football rolls farthest" {
  lawn = Park.new([])
  ends = Ball.all.map(ball => pop_and_wait(lawn, ball, Spot { x: 0, y: 9 }, :east).spot)
  expect ends == [Spot { x: 26, y: 9 }, Spot { x: 14, y: 9 }, Spot { x: 32, y: 9 }]
}

test "off the fence, a tennis ball springs back, a sponge ball flops and a football veers" {
  lawn = Park.new([])
  ends = Ball.all.map(ball => pop_and_wait(lawn, ball, Spot { x: 50, y: 3 }, :north).spot)
  expect ends == [Spot { x: 50, y: 21 }, Spot { x: 50, y: 1 }, Spot { x: 37, y: 13 }]
}

test "a football veers to either side, depending on the spot where it bounces" {
  (from, to) = each((50, 37), (51, 64))
  expect pop_and_wait(Park.new([]), :football, Spot { x: from, y: 3 }, :north).spot
    == Spot { x: to, y: 13 }
}

test "along each fence, a football veers left and right by turns" {
  (lawn, along) = (Park.new([]), each(14..20))
  (heading, from, beside) = each(
    (Heading.north, Spot { x: along, y: 3 }, Heading.east),
    (Heading.east, Spot { x: 196, y: along }, Heading.south),
    (Heading.south, Spot { x: along, y: 32 }, Heading.east),
    (Heading.west, Spot { x: 3, y: along }, Heading.south),
  )
  starts = [from, from.neighbor(beside) else panic("it's inside the fence")]
  ends = starts.map(start => pop_and_wait(lawn, :football, start, heading).heading)
  expect ends.has(heading.turned(3)) and ends.has(heading.turned(5))
}

test "a ball that meets the fence at a slant carries on along the park" {
  expect pop_and_wait(Park.new([]), :tennis, Spot { x: 50, y: 3 }, :north_east).heading
    == :south_east
  expect pop_and_wait(Park.new([]), :tennis, Spot { x: 50, y: 32 }, :south_east).heading
    == :north_east
}

test "a ball comes straight back out of a corner" {
  expect pop_and_wait(Park.new([]), :tennis, Spot { x: 2, y: 2 }, :north_west).heading
    == :south_east
}

test "a ball never rolls into an obstacle" (seed: u32, ball: Ball, heading: Heading) {
  var rng = random.new(seed)
  park = Park.random(edit rng)
  for obstacle in park.obstacles {
    var loose = Loose.popped(ball, park.open_spot_near(obstacle.center), heading)
    while loose.is_rolling() {
      loose.roll(park)
      expect not park.obstacles.any(other => other.covers(loose.spot))
    }
  }
}
