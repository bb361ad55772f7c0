import ./park { Obstacle }

fn after_running(from: Spot, heading: Heading, ticks: Int) -> Retriever {
  lawn = Park.new([Obstacle { shape: :tree, center: Spot { x: 50, y: 20 } }])
  var dog = Retriever.new(from)
  dog.steer(heading, lawn)
  for _ in 0..ticks { dog.run(lawn) }
  dog
}

test "she keeps running until she's told to sit" {
  var dog = after_running(Spot { x: 0, y: 5 }, :east, 31)
  expect dog.spot == Spot { x: 10, y: 5 }
  dog.sit()
  for _ in 0..9 { dog.run(Park.new([])) }
  expect dog.spot == Spot { x: 10, y: 5 }
}

test "she sits down when she runs straight into a tree" {
  dog = after_running(Spot { x: 40, y: 20 }, :east, 60)
  expect dog.spot == Spot { x: 45, y: 20 } and not dog.is_running
}

test "she sidesteps the edge of a tree" {
  dog = after_running(Spot { x: 40, y: 17 }, :east, 61)
  expect dog.spot == Spot { x: 60, y: 15 } and dog.heading == :east
}

test "she follows a fence that she meets at a slant" {
  dog = after_running(Spot { x: 0, y: 2 }, :north_east, 60)
  expect dog.spot.y == 0 and dog.heading == :east and dog.is_running
}

test "she reaches three spots, but only on the run" {
  var dog = after_running(Spot { x: 5, y: 5 }, :east, 0)
  expect dog.can_grab_at(Spot { x: 8, y: 6 }) and not dog.can_grab_at(Spot { x: 9, y: 5 })
  dog.sit()
  expect not dog.can_grab_at(dog.spot)
}

test "pushing against the fence isn't running" {
  var dog = Retriever.new(Spot { x: 0, y: 5 })
  dog.steer(:west, Park.new([]))
  expect dog.heading == :west and not dog.can_grab_at(dog.spot)
}
