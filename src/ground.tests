test "a turn goes clockwise, and wraps around" {
  expect Heading.north.turned(2) == :east and Heading.north.turned(-1) == :north_west
}

test "a step and a step back cancel out" (spot: Spot, heading: Heading) {
  if spot.neighbor(heading) is some(next) {
    expect next.neighbor(heading.turned(4)) == spot
    expect next.squared_distance(spot) == if heading.is_diagonal() { 2 } else { 1 }
  }
}

test "there is nothing past the fence" {
  expect Spot { x: 0, y: 0 }.neighbor(each(Heading.north, Heading.west)) is none
  expect Spot { x: 199, y: 35 }.neighbor(each(Heading.south, Heading.east)) is none
}

expect Spot { x: 1, y: 6 }.squared_distance(Spot { x: 4, y: 2 }) == 25
