const goal = Spot { x: 20, y: 10 }

test "on open ground, a route cuts the corner" {
  routes = Routes.to(goal, _ => true)
  expect routes.steps_from(Spot { x: 17, y: 14 }) == 7
  expect routes.heading_from(Spot { x: 17, y: 14 }) == :north_east
  expect routes.heading_from(Spot { x: 30, y: 10 }) == :west
  expect routes.heading_from(goal) is none
}

test "a route goes through the gap in a wall" {
  routes = Routes.to(goal, spot => spot.x != 15 or spot.y == 30)
  expect routes.steps_from(Spot { x: 14, y: 10 }) == 20 + 6 + 20
  expect routes.heading_from(Spot { x: 14, y: 10 }) == :south
}

test "there is no route from behind a wall that has no gap" {
  routes = Routes.to(goal, spot => spot.x != 15)
  behind = Spot { x: each(0, 14, 15), y: 10 }
  expect not routes.has(behind) and routes.heading_from(behind) is none
}
