const goal = Spot { x: 20, y: 10 }

test "on open ground, a route cuts the corner" {
  routes = Routes.to(goal, :straight, _ => true)
  expect routes.length_from(Spot { x: 17, y: 14 }) == 70
  expect routes.heading_from(Spot { x: 17, y: 14 }) == :north_east
  expect routes.heading_from(Spot { x: 30, y: 10 }) == :west
  expect routes.heading_from(goal) is none
}

test "a route goes through the gap in a wall" {
  routes = Routes.to(goal, :straight, spot => spot.x != 15 or spot.y == 30)
  expect routes.length_from(Spot { x: 14, y: 10 }) == 200 + 60 + 200
  expect routes.heading_from(Spot { x: 14, y: 10 }) == :south
}

test "there is no route from behind a wall that has no gap" {
  routes = Routes.to(goal, each(Moves.all), spot => spot.x != 15)
  behind = Spot { x: each(0, 14, 15), y: 10 }
  expect not routes.has(behind) and routes.heading_from(behind) is none
}

test "with all eight moves, a diagonal step counts 1.4" {
  routes = Routes.to(goal, :all_eight, _ => true)
  expect routes.length_from(Spot { x: 17, y: 14 }) == 3 * 14 + 10
  expect routes.length_from(Spot { x: 199, y: 35 }) == 25 * 14 + 154 * 10
  expect routes.heading_from(Spot { x: 17, y: 14 }) == :north_east
}

test "only a diagonal step gets through a slanting wall" {
  (moves, length) = each<(Moves, Size?)>((:straight, none), (:all_eight, 28))
  routes = Routes.to(goal, moves, spot => spot.x + spot.y != 33)
  expect routes.length_from(Spot { x: 22, y: 12 }) == length
}
