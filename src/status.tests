import ./helpers/outings { heap, lying, staged }
import ./rival { Rival }

// She starts just short of the blanket with two balls, and a poodle starts beside the third.
fn near_home() -> Outing {
  start = Spot { x: 180, y: 18 }
  staged(
    start,
    heap([:tennis, :sponge], start) + [lying(:football, 60, 18)],
    rivals: [Rival.new(:poodle, Spot { x: 70, y: 18 })],
    ticks: 9999,
  )
}

fn map_of(current: Outing) -> Text {
  var frame = Frame.new((20, 1))
  overview(edit frame, current)
  frame.text().trim_end()
}

test "the map shows the balls, the dogs and home, each in its place" {
  var current = near_home()
  expect map_of(current) == "······◆d··········@⌂"

  current.steer(:west)
  while current.rivals[0].ball() is none { current.tick() }
  expect map_of(current) == "······◆·········@··⌂"
}

test "the commentary says why she won't let go, and who has a ball" {
  var current = near_home()
  current.steer(:east)
  while not is_on_blanket(current.retriever.spot) { current.tick() }
  expect commentary(current).starts_with("She won't let go")

  current.steer(:west)
  while current.rivals[0].ball() is none { current.tick() }
  expect commentary(current).starts_with("The poodle has a ball!")
}
