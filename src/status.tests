import system { FakeDisk, FakeLog }
import ./ball { Loose }
import ./helpers/apps { sit_until }
import ./helpers/books { environment }
import ./helpers/games { after_pressing, new_game }
import ./helpers/outings { heap, lying, staged }
import ./rival { Rival }

with Env = environment(), Log = FakeLog.new(), Fs, Disk, FileInfo, FileControl = FakeDisk.new()

// She starts just short of the blanket with two balls, and a poodle starts beside the third.
fn near_home() -> Outing {
  start = Spot { x: 180, y: 18 }
  staged(
    start,
    heap([:tennis, :sponge], start) + [lying(:football, 60, 18)],
    rivals: [Rival.new(:poodle, Spot { x: 70, y: 18 })],
    ticks: 9999,
  )
}

// ---- The scoreboard ----

test "the scoreboard follows her first pop" {
  var game = after_pressing("d")
  expect game.screen().contains("Mouth empty")
  game.wait(45)
  expect game.screen().contains("Mouth ● tennis then ✚ sponge")
  game.wait(20)
  expect game.screen().contains("Mouth ✚ sponge then ◆ football")
  expect game.screen().contains("Juggle 1 (best 1)  Home 0/3  Whistle 74s")
  game.press(" ")
  while game.state.outing.juggle > 0 { game.wait(1) }
  expect game.screen().contains("Juggle 0 (best 1)")
}

test "the scoreboard's clock is in reverse video for the last ten seconds" {
  (ticks_left, clock, is_reversed) = each((401, "Whistle 11s", false), (400, "Whistle 10s", true))
  var game = after_pressing("")
  sit_until(edit game.state, ticks_left)
  expect game.frame().runs()[0].first_where(run => run.text.contains(clock)) is some(shown)
    and shown.style == Style { reverse: is_reversed }
}

// ---- The map ----

fn map_of(current: Outing) -> Text {
  var frame = Frame.new((20, 1))
  overview(edit frame, current)
  frame.text().trim_end()
}

test "the map shows the balls, the dogs and home, each in its place" {
  var current = near_home()
  expect map_of(current) == "······◆d··········@⌂"

  current.steer(:west)
  while current.rivals[0].ball() is none { current.tick() }
  expect map_of(current) == "······◆·········@··⌂"
}

// ---- The commentary ----

test "the commentary follows a first run east, from the first ball to a juggle of five" {
  var game = new_game(7)
  game.press("\r")
  expect game.commentary() == "Run over a ball to pick it up."
  game.press("d")
  while game.state.outing.mouth.held.size < 2 { game.wait(1) }
  expect game.commentary() == "Her mouth is full. Get behind a ball, and run at it toward home."
  while game.state.outing.juggle < 1 { game.wait(1) }
  expect game.commentary() == "Pop! Grab another while a ball is still rolling."
  while 1 <= game.state.outing.juggle < 5 { game.wait(1) }
  expect game.state.outing.juggle == 5 and game.commentary() == "She's juggling!"
}

test "the commentary grows with the juggle" {
  (juggle, words) = each(
    (4, "Pop! Grab another while a ball is still rolling."),
    (14, "She's juggling!"),
    (15, "People are stopping to watch."),
    (29, "People are stopping to watch."),
    (30, "The best dog in the whole park."),
  )
  her = Spot { x: 50, y: 18 }
  current =
    staged(her, [Loose.popped(:football, her, :east)], held: [:tennis, :sponge], juggle: juggle)
  expect commentary(current) == words
}

test "the commentary says why she won't let go, and who has a ball" {
  var current = near_home()
  current.steer(:east)
  while not is_on_blanket(current.retriever.spot) { current.tick() }
  expect commentary(current).starts_with("She won't let go")

  current.steer(:west)
  while current.rivals[0].ball() is none { current.tick() }
  expect commentary(current).starts_with("The poodle has a ball!")
}

// ---- Whistles and barks ----

test "the owner whistles twice before the last time" {
  (seconds, whistle) = each((20, "Fweet!"), (10, "Fweet, fweet!"))
  var game = after_pressing("a")
  sit_until(edit game.state, seconds * 40 + 1)
  expect not game.screen().contains(whistle)
  game.wait(1)
  expect game.screen().contains(whistle)
}

test "Woof! shows for 40 ticks from the latest bark, and a pause doesn't use them up" {
  var game = after_pressing("")
  for _ in 0..each(1, 2) {
    game.wait(10)
    game.bark_at_thief()
    expect game.commentary() == "Woof!"
  }

  game.press("\x1b")
  game.wait(50)
  game.press("\r")
  game.wait(20)
  game.press("f")  // There's no thief now, so this isn't a bark.
  game.wait(19)
  expect game.commentary() == "Woof!"
  for _ in 0..2 {
    game.wait(1)
    expect not game.screen().contains("Woof!")
  }
}

test "a warning whistle hides Woof!, which shows before and after it" {
  seconds = each(20, 10)
  var game = after_pressing("a")
  sit_until(edit game.state, seconds * 40 + 1)
  game.bark_at_thief()
  expect game.commentary() == "Woof!"
  game.wait(1)
  expect game.commentary().starts_with("Fweet")

  game.wait(3 * 40 - 1)
  game.bark_at_thief()
  expect game.commentary().starts_with("Fweet")
  game.wait(1)
  expect game.commentary() == "Woof!"
}

test "Woof! doesn't outlast its outing" {
  var game = after_pressing("")
  game.bark_at_thief()
  game.press("\x1b")
  game.press("r\r")
  expect game.state.phase == :playing and not game.screen().contains("Woof!")
}
