// A Session runs the view with no terminal.

type Game { state: App, session: ui.Session }

fn Game.screen(edit self) -> Text {
  edit state = @state
  @session.render((edit provider) => with ui.View = edit provider { show(edit state) }).text()
}

fn Game.press(edit self, keys: Str) {
  @session.send_keys(keys, uses_alt: false)
  _ = @screen()
}

fn Game.wait(edit self, ticks: Int) {
  for _ in 0..ticks {
    @session.advance(25ms)
    _ = @screen()
  }
}

fn after_pressing(keys: Str) -> Game {
  var game = Game { state: App.new(1), session: ui.Session.new((80, 24)) }
  game.press(keys)
  game
}

test "letters, capitals, digits and the keypad all steer her" {
  clockwise = each(
    "w e d c s z a q",
    "W E D C X Z A Q",
    "8 9 6 3 2 1 4 7",
    "\x1b[A \x1b[5~ \x1b[C \x1b[6~ \x1b[B \x1b[F \x1b[D \x1b[H",
  )
  for at, key in clockwise.words().list() {
    dog = after_pressing(key).state.outing.retriever
    expect dog.is_running and dog.heading == Heading.all[at]
  }
}

test "Space makes her sit" {
  expect not after_pressing("d ").state.outing.retriever.is_running
}

test "the scoreboard follows her first pop" {
  var game = after_pressing("d")
  expect game.screen().contains("Mouth empty")
  game.wait(45)
  expect game.screen().contains("Mouth ● tennis then ✚ sponge")
  game.wait(20)
  expect game.screen().contains("Mouth ✚ sponge then ◆ football")
  expect game.screen().contains("Juggle 1 (best 1)  Home 0/3  Whistle 74s")
}

test "the owner whistles twice before the last time" {
  (seconds, whistle) = each((20, "Fweet!"), (10, "Fweet, fweet!"))
  var game = after_pressing("a")
  while game.state.outing.ticks_left > seconds * 40 + 1 { game.state.outing.tick() }
  expect not game.screen().contains(whistle)
  game.wait(1)
  expect game.screen().contains(whistle)
}
