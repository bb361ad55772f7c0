// A game as its player meets it. A Session runs the view with no terminal.
import extra/term_ui as ui
import extra/tui
import ../app { App, Phase }
import ../book { Book }
import ../view
import ./apps { let_terrier_steal, sit_out }

pub data Game { state: App, session: ui.Session }

pub fn new_game(seed: u64 = 1, book: Book = Book.empty()) -> Game {
  Game { state: App.new(seed, book), session: ui.Session.new((80, 24)) }
}

// Starts the first outing, and presses these keys.
pub fn after_pressing(keys: Str) -> Game {
  var game = new_game()
  game.press("\r")
  game.press(keys)
  game
}

// Returns a game with this on the screen.
pub fn showing(phase: Phase, has_room: Bool) -> Game {
  var game = new_game()
  if phase != :briefing {
    game.press(if phase == :picking { "b" } else { "\ra" })
  }

  if phase == :paused { game.state.pause() }
  if phase == :results { sit_out(edit game.state) }
  if not has_room { game.session.resize((70, 20)) }
  game.wait(1)
  game
}

pub fn Game.press(edit self, keys: Str) {
  @session.send_keys(keys, uses_alt: false)
  _ = @screen()
}

pub fn Game.wait(edit self, ticks: Int) {
  for _ in 0..ticks {
    @session.advance(25ms)
    _ = @screen()
  }
}

pub fn Game.bark_at_thief(edit self) {
  let_terrier_steal(edit @state)
  @press("f")
}

pub fn Game.frame(edit self) -> tui.Frame {
  edit state = @state
  @session.render((edit provider) => with ui.View = edit provider { view.show(edit state) })
}

pub fn Game.screen(edit self) -> Text { @frame().text() }

// Returns the lines of the card that's up, with single spaces.
pub fn Game.card(edit self) -> List<Text> {
  screen = @screen()
  screen.lines().filter_map(line => {
    (_, some(inside)) = line.cut_text("│") else return none
    inside.cut_text("│").0.words().list().join(" ")
  })
}

// Returns the levels that are marked in the record book.
pub fn Game.marked(edit self) -> List<Text> {
  @card().filter(line => line.starts_with(">")).map(line => line.first_bytes(9))
}

pub fn Game.commentary(edit self) -> Text { @screen().lines()[22].trim() }

pub fn Game.key_line(edit self) -> Text { @screen().lines()[23].trim() }
