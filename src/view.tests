// The keys and the window. cards.tests and status.tests have what the screen says.
import system { FakeDisk, FakeLog }
import ./app { Phase }
import ./book { Book }
import ./helpers/apps { let_terrier_steal, sit_out }
import ./helpers/books { environment }
import ./helpers/games { Game, after_pressing, new_game, showing }
import ./helpers/player

with Env = environment(), Log = FakeLog.new(), Fs, Disk, FileInfo, FileControl = FakeDisk.new()

// ---- Running and sitting ----

test "letters, capitals, digits and the keypad all steer her" {
  clockwise = each(
    "w e d c s z a q",
    "W E D C X Z A Q",
    "8 9 6 3 2 1 4 7",
    "\x1b[A \x1b[5~ \x1b[C \x1b[6~ \x1b[B \x1b[F \x1b[D \x1b[H",
  )
  for at, key in clockwise.words().list() {
    dog = after_pressing(key).state.outing.retriever
    expect dog.is_running and dog.heading == Heading.all[at]
  }
}

test "a running key works with Shift, and does nothing with Ctrl or Alt" {
  (ctrl_right, alt_right, ctrl_d, shift_right) = ("\x1b[1;5C", "\x1b[1;3C", "\x04", "\x1b[1;2C")
  var game = after_pressing(each(ctrl_right, alt_right, ctrl_d))
  game.wait(5)
  expect game.state.phase == :playing and game.state.outing.ticks_left == 75 * 40 - 5
  expect not game.state.outing.retriever.is_running
  game.press(shift_right)
  expect game.state.outing.retriever.is_running and game.state.outing.retriever.heading == :east
}

test "Space or 5 makes her sit" {
  expect not after_pressing(each("d ", "d5")).state.outing.retriever.is_running
}

test "a whole outing can be won from the keyboard" {
  var game = after_pressing(""), was_called_home = false
  while game.state.phase == :playing {
    game.press(player.key_for(player.choose_heading(game.state.outing)))
    for _ in 0..player.reaction_ticks { game.state.tick() }
    if game.screen().contains("Run to the blanket!") { was_called_home = true }
  }

  expect was_called_home
  expect game.screen().contains("Every ball is home") and game.screen().contains("3 of 3")
  expect game.screen().contains("Home 3/3")
  game.press("\r")
  expect game.screen().contains("level 2") and game.screen().contains("4 balls")
}

// ---- Barking ----

test "F barks, small or capital, whether she's running or sitting" {
  var game = after_pressing(each("d", " "))
  let_terrier_steal(edit game.state)
  before = copy game.state.outing
  game.press(each("f", "F"))
  expect game.state.outing.loose.size == before.loose.size + 1
    and game.state.outing.retriever == before.retriever
  expect game.key_line()
    == "Arrows or WASD run   QEZC diagonally   Space sit   F bark (2 left)   Esc pause"
}

test "she has three barks, which only a thief uses up, and R gives them back" {
  var game = after_pressing("")
  start = game.screen()
  game.press("f".repeat(10))
  expect game.screen() == start and game.key_line().contains("F bark (3 left)")

  for left in [2, 1, 0] {
    let_terrier_steal(edit game.state)
    game.press("ff")
    expect game.key_line().contains("F bark ({left} left)")
    expect game.state.outing.rivals.all(rival => rival.ball() is none)
    game.wait(41)
  }

  let_terrier_steal(edit game.state)
  (before, screen) = (copy game.state.outing, game.screen())
  game.press("f")
  expect game.state.outing.rivals == before.rivals and game.state.outing.loose == before.loose
  expect game.screen() == screen

  game.press("\x1b")
  game.press("r")
  expect game.key_line().contains("F bark (3 left)")
}

test "F does nothing on a card or the notice, then or afterward" {
  (phase, has_room) = (each(Phase.all), each(true, false))
  if phase == :playing and has_room { return }
  var game = showing(phase, has_room)
  let_terrier_steal(edit game.state)
  (before, screen) = (copy game.state.outing, game.screen())
  game.press(each("f", "F"))
  expect game.screen() == screen
  expect game.state.outing.rivals == before.rivals and game.state.outing.barks_left == 3

  game.session.resize((80, 24))
  game.press("\r")
  game.wait(1)
  expect game.state.outing.barks_left == 3
  if phase is :briefing | :playing | :paused {
    expect game.state.phase == :playing and game.state.outing.rivals[0].ball() == :football
  }
}

// ---- Pausing ----

test "Esc pauses, and then Enter carries on or L quits" {
  var game = after_pressing("d\x1b")
  game.wait(5)
  expect game.screen().contains("Paused") and not game.session.has_quit()
  game.press("\r")
  game.wait(5)
  expect game.state.outing.ticks_left == 75 * 40 - 5
  game.press("\x1b")
  game.press("l")
  expect game.session.has_quit()
}

test "a held Esc only pauses, and Enter carries on with the same outing" {
  var game = after_pressing("d")
  game.wait(20)
  before = copy game.state.outing
  for _ in 0..10 {
    game.press("\x1b")
    game.wait(1)
  }

  expect not game.session.has_quit() and game.screen().contains("Paused")
  game.press("\r")
  expect game.state.phase == :playing and game.state.outing.ticks_left == before.ticks_left
  expect game.state.outing.retriever == before.retriever and game.state.outing.loose == before.loose
  game.wait(5)
  expect game.state.outing.ticks_left == before.ticks_left - 5
}

test "an Esc just after the last whistle leaves the results up" {
  var game = after_pressing(" ")
  sit_out(edit game.state)
  game.press("\x1b")
  expect not game.session.has_quit() and game.screen().contains("Home time")
}

test "Esc pauses a game that's being played, and does nothing else anywhere" {
  var game = showing(each(Phase.all), has_room: each(true, false))
  if game.state.phase == :playing {
    game.press("\x1b")
    expect game.state.phase == :paused
  }

  (phase, screen) = (game.state.phase, game.screen())
  for presses in 1..=5 {
    game.press("\x1b".repeat(presses))
    game.wait(1)
    expect not game.session.has_quit() and game.state.phase == phase and game.screen() == screen
  }
}

test "a pause doesn't count toward the time" {
  var game = after_pressing(""), ticks = 0
  while game.state.phase == :playing {
    if ticks % player.reaction_ticks == 0 {
      game.state.steer(player.choose_heading(game.state.outing))
    }

    game.state.tick()
    ticks += 1
    if ticks == 100 {
      game.press("\x1b")
      game.session.advance(1h)
      game.wait(5)
      game.press("\r")
    }
  }

  expect game.state.book.records(1).time == book.time_of(ticks)
}

// ---- Trying again, and opening the book ----

test "R does nothing while she runs, and after a pause it goes back to the start of the outing" {
  var game = new_game()
  (start, briefing) = (copy game.state.outing, game.screen())
  game.press("\rd")
  while game.state.outing.juggle == 0 { game.wait(1) }
  game.press("rRbB")
  expect game.state.phase == :playing and game.state.outing.retriever.is_running

  game.press("\x1b")
  expect game.screen().contains("Enter carry on   R try again   L quit")
  game.press(each("r", "R"))
  again = copy game.state.outing
  expect game.screen() == briefing and again.park.obstacles == start.park.obstacles
  expect again.retriever == start.retriever and again.mouth.held.is_empty()
  expect again.loose == start.loose and again.ticks_left == 75 * 40
  expect again.rivals.map(rival => rival.spot) == start.rivals.map(rival => rival.spot)
  expect game.state.book == Book.empty() and Fs.files.is_empty()
}

test "R works on the Paused card and the results, and nowhere else" {
  (phase, has_room) = (each(Phase.all), each(true, false))
  var game = showing(phase, has_room)
  before = game.screen()
  is_offered = has_room and phase is :paused | :results
  expect before.contains("   R try ") == is_offered

  phase_before = game.state.phase
  game.press(each("r", "R"))
  if is_offered {
    expect game.state.phase == :briefing and game.screen().contains("Whistle 75s")
  } else {
    expect game.state.phase == phase_before and game.screen() == before
  }
}

test "B opens the book from a briefing, and does nothing anywhere else" {
  (phase, has_room) = (each(Phase.all), each(true, false))
  var game = showing(phase, has_room)
  (before, phase_before) = (game.screen(), game.state.phase)
  is_offered = has_room and phase == :briefing
  expect before.contains("   B record book") == is_offered

  game.press(each("b", "B"))
  if is_offered {
    expect game.screen().contains("Record book")
  } else {
    expect game.state.phase == phase_before and game.screen() == before
  }
}

// ---- Quitting ----

test "L does nothing while she plays, and quits from a window that's too small" {
  var game = after_pressing("dl")
  game.wait(10)
  dog = game.state.outing.retriever
  expect not game.session.has_quit() and dog.is_running and dog.spot.x == 7 and dog.heading == :east
  game.session.resize(each((70, 20), (79, 24)))
  game.wait(1)
  game.press("\x1b")
  expect not game.session.has_quit() and game.screen().contains("The park needs 80 columns")
  game.press("L")
  expect game.session.has_quit()
}

test "every card and the notice name L as the way to quit" {
  phase = each(Phase.briefing, Phase.picking, Phase.paused, Phase.results)
  var roomy = showing(phase, has_room: true), cramped = showing(phase, has_room: false)
  expect roomy.screen().contains("L quit") and roomy.screen().count("quit") == 1
  expect cramped.screen().words().list().join(" ").ends_with("or press L to quit.")
}

test "of all the keys, only L quits, and only from a card or the notice" {
  (phase, has_room) = (each(Phase.all), each(true, false))
  start = showing(phase, has_room).state
  keys: List<Key> = [:escape, :enter, :tab, :backspace, :insert, :delete, :function(1)]
    + [:up, :down, :left, :right, :home, :end, :page_up, :page_down]
    + List.filled_by(95, at => Key.char(Char(u8(32 + at))))
  for key in keys {
    var game = Game {
      state: start,
      session: ui.Session.new(if has_room { (80, 24) } else { (70, 20) }),
    }

    for _ in 0..3 { game.session.send_event(:key(key, :plain)) }
    game.wait(1)
    expect game.session.has_quit()
      == (key is :char('l') | :char('L') and (phase != :playing or not has_room))
  }
}

// ---- The window's size ----

test "the game is centered in a large window, and is no wider than the park" {
  (size, top, bottom, left, right) = each(((300, 50), 13, 36, 48, 251), ((204, 24), 0, 23, 0, 203))
  var game = after_pressing("")
  game.session.resize(size)
  screen = game.screen()
  lines = screen.lines()
  expect lines.find_where(line => not line.is_blank()) == top
  expect lines.find_last_where(line => not line.is_blank()) == bottom
  map = lines[top + 1].char_list()
  expect map.find('·') == left and map.find_last_where(cell => cell != ' ') == right
}

test "a window that's too small pauses the outing" {
  var game = after_pressing("d")
  game.session.resize(each((79, 24), (80, 23), (1, 1), (0, 0)))
  game.wait(5)
  game.session.resize((300, 90))
  expect game.screen().contains("Paused")
}

test "any keys, in any window, leave the game showing or asking for room" (
  steps: [(Heading?, u8, u8); 6],
) {
  var game = new_game()
  for (heading, columns, rows) in steps {
    game.session.resize((columns, rows / 2))
    game.press("\r" + if heading is some(way) { player.key_for(way) } else { " " })
    game.wait(2)
    expect game.screen().contains("Whistle") == (columns >= 80 and rows / 2 >= 24)
  }
}
