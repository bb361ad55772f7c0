import system { FakeDisk, FakeLog }
import ./book { Book }
import ./helpers/apps { end_with, sit_out }
import ./helpers/books { environment, open_to, scores }
import ./helpers/games { after_pressing, new_game }

with Env = environment(), Log = FakeLog.new(), Fs, Disk, FileInfo, FileControl = FakeDisk.new()

// ---- Every card ----

test "every card fits 80 by 24, even with the widest records" {
  var game = new_game(book: open_to(6).including(6, scores(7, 5999, none)))
  expect game.card().last() == "Enter start B record book L quit"
  game.press("\r")
  end_with(edit game.state, 8, juggle: 6000, ticks: 6000)
  expect game.card().has("Time 150.0 seconds record 150.0 seconds New record")
  expect game.card().last() == "Enter go out again R try this park again L quit"
  game.press("rb")
  expect game.card().has("> Level 6 8 6000 150.0 seconds")
  expect game.card().last() == "Up/Down or W/S choose Enter pick this level L quit"
}

// ---- The briefing ----

test "the clock doesn't start until the briefing is closed" {
  var game = new_game()
  game.wait(5)
  expect game.screen().contains("3 balls, 1 rival, 75 seconds. Get at least 3 home.")
  expect game.state.outing.ticks_left == 75 * 40
}

// ---- The results ----

test "the results show both scores, and stay up under running keys" {
  var game = after_pressing("d")
  game.wait(65)
  game.press(" ")
  sit_out(edit game.state)
  game.press("dq ")
  expect game.screen().contains("Longest juggle  1 ") and game.screen().contains("0 of 3")
  expect game.screen().contains("She needs 3 home")
  game.press("\r")
  expect game.screen().contains("level 1") and not game.session.has_quit()

  // In the next outing she never moves.
  game.press("\r")
  sit_out(edit game.state)
  expect game.card().has("Longest juggle 0 record 1")
}

test "the results say that three balls of four will do" {
  var game = new_game(book: open_to(2))
  game.press("\r")
  end_with(edit game.state, 3)
  expect game.card().has("That'll do, though she keeps looking back for the rest.")
  expect game.card().has("Balls home 3 of 4 record 3 New record")
}

test "the results show the level's records, and say which are new" {
  var game = after_pressing("")
  end_with(edit game.state, 3, juggle: 17, ticks: 641)
  expect game.card().has("Longest juggle 17 record 17 New record")
  expect game.card().has("Balls home 3 of 3 record 3 New record")
  expect game.card().has("Time 16.1 seconds record 16.1 seconds New record")

  game.press("r\r")
  end_with(edit game.state, 3, juggle: 20, ticks: 644)
  expect game.card().has("Longest juggle 20 record 20 New record")
  expect game.card().has("Balls home 3 of 3 record 3")
  expect game.card().has("Time 16.1 seconds record 16.1 seconds")

  game.press("r\r")
  end_with(edit game.state, 3, juggle: 9, ticks: 640)
  expect game.card().has("Longest juggle 9 record 20")
  expect game.card().has("Balls home 3 of 3 record 3")
  expect game.card().has("Time 16.0 seconds record 16.0 seconds New record")

  game.press("r\r")
  end_with(edit game.state, 2)
  expect game.card().has("Time no time record 16.0 seconds") and not game.screen().contains("New")
  expect game.state.book == Book.empty().including(1, scores(3, 20, 160))
  expect game.state.book.is_open(2)
}

test "README.md's first outing runs as shown, if D comes within a couple of seconds" {
  var game = new_game(7)
  expect game.card().has("3 balls, 1 rival, 75 seconds. Get at least 3 home.")
  game.press("\r")
  game.wait(each(0, 20, 100))
  expect game.commentary() == "Run over a ball to pick it up."
  game.press("d")
  for words in [
    "Mouth ● tennis then ✚ sponge",
    "Pop! Grab another while a ball is still rolling.",
    "She's juggling!",
    "The terrier has a ball!",
  ] {
    while game.state.phase == :playing and not game.screen().contains(words) { game.wait(1) }
    expect game.screen().contains(words)
  }

  sit_out(edit game.state)
  expect game.card().filter(line => not line.is_empty())[..4] == [
    "She needs 3 home to go on. There's always tomorrow.",
    "Longest juggle 8 record 8 New record",
    "Balls home 0 of 3 record 0",
    "Time no time record no time",
  ]
}

// ---- The record book ----

test "an empty book has level 1 marked and the rest locked, whatever Down, Esc and R do" {
  var game = new_game()
  game.press("b")
  expect game.card().filter(line => line.contains("Level"))
    == ["> Level 1 0 0 no time"] + List.filled_by(5, at => "Level {at + 2} locked")

  before = game.screen()
  for key in ["\x1b[B", "\x1b", "r"] {
    game.press(key)
    expect game.screen() == before
  }

  game.press("l")
  expect game.session.has_quit()
}

test "the keys that run north and south move the mark among the open levels, without wrapping" {
  (north, south) =
    each(("\x1b[A", "\x1b[B"), ("w", "s"), ("W", "S"), ("w", "x"), ("W", "X"), ("8", "2"))
  highest = each(3, 6)
  var game = new_game(book: open_to(highest))
  game.press("b" + south + "qezcad 5")
  expect game.marked() == ["> Level {highest}"]
  for presses in 1..=highest {
    game.press(north)
    expect game.marked() == ["> Level {max(highest - presses, 1)}"]
  }

  game.press(south + "\r")
  expect game.screen().contains("level 2")
  game.press("b")
  expect game.marked() == ["> Level 2"]
}

test "picking a level keeps the park, and a seed's next park follows as ever" {
  var game = new_game(7, open_to(4)), plain = new_game(7)
  expect game.screen().contains("level 4")
  game.press("b\x1b[B\x1b[A\x1b[A\r")
  expect game.screen().contains("level 2")
    and game.screen().contains("4 balls, 1 rival, 90 seconds")
  expect game.state.outing.park.obstacles == plain.state.outing.park.obstacles

  game.press("\r")
  end_with(edit game.state, 3)
  game.press("\r")
  plain.press("\r")
  end_with(edit plain.state, 0)
  plain.press("\r")
  expect game.screen().contains("level 3")
  expect game.state.outing.park.obstacles == plain.state.outing.park.obstacles
}
