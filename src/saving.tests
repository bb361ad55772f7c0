// What a running game does with the book's file. book_file.tests has the file by itself.
import io
import system { FakeDisk, FakeLog }
import ./book_file
import ./helpers/apps { end_with }
import ./helpers/books { at_level_1, environment, open_to, path, scores }
import ./helpers/games { Game, new_game }

with Env = environment(), Log = FakeLog.new(), Fs, Disk, FileInfo, FileControl = FakeDisk.new()

// Starts a game from the file, and plays level 1.
fn playing_level_1() -> Game {
  var game = new_game(book: book_file.load())
  game.press("bwwwww\r\r")
  expect game.state.level == 1 and game.state.phase == :playing
  game
}

test "a game takes in another's records before it judges what's new" {
  expect book_file.save(at_level_1(3, 17, 161)).has_succeeded
  var first = playing_level_1(), second = playing_level_1()
  end_with(edit first.state, 3, juggle: 25, ticks: 800)
  end_with(edit second.state, 3, juggle: 20, ticks: 600)
  expect second.card().has("Longest juggle 20 record 25")
  expect second.card().has("Balls home 3 of 3 record 3")
  expect second.card().has("Time 15.0 seconds record 15.0 seconds New record")
  expect book_file.load() == at_level_1(3, 25, 150)
}

test "a file that's spoiled during an outing is left alone, and the next save has every record" {
  expect book_file.save(open_to(3)).has_succeeded
  var game = playing_level_1()
  Fs.write_file(path, "woof")
  end_with(edit game.state, 3, juggle: 17, ticks: 641)
  expect game.card().has("Couldn't save the book") and Fs.files[path] == "woof".bytes
  expect game.card().has("Longest juggle 17 record 17 New record")

  if each(true, false) { io.remove(path) } else { io.remove_tree("/state") }
  game.press("\r\r")
  end_with(edit game.state, 2, juggle: 6)
  expect not game.screen().contains("Couldn't")
  expect book_file.load()
    == open_to(3).including(1, scores(3, 17, 161)).including(2, scores(3, 6, none))
}

test "a book that can't be, and turns up during an outing, is left alone and isn't taken in" {
  var game = playing_level_1()
  contents = each(books.impossible_files())
  Fs.write_file(path, contents)
  end_with(edit game.state, 1, juggle: 2)
  expect game.card().has("Couldn't save the book") and Fs.files[path] == contents.bytes
  expect game.state.book == at_level_1(1, 2, none)
}

test "with neither variable set, the results say so, and play goes on with the records" {
  Env.vars = Map()
  var game = playing_level_1()
  end_with(edit game.state, 3, juggle: 17, ticks: 641)
  expect game.card().has("Couldn't save the book") and Fs.files.is_empty()
  game.press("\rb")
  expect game.card().has("Level 1 3 17 16.1 seconds") and game.marked() == ["> Level 2"]
}
