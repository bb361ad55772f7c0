// These tests run the real main on a fake terminal. Time is simulated, so waiting takes no time.
import clock { FakeRandom }
import json
import sockets { FakeSignals }
import system { FakeDisk, FakeLog, FakeStdin, FakeStdout }
import unix { FakeTerminal }
import extra/tui
import ./helpers/apps { end_with, go_out, skip_to }
import ./helpers/books { at_level_1, environment, open_to, path, scores }
import ./helpers/frames { pixels }

with Env = environment(),
  Fs, Disk, FileInfo, FileControl = FakeDisk.new(),
  Log = FakeLog.new(),
  Random = FakeRandom.new(),
  Signals = FakeSignals.new(),
  Stdin = FakeStdin { input: [], stays_open: true },
  Stdout, Console = FakeStdout.new(),
  Terminal = FakeTerminal.new()

// The program leaves its own screen as it ends, so this is what it showed just before.
fn last_frame() -> tui.Frame {
  var screen = tui.Pane.new(Terminal.columns, Terminal.rows, 0)
  _ = screen.push(Stdout.out.cut_bytes("\x1b[?1049l").0)
  screen.frame(0)
}

// ---- The command line ----

// Returns the first park as it's drawn. Each `luck` gives the machine different random numbers.
fn first_park(take arguments: List<Text>, luck: u64) -> Text {
  (Env.arguments, Random.seed) = (arguments, luck)
  (Terminal.columns, Stdout.out) = (204, [])
  Stdin.after(1s, "\r")
  Stdin.after(1010ms, "\x03")
  expect main() == 130

  shown = last_frame().text()
  expect shown.contains("Whistle 75s") and not shown.contains("level 1")
  shown
}

test "the same seed gives the same park each time, and another seed gives another" {
  run_as_written()
  park = first_park(["--seed", "7"], luck: 1)
  expect first_park(["--seed", "7"], luck: 2) == park
  expect first_park(["--seed", "8"], luck: 1) != park
}

test "with no seed, the park is new each time" {
  run_as_written()
  expect first_park([], luck: 1) != first_park([], luck: 2)
}

test "the smallest and the largest seed each start a game" {
  run_as_written()
  Env.arguments = ["--seed", each("0", "18446744073709551615")]
  Stdin.after(1s, "l")
  expect main() == 0 and last_frame().text().contains("level 1")
}

test "a bad seed or an unknown option is refused, before the book is read" {
  if each(false, true) { Fs.write_file(path, "woof") }
  Env.arguments = each<List<Text>>(
    ["--seed", "rex"],
    ["--seed", "-1"],
    ["--seed", "18446744073709551616"],
    ["--seed"],
    ["--fetch"],
  )
  expect main() == 2 and Stdout.out.is_empty()
}

// ---- The book, as the game starts ----

test "looking at an empty book and quitting makes no file" {
  run_as_written()
  Stdin.after(1s, "b\x1b[B")
  Stdin.after(2s, "l")
  expect main() == 0 and Stdout.out.contains("locked") and Fs.files.is_empty()
}

test "a book with records at their limits opens at level 6" {
  run_as_written()
  Fs.write_file(
    path,
    books.file_with(
      [scores(3, 9, 750)] + List.filled(4, scores(3, 9, none)) + [scores(8, 9, 1500)]
    ),
  )
  Stdin.after(1s, "l")
  expect main() == 0 and last_frame().text().contains("level 6")
}

test "a book of 65,536 bytes opens, and one of 65,537 is named and left as it is" {
  run_as_written()
  size = each(65_536, 65_537)
  contents = json.encode(at_level_1(3, 17, 161)).pad_end(size)
  Fs.write_file(path, contents)
  Stdin.after(1s, "l")
  if size == 65_536 {
    expect main() == 0 and last_frame().text().contains("level 2")
  } else {
    expect main() == 1 and Log.lines.any(line => line.contains(path)) and Stdout.out.is_empty()
  }

  expect Fs.files[path] == contents.bytes
}

test "a file that isn't a book is named and left as it is, and the game doesn't start" {
  expect book_file.save(open_to(3)).has_succeeded
  whole = copy Fs.files[path]
  contents = each(copy "woof".bytes, [], copy whole[..whole.size / 2])
  Fs.write_file(path, contents)
  expect main() == 1 and Log.lines.any(line => line.contains(path))
  expect Fs.files[path] == contents and Stdout.out.is_empty()
}

test "a book with a record that can't be is named and left as it is, and the game doesn't start" {
  run_as_written()
  contents = each(books.impossible_files())
  Fs.write_file(path, contents)
  Stdin.after(1s, "l")
  expect main() == 1 and Log.lines.any(line => line.contains(path))
  expect Fs.files[path] == contents.bytes and Stdout.out.is_empty()
}

// ---- The terminal ----

test "it says so if there's no terminal" {
  Terminal.attached = false
  expect main() == 1 and Log.lines.any(line => line.contains("can't use the terminal"))
}

// She sits just after her first pop. Returns the columns ahead of her that aren't the lawn's color.
fn marks_ahead(term: Str) -> List<Int> {
  (Env.arguments, Env.vars["TERM"], Stdout.out) = (["--seed", "1"], "{term}", [])
  Stdin.after(1s, "\rd")
  Stdin.after(2700ms, " ")
  Stdin.after(2900ms, "\x03")
  expect main() == 130

  // She's on row 24 of half cells, and there's only lawn on row 32.
  shown = pixels(last_frame())
  List.filled_by(18, at => 32 + at).filter(column => shown[(column, 24)] != shown[(column, 32)])
}

test "in 16 colors, the dots and a streak show where they do in 256" {
  run_as_written()
  (streak, ball, dots) = ([33, 34], [35, 36], [37, 40])
  expect marks_ahead(each("xterm-256color", "xterm", "linux", "screen")) == streak[..] + ball + dots
}

// ---- Quitting ----

test "L quits a paused game, and the terminal is put back" {
  // If the L were lost, the program would rightly keep running.
  run_as_written()
  Stdin.after(1s, "\rd")
  Stdin.after(4s, "\x1b")
  Stdin.after(5s, "l")
  expect main() == 0 and Terminal.mode is :normal
  expect Stdout.out.contains("Juggle 1")
}

test "the results outlast an Esc, and L then quits" {
  run_as_written()
  set_time_limit(120s)  // It draws every frame of a whole outing.
  start = Clock.monotonic()
  Stdin.after(1s, "\r")
  Stdin.after(77s, "\x1b")
  Stdin.after(80s, "l")
  expect main() == 0 and Terminal.mode is :normal
  expect Clock.monotonic() - start >= 80s and Stdout.out.contains("Home time")
}

test "Ctrl-C works at any time, however many Escs came first" {
  run_as_written()
  Terminal.columns = each(80, 70)
  Stdin.after(1s, each("", "\rd") + "\x1b".repeat(each(0, 1, 2, 10)))
  Stdin.after(2s, "\x03")
  expect main() == 130
}

test "the terminal is put back after SIGTERM" {
  run_as_written()  // If the signal were lost, the program would rightly keep running.
  Signals.after(1s, :term)
  _ = main()
  expect Terminal.mode is :normal and Signals.exit_signal == :term
}

// ---- Saving, as the game ends ----

type WayOut = leave | ctrl_c | sigterm | sighup

// Runs the game for a moment, ends it this way, and checks how it ends.
fn quit_by(way: WayOut, edit state: App, is_unsaved: Bool) {
  match way {
    :leave => {
      Stdin.after(100ms, "\x1b")
      Stdin.after(200ms, "l")
    }
    :ctrl_c => Stdin.after(200ms, "\x03")
    :sigterm => Signals.after(200ms, :term)
    :sighup => Signals.after(200ms, :hup)
  }

  expect run_game(edit state) == if way != :leave { 130 } else if is_unsaved { 1 } else { 0 }
  expect Signals.exit_signal == match way {
    :leave | :ctrl_c => none
    :sigterm => some(unix.SignalKind.term)
    :sighup => some(unix.SignalKind.hup)
  }

  expect Terminal.mode is :normal
  expect Log.lines.size == if is_unsaved { 1 } else { 0 }
  for line in Log.lines { expect line.contains("couldn't save the book") }
}

// What may happen to the file between two saves. Another game's book has 2 home and a juggle of 1.
type Meddling = untouched | removed | spoiled | replaced

fn meddle(how: Meddling) {
  match how {
    :untouched => {}
    :removed => io.remove_tree("/state")
    :spoiled => Fs.write_file(path, "woof")
    :replaced => Fs.write_file(path, json.encode(at_level_1(2, 1, none)))
  }
}

fn is_spoiled() -> Bool {
  Fs.files.get(path) is some(contents) and contents == "woof".bytes
}

test "however the game ends, it saves what a failed save left out or says so, and no more" {
  run_as_written()
  var state = App.new(1), best = 0, has_failed = false
  for juggle in [5, 3][..each(0..=2)] {
    meddle(each(Meddling.untouched, Meddling.spoiled, Meddling.removed))
    go_out(edit state)
    end_with(edit state, 0, juggle)
    (best, has_failed) = (max(best, juggle), is_spoiled())
  }

  // An outing that's abandoned doesn't count, however well it's going.
  if each(true, false) {
    go_out(edit state)
    skip_to(edit state, ticks_left: 999, juggle: 99)
  }

  last = each(Meddling.all)
  meddle(last)
  (before, is_unsaved) = (copy Fs.files, has_failed and is_spoiled())
  quit_by(each(WayOut.all), edit state, is_unsaved)
  if has_failed and not is_unsaved {
    expect book_file.load() == at_level_1(if last == :replaced { 2 } else { 0 }, best, none)
  } else {
    expect Fs.files == before
  }

  for line in Log.lines { expect line.contains(path) }
}

test "with no place for the book, it still says as it ends that it couldn't save" {
  run_as_written()
  Env.vars = Map()
  var state = App.new(1)
  state.proceed()
  skip_to(edit state, ticks_left: 2, juggle: 5)
  quit_by(each(WayOut.all), edit state, is_unsaved: true)
  expect Log.lines == ["room-for-two-balls: couldn't save the book"] and Fs.files.is_empty()
}
