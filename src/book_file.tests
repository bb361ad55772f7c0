import file_details
import sim
import system { FakeDisk, FakeLog }
import tasks
import ./book { Scores, time_of }
import ./helpers/books { at_level_1, environment, file_with_one, open_to, path, scores }
import ./level { Level }

with Env = environment(), Log = FakeLog.new(), Fs, Disk, FileInfo, FileControl = FakeDisk.new()

test "no file is an empty book, and looking makes nothing" {
  expect load() == Book.empty() and Fs.files.is_empty() and not Fs.is_folder("/state")
}

// A generated Book would seldom have any records, since few random ones are possible.
test "any book reads back as it was saved" (outings: [(u8, Size, u16); 6]) {
  var book = Book.empty()
  for index, (left_out, juggle, ticks) in outings {
    at: Level = index + 1
    (count, limit) = (level.ball_count(at), level.ticks(at))
    balls_home = count - Int(left_out) % (count + 1)
    time = if balls_home == count { some(time_of(min(Int(ticks), limit))) } else { none }
    book = book.including(at, Scores { balls_home, longest_juggle: juggle, time })
  }

  expect save(book) == Save { found: Book.empty(), has_succeeded: true }
  expect load() == book
}

test "a file that the first release with a book wrote still opens" {
  unplayed = `,{"balls_home":0,"longest_juggle":0}`.repeat(5)
  Fs.write_file(
    path,
    `{"levels":[{"balls_home":3,"longest_juggle":17,"time":16.1}` + unplayed + "]}",
  )
  expect load() == at_level_1(3, 17, 161)
}

test "the book is under XDG_STATE_HOME, or else under HOME" {
  (state, expected) = each(
    (some("/state"), path),
    (some(""), "/rex/.local/state/room-for-two-balls/book"),
    (none, "/rex/.local/state/room-for-two-balls/book"),
  )
  Env.vars = Map.of_pairs([("HOME", "/rex")])
  if state is some(value) { Env.vars["XDG_STATE_HOME"] = value }
  expect save(open_to(3)).has_succeeded and Fs.files.keys() == [expected] and load() == open_to(3)
}

test "with nowhere to keep it, the book starts empty and can't be saved" {
  if each(true, false) {
    Env.vars = Map()
  } else {
    Fs.write_file(each("/state", "/state/room-for-two-balls"), "not a folder")
  }

  before = copy Fs.files
  expect load() == Book.empty() and not save(open_to(3)).has_succeeded and Fs.files == before
}

fn expect_refused(contents: [u8]) {
  Fs.write_file(path, contents)
  problem = {
    _ = load()
    ""
  } catch e {
    "{e}"
  }

  expect problem.contains(path)
  expect save(open_to(2)) == Save { found: Book.empty(), has_succeeded: false }
  expect Fs.files[path] == contents
}

test "a book that's cut short anywhere is refused, and never overwritten" {
  whole = json.encode(at_level_1(3, 17, 161))
  for size in 0..whole.size { expect_refused(whole.bytes[..size]) }
}

test "a file that isn't a book is refused, and never overwritten" {
  whole = json.encode(at_level_1(3, 17, 161))
  for contents in ["woof", "\{}", `{"levels":[]}`, "null", whole + "woof", "woof".repeat(20_000)] {
    expect_refused(contents)
  }

  for (part, damage) in [(":17", ":-17"), ("16.1", "-16.1"), ("16.1", "16.15"), ("time", "tail")] {
    expect_refused(whole.replace(part, damage))
  }
}

test "a file that can't be read is refused, and never overwritten" {
  Fs.denied = [path]
  expect_refused(json.encode(open_to(3)))
}

test "a named pipe or a folder in the book's place is refused, without waiting" {
  io.make_folders("/state/room-for-two-balls")
  if each(true, false) { file_details.make_pipe(path, 0o600) } else { io.make_folders(path) }
  expect load() fails NotABook { path }
  expect not save(open_to(2)).has_succeeded
}

test "a game that has just been told to stop still saves" {
  expect tasks.limit_waits(0s, () => save(open_to(2))).has_succeeded and load() == open_to(2)
}

test "a save keeps the better of each record, and says what it found" {
  expect save(at_level_1(3, 25, 200)).has_succeeded
  expect save(at_level_1(3, 20, 150)) == Save { found: at_level_1(3, 25, 200), has_succeeded: true }
  expect load() == at_level_1(3, 25, 150)
}

test "a save that fails at any step still says what the file held before it" {
  (before, after) = (at_level_1(3, 25, 200), at_level_1(3, 25, 150))
  expect save(before).has_succeeded
  Fs.failing_changes = [each(0..12)]
  attempt = save(at_level_1(3, 20, 150))
  expect attempt.found == before
  expect load() == after or (load() == before and not attempt.has_succeeded)
}

test "a power cut at any step of a save leaves the old book or the new" {
  (before, after) = (at_level_1(3, 25, 200), at_level_1(3, 25, 150))
  expect save(before).has_succeeded
  Disk.power_loss_after = each(0..12)
  attempt = save(at_level_1(3, 20, 150))
  Disk.restart(each(0..10))
  expect load() == after or (load() == before and not attempt.has_succeeded)
}

test "when three games save at once, every record is kept" {
  books = [at_level_1(3, 25, 200), at_level_1(2, 30, none), at_level_1(3, 20, 150)]
  saves = simulate(only: [], () => tasks.map_index(3, at => save(books[at])))
  expect saves.all(attempt => attempt.has_succeeded) and load() == at_level_1(3, 30, 150)
}

test "whatever fails while two games save, no saved record gets worse" {
  before = at_level_1(3, 17, 161).including(2, scores(2, 6, none))
  expect save(before).has_succeeded
  saves = simulate(() => tasks.map_index(2, at => {
    save(if at == 0 { at_level_1(3, 25, 200) } else { at_level_1(3, 9, 150) })
  }))

  Disk.restart(Sim.below(9))
  after = load()
  expect after.records(2) == before.records(2) and after.records(1).balls_home == 3
  expect after.records(1).longest_juggle == 25
    or (after.records(1).longest_juggle == 17 and not saves[0].has_succeeded)
  expect after.records(1).time == time_of(600)
    or (after.records(1).time == time_of(641) and not saves[1].has_succeeded)
}

test "a game that's killed while saving leaves the old book or the new, and the next can save" {
  (before, after) = (at_level_1(3, 25, 200), at_level_1(3, 25, 150))
  expect save(before).has_succeeded
  simulate(() => sim.with_crashes(() => { _ = save(at_level_1(3, 20, 150)) }))
  expect load() == before or load() == after
  expect save(at_level_1(3, 20, 150)).has_succeeded and load() == after
}

test "a file opens just if outings could have scored its balls and its time, at every level" {
  (at, balls, seconds) =
    each((1, 3, 75), (2, 4, 90), (3, 5, 105), (4, 6, 120), (5, 7, 135), (6, 8, 150))
  limit = Size(10 * seconds)
  records =
    scores(each(0..=10), each(0, 1_000_000), each(none, some(0), some(limit), some(limit + 1)))
  contents = file_with_one(at, records)
  is_possible = match records.time {
    none => records.balls_home <= balls
    some(time) => records.balls_home == balls and time.units <= limit
  }

  if not is_possible { return expect_refused(contents) }
  Fs.write_file(path, contents)
  expect load().records(at) == records
}
