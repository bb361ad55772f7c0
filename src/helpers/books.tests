// Record books for tests, and files that hold them.
import system { FakeEnv }
import ../book { Book, Scores, Seconds }
import ../level { Level }

// The time is in tenths of a second.
pub fn scores(balls_home: Size, longest_juggle: Size, tenths: Size?) -> Scores {
  Scores { balls_home, longest_juggle, time: tenths.map(count => Seconds.units(count)) }
}

// A book in which the levels before this one have just been passed.
pub fn open_to(highest: Level) -> Book {
  var book = Book.empty()
  for passed in 1..highest { book = book.including(passed, scores(3, 1, none)) }
  book
}

pub fn at_level_1(balls_home: Size, juggle: Size, tenths: Size?) -> Book {
  Book.empty().including(1, scores(balls_home, juggle, tenths))
}

pub const path = "/state/room-for-two-balls/book"

// An environment that keeps the book at `path`.
pub fn environment() -> FakeEnv {
  FakeEnv { vars: Map.of_pairs([("XDG_STATE_HOME", "/state")]) }
}

// A file that has been written by hand, with these records for the six levels.
pub fn file_with(levels: [Scores]) -> Text {
  entries = levels.map(records => {
    time = if records.time is some(seconds) { `,"time":` + seconds.text() } else { "" }
    `{"balls_home":`
      + "{records.balls_home}"
      + `,"longest_juggle":`
      + "{records.longest_juggle}{time}}"
  })

  `{"levels":[` + entries.join(",") + "]}"
}

// Every other level has a juggle of 99, and nothing home.
pub fn file_with_one(at: Level, records: Scores) -> Text {
  file_with(List.filled_by(6, index => if index + 1 == at { records } else { scores(0, 99, none) }))
}

pub fn impossible_files() -> List<Text> {
  [
    file_with_one(1, scores(4, 99, none)),
    file_with_one(1, scores(7, 99, none)),
    file_with_one(6, scores(9, 99, none)),
    file_with_one(1, scores(2, 99, 161)),
    file_with_one(1, scores(3, 99, 751)),
  ]
}
