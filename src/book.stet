// The record book: the best that has been done at each level.
import json { Json }
import ./level { Level, balls_to_pass }
import ./pace { ticks_per_second }

pub type Seconds = Decimal(1) where it >= 0

// An outing's time, which is rounded up to tenths of a second.
pub fn time_of(ticks: Size) -> Seconds {
  // A tenth is four ticks.
  claim 4 * (result.units - 1) < ticks <= 4 * result.units

  Seconds.units(ticks.ceil_div(ticks_per_second / 10))
}

// What one outing scored, or a level's three records, which may come from different outings.
// There's a time only for getting every ball home.
pub data Scores { balls_home: Size, longest_juggle: Size, time: Seconds? }

pub const unplayed = Scores { balls_home: 0, longest_juggle: 0, time: none }

// Which of a level's records an outing beat.
pub data Beaten { balls_home: Bool = false, longest_juggle: Bool = false, time: Bool = false }

pub spec fn Scores.is_no_worse_than(self, other: Scores) -> Bool {
  @balls_home >= other.balls_home
    and @longest_juggle >= other.longest_juggle
    and if other.time is some(theirs) { @time is some(ours) and ours <= theirs } else { true }
}

// Each of the three comes from one of these, and is no worse than the other's.
pub spec fn Scores.is_best_of(self, one: Scores, other: Scores) -> Bool {
  @is_no_worse_than(one)
    and @is_no_worse_than(other)
    and (@balls_home == one.balls_home or @balls_home == other.balls_home)
    and (@longest_juggle == one.longest_juggle or @longest_juggle == other.longest_juggle)
    and (@time == one.time or @time == other.time)
}

fn best_of(one: Scores, other: Scores) -> Scores {
  claim result.is_best_of(one, other)

  Scores {
    balls_home: max(one.balls_home, other.balls_home),
    longest_juggle: max(one.longest_juggle, other.longest_juggle),
    time: if is_quicker(other.time, one.time) { other.time } else { one.time },
  }
}

fn is_quicker(time: Seconds?, record: Seconds?) -> Bool {
  ours = time else return false
  ours < (record else return true)
}

pub fn Scores.beats(self, records: Scores) -> Beaten {
  // A record is new just when it changes, so a tie isn't.
  claim every best: Scores {
    if best.is_best_of(self, records) {
      result.balls_home == (best.balls_home != records.balls_home)
        and result.longest_juggle == (best.longest_juggle != records.longest_juggle)
        and result.time == (best.time != records.time)
    }
  }

  Beaten {
    balls_home: @balls_home > records.balls_home,
    longest_juggle: @longest_juggle > records.longest_juggle,
    time: is_quicker(@time, records.time),
  }
}

// No more balls are home than the level has, and a time is for all of them, by the last whistle.
pub fn Scores.is_possible_at(self, at: Level) -> Bool {
  time = @time else return @balls_home <= level.ball_count(at)
  @balls_home == level.ball_count(at) and time <= time_of(level.ticks(at))
}

pub type Book { levels: [Scores; level.hardest] }
  // A file that breaks this isn't read as a book, and the game can't make one that does.
  claim every index, records in @levels { records.is_possible_at(index + 1) }

pub Book is Json { is_saved = true }

pub fn Book.empty() -> Book {
  claim every at: Level {
    result.records(at) == Scores { balls_home: 0, longest_juggle: 0, time: none }
  }

  Book { levels: [unplayed; level.hardest] }
}

pub fn Book.records(self, at: Level) -> Scores { @levels[at - 1] }

pub fn Book.is_open(self, at: Level) -> Bool {
  claim result == (at == 1 or @records(at - 1).balls_home >= 3)

  at == 1 or @records(at - 1).balls_home >= balls_to_pass
}

pub fn Book.highest_open(self) -> Level {
  claim @is_open(result)
  claim every at: Level {
    if @is_open(at) { at <= result }
  }

  for at in reverse 2..=level.hardest {
    if @is_open(at) { return at }
  }

  1
}

// Returns the nearest open level before this one, or this one if there's none.
pub fn Book.open_before(self, from: Level) -> Level {
  claim if from == 1 { result == 1 } else { result < from and @is_open(result) }
  claim every at: Level {
    if result < at < from { not @is_open(at) }
  }

  for at in reverse 2..from {
    if @is_open(at) { return at }
  }

  1
}

// Returns the nearest open level after this one, or this one if there's none.
pub fn Book.open_after(self, from: Level) -> Level {
  claim result == from or (result > from and @is_open(result))
  claim every at: Level {
    if at > from and @is_open(at) { from < result <= at }
  }

  for at in from + 1..=level.hardest {
    if @is_open(at) { return at }
  }

  from
}

// Returns the book after an outing at this level.
pub fn Book.including(self, played: Level, scored: Scores) -> Book {
  proved require scored.is_possible_at(played)
  claim result.records(played).is_best_of(@records(played), scored)
  claim every other: Level {
    if other != played { result.records(other) == @records(other) }
  }

  var book = self
  book.levels[played - 1] = best_of(@records(played), scored)
  book
}

// Returns the better of each record in the two books.
pub fn Book.merged(self, other: Book) -> Book {
  claim every at: Level {
    result.records(at).is_best_of(@records(at), other.records(at))
  }

  var book = self
  for at in 0..level.hardest { book.levels[at] = best_of(@levels[at], other.levels[at]) }
  book
}
