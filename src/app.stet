// A session of outings, one after another. This module knows nothing about the screen.
import random
import ./book { Beaten, Book, Scores }
import ./book_file
import ./ground { Heading }
import ./level { Draw, Level, balls_to_pass }
import ./outing { Outing, Tally }

pub type Phase = briefing | picking | playing | paused | results

pub type App {
  pub readonly phase: Phase = :briefing,
  pub readonly level: Level,
  pub readonly outing: Outing,
  pub readonly book: Book,
  pub readonly mark: Level = 1,             // The level that's marked in the book.
  pub readonly beaten: Beaten = Beaten {},  // By the last outing to end.
  pub readonly is_saved: Bool = true,       // False if the latest save failed.
  draw: Draw,
  rng: random.Rng,
}
  claim @outing.collection.size == level.ball_count(@level) and @outing.collection.size >= 3
  // A locked level can't be played.
  claim @book.is_open(@level) and @book.is_open(@mark)
  claim @outing.ticks_left <= level.ticks(@level)
  // The results are only shown for an outing that has ended, and its level's records include it.
  claim if @phase == :results {
    @outing.is_over() and @book.records(@level).is_no_worse_than(@scored())
  }
  // No record ever gets worse.
  claim every method {
    every at: Level { @book.records(at).is_no_worse_than((old @book).records(at)) }
  }
  // The book changes only as an outing ends, so an abandoned one doesn't count.
  claim every method {
    @book == old @book or (old @phase == :playing and @phase == :results)
  }
  // Only a save changes whether the book counts as saved.
  claim every pub method except [tick, retry_save] { @is_saved == old @is_saved }
  // She gets more barks only with a fresh outing.
  claim every pub method {
    @outing.barks_left <= (old @outing).barks_left or @is_at_start()
  }
  // Nothing but `proceed` changes the level or the park, or draws on the parks to come.
  claim every pub method except [proceed] {
    @level == old @level and identical(@draw, old @draw) and identical(@rng, old @rng)
  }

pub fn App.new(seed: u64, book: Book = Book.empty()) -> App {
  claim result.phase == :briefing and result.level == book.highest_open() and result.is_saved
  claim result.book == book and result.outing.tally() == Tally {} and result.is_at_start()

  var rng = random.new(seed)
  draw = Draw.random(edit rng)
  first = book.highest_open()
  App { level: first, outing: Outing.new(level.setup(first, draw)), book, draw, rng }
}

// The briefing is up, for the one outing that this level and this draw make.
spec fn App.is_at_start(self) -> Bool {
  @phase == :briefing and identical(@outing, Outing.new(level.setup(@level, @draw)))
}

// Nothing has changed but the retriever, who is still on the same spot.
spec fn App.has_only_turned_her(self, before: App) -> Bool {
  identical(self, App { ..before, outing: @outing }) and @outing.has_only_turned_her(before.outing)
}

pub fn App.steer(edit self, heading: Heading) {
  claim @has_only_turned_her(old self) and @outing.retriever.heading == heading
  claim if @outing.park.step(@outing.retriever.spot, heading) is not none {
    @outing.retriever.is_running
  }

  @outing.steer(heading)
}

pub fn App.sit(edit self) {
  claim @has_only_turned_her(old self) and not @outing.retriever.is_running

  @outing.sit()
}

pub fn App.bark(edit self) {
  claim identical(self, App { ..old self, outing: @outing })
  claim if @phase == :playing {
    @outing.has_tried_to_bark(old @outing)
  } else {
    identical(@outing, old @outing)
  }

  if @phase == :playing { @outing.bark() }
}

pub fn App.tick(edit self) {
  // Nothing moves while a card is up, and otherwise the clock runs until the results are shown.
  claim if old @phase != :playing {
    identical(self, old self)
  } else {
    @phase == if @outing.is_over() { Phase.results } else { Phase.playing }
      and ((old @outing).is_over() or @outing.ticks_left == old @outing.ticks_left - 1)
  }

  // An outing is saved as it ends, before its results are shown. The book then has the best of what
  // it had, what the file had and what the outing scored, and only that last can be a new record.
  claim if old @phase == :playing and @phase == :results {
    any book_file.save(ours) returned save {
      ours == (old @book).including(@level, @scored())
        and @book == (old @book).merged(save.found).including(@level, @scored())
        and @beaten == @scored().beats((old @book).merged(save.found).records(@level))
        and @is_saved == save.has_succeeded
    }
  }

  // No other tick saves anything, or forgets that a save has failed.
  claim if old @phase != :playing or @phase != :results { @is_saved == old @is_saved }
  claim book_file.save.calls.size
    == if old @phase == :playing and @phase == :results { 1 } else { 0 }

  if @phase != :playing { return }
  @outing.tick()
  if @outing.is_over() { @record_outing() }
}

// Saves what the outing scored, takes in the file's records, and puts up the results.
fn App.record_outing(edit self) {
  proved require @phase == :playing and @outing.is_over()

  scored = @scored()
  save = book_file.save(@book.including(@level, scored))
  known = @book.merged(save.found)
  @beaten = scored.beats(known.records(@level))
  @book = known.including(@level, scored)
  @is_saved = save.has_succeeded
  @phase = :results
}

// Tries once more if the latest save failed. It's for the end of the game, so it doesn't take in
// the file's records.
pub fn App.retry_save(edit self) {
  claim identical(self, App { ..old self, is_saved: @is_saved })
  claim book_file.save.calls.size == if old @is_saved { 0 } else { 1 }
  claim if old @is_saved {
    @is_saved
  } else {
    any book_file.save(ours) returned save { ours == @book and @is_saved == save.has_succeeded }
  }

  if not @is_saved { @is_saved = book_file.save(@book).has_succeeded }
}

// What the outing has scored. Its time goes by its own clock, which stops in a pause.
pub fn App.scored(self) -> Scores {
  claim result.is_possible_at(@level)
  claim result.balls_home == @outing.brought_home.size
  claim result.longest_juggle == @outing.tally().longest_juggle
  claim result.time
    == if @outing.brought_home.size == @outing.collection.size {
      some(book.time_of(level.ticks(@level) - @outing.ticks_left))
    } else {
      none
    }

  tally = @outing.tally()
  time = book.time_of(level.ticks(@level) - @outing.ticks_left)
  Scores {
    balls_home: tally.balls_home,
    longest_juggle: tally.longest_juggle,
    time: if @outing.is_every_ball_home() { time } else { none },
  }
}

pub fn App.pause(edit self) {
  claim identical(self, App { ..old self, phase: @phase })
  claim @phase == if old @phase == :playing { Phase.paused } else { old @phase }

  if @phase == :playing { @phase = :paused }
}

pub fn App.has_passed(self) -> Bool {
  claim result == (@outing.brought_home.size >= 3)

  @outing.tally().balls_home >= balls_to_pass
}

// Starts or resumes the outing, or sets up the one that was picked, or the next if it's over.
pub fn App.proceed(edit self) {
  claim if old @phase is :picking | :results {
    @is_at_start() and @outing.tally() == Tally {}
  } else {
    identical(self, App { ..old self, phase: :playing })
  }

  // Picking a level keeps the park on show, and those to come.
  claim if old @phase == :picking {
    @level == old @mark and identical(@draw, old @draw) and identical(@rng, old @rng)
  }

  // She goes up one level for bringing three or more balls home.
  claim if old @phase == :results {
    @level == if (old @outing).brought_home.size >= 3 { min(old @level + 1, 6) } else { old @level }
  }

  match @phase {
    :briefing | :playing | :paused => @phase = :playing
    :picking => @brief(@mark)
    :results => {
      @draw = Draw.random(edit @rng)
      @brief(if @has_passed() and @level < level.hardest { @level + 1 } else { @level })
    }
  }
}

// Goes back to the briefing for the same outing, from the Paused card or the results.
pub fn App.try_again(edit self) {
  claim if old @phase is :paused | :results { @is_at_start() } else { identical(self, old self) }

  if @phase is :paused | :results { @brief(@level) }
}

// Opens the book from a briefing.
pub fn App.open_book(edit self) {
  claim identical(
    self,
    if old @phase == :briefing {
      App { ..old self, phase: :picking, mark: @level }
    } else {
      old self
    },
  )

  if @phase == :briefing { (@phase, @mark) = (:picking, @level) }
}

// The book lists level 1 at the top.
pub fn App.move_mark(edit self, heading: Heading) {
  claim identical(self, App { ..old self, mark: @mark })

  if heading == :north { @mark = @book.open_before(@mark) }
  if heading == :south { @mark = @book.open_after(@mark) }
}

fn App.brief(edit self, at: Level) {
  proved require @book.is_open(at)

  @level = at
  @outing = Outing.new(level.setup(at, @draw))
  @phase = :briefing
}
