// A session of outings, one after another. This module knows nothing about the screen.
import random
import ./ground { Heading }
import ./level { Level }
import ./outing { Outing, Score }

// An outing is a success if at least this many balls get home.
pub const balls_to_pass = 3

pub type Phase = briefing | playing | paused | results

pub type App {
  pub readonly phase: Phase = :briefing,
  pub readonly level: Level = 1,
  pub readonly outing: Outing,
  pub readonly best: Score = Score {},  // The two parts may come from different outings.
  rng: random.Rng,
}
  claim @outing.collection.size >= 3
  // The results are only shown for an outing that has ended, and the best scores include it.
  claim if @phase == :results {
    @outing.is_over()
      and @best.balls_home >= @outing.score().balls_home
      and @best.longest_juggle >= @outing.score().longest_juggle
  }
  // Best scores last until the player quits.
  claim every method {
    @best.balls_home >= old @best.balls_home and @best.longest_juggle >= old @best.longest_juggle
  }
  // She goes up one level for bringing three or more balls home, and the level never changes
  // otherwise.
  claim every method {
    @level
      == if old @phase == :results and @phase != :results and (old @outing).home.size >= 3 {
        min(old @level + 1, 6)
      } else {
        old @level
      }
  }

pub fn App.new(seed: u64) -> App {
  var rng = random.new(seed)
  first = Outing.new(level.setup(1, edit rng))
  App { outing: first, rng }
}

pub fn App.steer(edit self, heading: Heading) { @outing.steer(heading) }

pub fn App.sit(edit self) { @outing.sit() }

pub fn App.tick(edit self) {
  // Nothing moves while a card is up, and otherwise the clock runs until the results are shown.
  claim if old @phase != :playing {
    identical(self, old self)
  } else {
    @phase == if @outing.is_over() { Phase.results } else { Phase.playing }
      and ((old @outing).is_over() or @outing.ticks_left == old @outing.ticks_left - 1)
  }

  // A best score changes only to one that an outing has just ended with.
  claim @best.balls_home == old @best.balls_home
    or (@phase == :results and @best.balls_home == @outing.score().balls_home)
  claim @best.longest_juggle == old @best.longest_juggle
    or (@phase == :results and @best.longest_juggle == @outing.score().longest_juggle)

  if @phase != :playing { return }
  @outing.tick()
  if not @outing.is_over() { return }

  score = @outing.score()
  @phase = :results
  @best = Score {
    longest_juggle: max(@best.longest_juggle, score.longest_juggle),
    balls_home: max(@best.balls_home, score.balls_home),
  }
}

pub fn App.pause(edit self) {
  if @phase == :playing { @phase = :paused }
}

pub fn App.has_passed(self) -> Bool {
  claim result == (@outing.home.size >= 3)

  @outing.score().balls_home >= balls_to_pass
}

// Starts or resumes the outing, or sets up the next one if it's over.
pub fn App.proceed(edit self) {
  claim if old @phase == :results {
    @phase == :briefing and @outing.score() == Score {}
  } else {
    @phase == :playing and identical(@outing, old @outing)
  }

  match @phase {
    :briefing | :playing | :paused => @phase = :playing
    :results => {
      if @has_passed() and @level < level.hardest { @level += 1 }
      @outing = Outing.new(level.setup(@level, edit @rng))
      @phase = :briefing
    }
  }
}
