// A session of outings, one after another. This module knows nothing about the screen.
import random
import ./ground { Heading }
import ./level { Draw, Level }
import ./outing { Outing, Score }

// An outing is a success if at least this many balls get home.
pub const balls_to_pass = 3

pub type Phase = briefing | playing | paused | results

pub type App {
  pub readonly phase: Phase = :briefing,
  pub readonly level: Level = 1,
  pub readonly outing: Outing,
  pub readonly best: Score = Score {},  // The two parts may come from different outings.
  draw: Draw,
  rng: random.Rng,
}
  claim @outing.collection.size >= 3
  // The results are only shown for an outing that has ended, and the best scores include it.
  claim if @phase == :results {
    @outing.is_over()
      and @best.balls_home >= @outing.score().balls_home
      and @best.longest_juggle >= @outing.score().longest_juggle
  }
  // Best scores last until the player quits.
  claim every method {
    @best.balls_home >= old @best.balls_home and @best.longest_juggle >= old @best.longest_juggle
  }
  // A best score changes only to one that an outing has just ended with.
  claim every method {
    @best.balls_home == old @best.balls_home
      or (@phase == :results and @best.balls_home == @outing.score().balls_home)
  }
  claim every method {
    @best.longest_juggle == old @best.longest_juggle
      or (@phase == :results and @best.longest_juggle == @outing.score().longest_juggle)
  }
  // Nothing but `proceed` changes the level or the park, or draws on the parks to come.
  claim every method except [proceed] {
    @level == old @level and identical(@draw, old @draw) and identical(@rng, old @rng)
  }

pub fn App.new(seed: u64) -> App {
  claim result.phase == :briefing and result.level == 1
  claim result.best == Score {} and result.outing.score() == Score {} and result.is_at_start()

  var rng = random.new(seed)
  draw = Draw.random(edit rng)
  App { outing: Outing.new(level.setup(1, draw)), draw, rng }
}

// The briefing is up, for the one outing that this level and this draw make.
spec fn App.is_at_start(self) -> Bool {
  @phase == :briefing and identical(@outing, Outing.new(level.setup(@level, @draw)))
}

// Nothing has changed but the retriever, who is still on the same spot.
spec fn App.has_only_turned_her(self, before: App) -> Bool {
  identical(self, App { ..before, outing: @outing }) and @outing.has_only_turned_her(before.outing)
}

pub fn App.steer(edit self, heading: Heading) {
  claim @has_only_turned_her(old self) and @outing.retriever.heading == heading
  claim if @outing.park.step(@outing.retriever.spot, heading) is not none {
    @outing.retriever.is_running
  }

  @outing.steer(heading)
}

pub fn App.sit(edit self) {
  claim @has_only_turned_her(old self) and not @outing.retriever.is_running

  @outing.sit()
}

pub fn App.tick(edit self) {
  // Nothing moves while a card is up, and otherwise the clock runs until the results are shown.
  claim if old @phase != :playing {
    identical(self, old self)
  } else {
    @phase == if @outing.is_over() { Phase.results } else { Phase.playing }
      and ((old @outing).is_over() or @outing.ticks_left == old @outing.ticks_left - 1)
  }

  if @phase != :playing { return }
  @outing.tick()
  if not @outing.is_over() { return }

  score = @outing.score()
  @phase = :results
  @best = Score {
    longest_juggle: max(@best.longest_juggle, score.longest_juggle),
    balls_home: max(@best.balls_home, score.balls_home),
  }
}

pub fn App.pause(edit self) {
  claim identical(self, App { ..old self, phase: @phase })
  claim @phase == if old @phase == :playing { Phase.paused } else { old @phase }

  if @phase == :playing { @phase = :paused }
}

pub fn App.has_passed(self) -> Bool {
  claim result == (@outing.home.size >= 3)

  @outing.score().balls_home >= balls_to_pass
}

// Starts or resumes the outing, or sets up the next one if it's over.
pub fn App.proceed(edit self) {
  claim if old @phase == :results {
    @is_at_start() and @outing.score() == Score {}
  } else {
    identical(self, App { ..old self, phase: :playing })
  }

  // She goes up one level for bringing three or more balls home.
  claim if old @phase == :results {
    @level == if (old @outing).home.size >= 3 { min(old @level + 1, 6) } else { old @level }
  }

  match @phase {
    :briefing | :playing | :paused => @phase = :playing
    :results => {
      if @has_passed() and @level < level.hardest { @level += 1 }
      @draw = Draw.random(edit @rng)
      @brief()
    }
  }
}

// Goes back to the briefing for the same outing, from the Paused card or the results.
pub fn App.try_again(edit self) {
  claim if old @phase is :paused | :results { @is_at_start() } else { identical(self, old self) }

  if @phase is :paused | :results { @brief() }
}

fn App.brief(edit self) {
  @outing = Outing.new(level.setup(@level, @draw))
  @phase = :briefing
}
