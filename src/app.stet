// A session of outings, one after another. This module knows nothing about the screen.
import random
import ./ground { Heading }
import ./level { Level }
import ./outing { Outing, Score }

// An outing is a success if at least this many balls get home.
pub const balls_to_pass = 3

pub type Phase = briefing | playing | paused | results

pub type App {
  pub readonly phase: Phase = :briefing,
  pub readonly level: Level = 1,
  pub readonly outing: Outing,
  pub readonly best: Score = Score {},  // The two parts may come from different outings.
  rng: random.Rng,
}

pub fn App.new(seed: u64) -> App {
  var rng = random.new(seed)
  first = Outing.new(level.setup(1, edit rng))
  App { outing: first, rng }
}

pub fn App.steer(edit self, heading: Heading) { @outing.steer(heading) }

pub fn App.sit(edit self) { @outing.sit() }

pub fn App.tick(edit self) {
  if @phase != :playing { return }
  @outing.tick()
  if not @outing.is_over() { return }

  score = @outing.score()
  @phase = :results
  @best = Score {
    longest_juggle: max(@best.longest_juggle, score.longest_juggle),
    balls_home: max(@best.balls_home, score.balls_home),
  }
}

pub fn App.pause(edit self) {
  if @phase == :playing { @phase = :paused }
}

pub fn App.has_passed(self) -> Bool { @outing.score().balls_home >= balls_to_pass }

// Starts or resumes the outing, or sets up the next one if it's over.
pub fn App.proceed(edit self) {
  match @phase {
    :briefing | :playing | :paused => @phase = :playing
    :results => {
      if @has_passed() and @level < level.hardest { @level += 1 }
      @outing = Outing.new(level.setup(@level, edit @rng))
      @phase = :briefing
    }
  }
}
