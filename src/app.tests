import system { FakeDisk, FakeLog }
import ./cards
import ./ground { Spot }
import ./helpers/apps { end_with, go_out, let_terrier_steal, sit_out }
import ./helpers/books { environment, open_to, scores }
import ./helpers/outings { lying, staged }
import ./helpers/player

with Env = environment(), Log = FakeLog.new(), Fs, Disk, FileInfo, FileControl = FakeDisk.new()

// For helpers/, which can't set an App's fields. The outing has to suit the level.
pub fn replace_outing(edit app: App, take outing: Outing) {
  expect outing.collection.size == level.ball_count(app.level)
  expect outing.ticks_left <= level.ticks(app.level)
  app.outing = outing
}

fn App.play_well(edit self) {
  @proceed()
  player.play(edit @outing)
  @tick()
}

test "three balls home opens the next level, and fewer repeats it in a new park" {
  var app = App.new(1)
  app.play_well()
  record = app.scored()
  expect app.phase == :results and record.balls_home == 3
  app.proceed()
  expect app.phase == :briefing and app.level == 2 and app.outing.tally() == Tally {}

  failed_in = copy app.outing.park.obstacles
  app.proceed()
  sit_out(edit app)
  app.proceed()
  expect app.level == 2 and app.outing.park.obstacles != failed_in
  expect app.book == Book.empty().including(1, record)
}

test "the hardest level repeats" {
  var app = App.new(1, open_to(6))
  app.play_well()
  expect app.has_passed()
  app.proceed()
  expect app.level == 6
}

test "it takes three balls home to pass, however many are left behind" {
  (balls_home, next_level) = each((0, 3), (1, 3), (2, 3), (3, 4), (4, 4), (5, 4))
  var app = App.new(1, open_to(3))
  app.proceed()
  end_with(edit app, balls_home)
  expect app.book.records(3).balls_home == balls_home and app.has_passed() == (next_level == 4)
  expect cards.verdict(app).starts_with("She needs 3") == (next_level == 3)
  app.proceed()
  expect app.level == next_level and app.outing.collection.size == next_level + 2
}

test "a level's records may come from different outings" {
  var app = App.new(1, Book.empty().including(1, scores(1, 9, none)))
  app.proceed()
  end_with(edit app, 2)
  expect app.book.records(1) == scores(2, 9, none)
}

test "a seed gives the same second park, whether or not she passes the first level" {
  var passed = App.new(7), failed = App.new(7)
  passed.proceed()
  end_with(edit passed, 3)
  failed.proceed()
  end_with(edit failed, 0)
  passed.proceed()
  failed.proceed()
  expect passed.level == 2 and failed.level == 1
  expect passed.outing.park.obstacles == failed.outing.park.obstacles
}

test "a seed gives the same parks in the same order, however the outings go" (
  seed: u64,
  outcomes: [(Bool, Bool); 7],
) {
  var one = App.new(seed), other = App.new(seed)
  for (one_passes, other_passes) in outcomes {
    one.proceed()
    end_with(edit one, if one_passes { 3 } else { 0 })
    other.proceed()
    end_with(edit other, if other_passes { 3 } else { 0 })
    one.proceed()
    other.proceed()
    expect one.outing.park.obstacles == other.outing.park.obstacles
  }
}

// Steers her every fifth tick, and returns where the balls and the rivals were each time.
fn App.wander(edit self, ticks: Int) -> List<Spot> {
  var rng = random.new(3), seen = List<Spot>()
  @proceed()
  for tick in 0..ticks {
    if tick % 5 == 0 {
      @steer(if rng.below(2) == 0 { :east } else { Heading.all[rng.below(8)] })
      seen += @outing.balls_out().map(((_, spot)) => spot) + @outing.rivals.map(rival => rival.spot)
    }

    @tick()
  }

  seen
}

test "on another try, the same keys at the same ticks give the same result" {
  var app = App.new(each(1, 2, 3))
  first = app.wander(3000)
  score = app.outing.tally()
  expect app.phase == :results
  app.try_again()
  _ = app.wander(900)
  app.pause()
  app.try_again()
  expect app.wander(3000) == first and app.outing.tally() == score
}

test "trying again after a pass keeps the level, and uses up no park" {
  var retried = App.new(7), straight = App.new(7)
  retried.proceed()
  end_with(edit retried, 3)
  retried.try_again()
  expect retried.level == 1 and retried.outing.park.obstacles == straight.outing.park.obstacles

  retried.proceed()
  end_with(edit retried, 3)
  straight.proceed()
  end_with(edit straight, 3)
  retried.proceed()
  straight.proceed()
  expect retried.outing.park.obstacles == straight.outing.park.obstacles
}

test "spare barks aren't carried over, and an outing with barks counts toward the records" {
  var app = App.new(1)
  app.proceed()
  let_terrier_steal(edit app)
  app.bark()
  expect app.outing.barks_left == 2
  app.play_well()
  expect app.book.records(1) == app.scored() and app.has_passed() and book_file.load() == app.book
  if each(true, false) { app.proceed() } else { app.try_again() }
  expect app.outing.barks_left == 3
}

test "a level's records build up, as far as every ball home on the very last tick" {
  var app = App.new(1, Book.empty().including(1, scores(3, 17, 161)))
  expect app.level == 2 and app.outing.collection.size == 4
  app.proceed()
  end_with(edit app, 2, juggle: 6)
  expect app.book.records(2) == scores(2, 6, none) and not app.book.is_open(3)

  app.proceed()
  app.proceed()
  end_with(edit app, 3, juggle: 5)
  expect app.book.records(2) == scores(3, 6, none) and app.book.is_open(3)

  app.try_again()
  app.proceed()

  // Two balls get home, and she reaches the blanket with the other two on the very last tick.
  balls = [
    lying(:tennis, 175, 18),
    lying(:sponge, 178, 18),
    lying(:football, 195, 18),
    lying(:tennis, 195, 18),
  ]
  replace_outing(edit app, staged(Spot { x: 170, y: 18 }, balls, ticks: 40, juggle: 6))
  app.steer(:east)
  sit_out(edit app)
  expect app.outing.ticks_left == 0 and app.book.records(2) == scores(4, 6, 900)
  expect app.book.records(1) == scores(3, 17, 161)
}

type Balls = Size where it <= 8
type Juggle = Size where it <= 3
type Ticks = Size where 1 <= it <= 12
type Step = enter | pause | again | open_book | up | down | finish(Balls, Juggle, Ticks) | restart
type Steps = List<Step> where it.size <= 30

// Every outing that has ended, with the tenths that it took if every ball got home.
data Ended { level: Level, balls_home: Size, juggle: Size, tenths: Size? }

fn plain_records(history: [Ended], at: Level) -> Scores {
  here = history.filter(ended => ended.level == at)
  scores(
    here.map(ended => ended.balls_home).max() else 0,
    here.map(ended => ended.juggle).max() else 0,
    here.filter_map(ended => ended.tenths).min(),
  )
}

test "the book and the file agree with a plain list of outings" (steps: Steps) {
  var app = App.new(1), history = List<Ended>()
  for step in steps {
    match step {
      :enter => app.proceed()
      :pause => app.pause()
      :again => app.try_again()
      :open_book => app.open_book()
      :up => app.move_mark(:north)
      :down => app.move_mark(:south)
      :restart => app = App.new(1, book_file.load())
      :finish(balls, juggle, ticks) => {
        go_out(edit app)
        is_clean = balls >= app.level + 2
        balls_home = if is_clean { app.level + 2 } else { balls }
        end_with(edit app, balls_home, juggle, if is_clean { some(Size(ticks)) } else { none })
        tenths = if is_clean { some(Size((ticks + 3) / 4)) } else { none }
        history.push(Ended { level: app.level, balls_home, juggle, tenths })
      }
    }

    for at in 1..=6 { expect app.book.records(at) == plain_records(history, at) }
    expect book_file.load() == app.book
    expect app.level == 1 or plain_records(history, app.level - 1).balls_home >= 3
  }
}
