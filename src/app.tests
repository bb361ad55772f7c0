import system { FakeDisk, FakeLog }
import ./ball { Ball }
import ./cards
import ./ground { Spot }
import ./helpers/books { environment, open_to, scores }
import ./outing { Setup }
import ./park { Park, home }
import ./player

with Env = environment(), Log = FakeLog.new(), Fs, Disk, FileInfo, FileControl = FakeDisk.new()

fn App.play_well(edit self) {
  @proceed()
  player.play(edit @outing)
  @tick()
}

fn App.sit_it_out(edit self) {
  @proceed()
  while @phase == :playing { @tick() }
}

test "three balls home opens the next level, and fewer repeats it in a new park" {
  var app = App.new(1)
  app.play_well()
  record = app.scored()
  expect app.phase == :results and record.balls_home == 3
  app.proceed()
  expect app.phase == :briefing and app.level == 2 and app.outing.score() == Score {}

  failed_in = copy app.outing.park.obstacles
  app.sit_it_out()
  app.proceed()
  expect app.level == 2 and app.outing.park.obstacles != failed_in
  expect app.book == Book.empty().including(1, record)
}

test "the hardest level repeats" {
  var app = App.new(1, open_to(6))
  app.play_well()
  expect app.has_passed()
  app.proceed()
  expect app.level == 6
}

// Plays an outing of one tick with five balls, of which this many start on the blanket.
fn App.bring_home(edit self, count: Size) {
  far = Spot { x: 50, y: 5 }
  balls = List.filled_by(5, index => (Ball.tennis, if index < count { home } else { far }))
  @outing = Outing.new(Setup { park: Park.new([]), start: home, balls, ticks: 1 })
  @sit_it_out()
}

test "it takes three balls home to pass, however many are left behind" {
  (balls_home, next_level) = each((0, 3), (1, 3), (2, 3), (3, 4), (4, 4), (5, 4))
  var app = App.new(1, open_to(3))
  app.bring_home(balls_home)
  expect app.book.records(3).balls_home == balls_home and app.has_passed() == (next_level == 4)
  expect cards.verdict(app).starts_with("She needs 3") == (next_level == 3)
  app.proceed()
  expect app.level == next_level and app.outing.collection.size == next_level + 2
}

test "a level's records may come from different outings" {
  var app = App.new(1, Book.empty().including(1, scores(1, 9, none)))
  app.bring_home(4)
  expect app.book.records(1) == scores(4, 9, none)
}

test "a seed gives the same second park, whether or not she passes the first level" {
  var passed = App.new(7), failed = App.new(7)
  passed.bring_home(3)
  failed.bring_home(0)
  passed.proceed()
  failed.proceed()
  expect passed.level == 2 and failed.level == 1
  expect passed.outing.park.obstacles == failed.outing.park.obstacles
}

test "a seed gives the same parks in the same order, however the outings go" (
  seed: u64,
  outcomes: [(Bool, Bool); 7],
) {
  var one = App.new(seed), other = App.new(seed)
  for (one_passes, other_passes) in outcomes {
    one.bring_home(if one_passes { 3 } else { 0 })
    other.bring_home(if other_passes { 3 } else { 0 })
    one.proceed()
    other.proceed()
    expect one.outing.park.obstacles == other.outing.park.obstacles
  }
}

// Steers her every fifth tick, and returns where the balls and the rivals were each time.
fn App.wander(edit self, ticks: Int) -> List<Spot> {
  var rng = random.new(3), seen = List<Spot>()
  @proceed()
  for tick in 0..ticks {
    if tick % 5 == 0 {
      @steer(if rng.below(2) == 0 { :east } else { Heading.all[rng.below(8)] })
      seen += @outing.balls_out().map(((_, spot)) => spot) + @outing.rivals.map(rival => rival.spot)
    }

    @tick()
  }

  seen
}

test "on another try, the same keys at the same ticks give the same result" {
  var app = App.new(each(1, 2, 3))
  first = app.wander(3000)
  score = app.outing.score()
  expect app.phase == :results
  app.try_again()
  _ = app.wander(900)
  app.pause()
  app.try_again()
  expect app.wander(3000) == first and app.outing.score() == score
}

test "trying again after a pass keeps the level, and uses up no park" {
  var retried = App.new(7), straight = App.new(7)
  retried.bring_home(3)
  retried.try_again()
  expect retried.level == 1 and retried.outing.park.obstacles == straight.outing.park.obstacles

  retried.bring_home(3)
  straight.bring_home(3)
  retried.proceed()
  straight.proceed()
  expect retried.outing.park.obstacles == straight.outing.park.obstacles
}

// Ends the outing that's being played, with this score, once this many ticks have gone by.
pub fn end_with(edit app: App, balls_home: Size, juggle: Size, ticks: Size) {
  (count, ticks_left) = (level.ball_count(app.level), level.ticks(app.level) - ticks + 1)
  app.outing = outing.about_to_score(balls_home, count, juggle, ticks_left)
  app.tick()
  expect app.phase == :results
}

// Starts an outing that has this juggle so far, and this many ticks to go.
pub fn start_with(edit app: App, juggle: Size, ticks_left: Size) {
  while app.phase != :playing { app.proceed() }
  app.outing = outing.about_to_score(0, level.ball_count(app.level), juggle, ticks_left)
}

pub fn meet_thief(edit app: App) { outing.add_thief(edit app.outing) }

test "spare barks aren't carried over, and an outing with barks counts toward the records" {
  var app = App.new(1)
  app.proceed()
  outing.let_terrier_steal(edit app.outing)
  app.bark()
  expect app.outing.barks_left == 2
  app.play_well()
  expect app.book.records(1) == app.scored() and app.has_passed() and book_file.load() == app.book
  if each(true, false) { app.proceed() } else { app.try_again() }
  expect app.outing.barks_left == 3
}

test "a level's records build up, as far as every ball home on the very last tick" {
  var app = App.new(1, Book.empty().including(1, scores(3, 17, 161)))
  expect app.level == 2 and app.outing.collection.size == 4
  app.proceed()
  end_with(edit app, 2, juggle: 6, ticks: 3600)
  expect app.book.records(2) == scores(2, 6, none) and not app.book.is_open(3)

  app.proceed()
  app.proceed()
  end_with(edit app, 3, juggle: 5, ticks: 3600)
  expect app.book.records(2) == scores(3, 6, none) and app.book.is_open(3)

  app.try_again()
  app.outing = outing.down_to_the_wire()
  app.sit_it_out()
  expect app.outing.ticks_left == 0 and app.book.records(2) == scores(4, 6, 900)
  expect app.book.records(1) == scores(3, 17, 161)
}

type Balls = Size where it <= 8
type Juggle = Size where it <= 3
type Ticks = Size where 1 <= it <= 12
type Step = enter | pause | again | open_book | up | down | finish(Balls, Juggle, Ticks) | restart
type Steps = List<Step> where it.size <= 30

// Every outing that has ended, with the tenths that it took if every ball got home.
data Ended { level: Level, balls_home: Size, juggle: Size, tenths: Size? }

fn plain_records(history: [Ended], at: Level) -> Scores {
  here = history.filter(ended => ended.level == at)
  scores(
    here.map(ended => ended.balls_home).max() else 0,
    here.map(ended => ended.juggle).max() else 0,
    here.filter_map(ended => ended.tenths).min(),
  )
}

test "the book and the file agree with a plain list of outings" (steps: Steps) {
  var app = App.new(1), history = List<Ended>()
  for step in steps {
    match step {
      :enter => app.proceed()
      :pause => app.pause()
      :again => app.try_again()
      :open_book => app.open_book()
      :up => app.move_mark(:north)
      :down => app.move_mark(:south)
      :restart => app = App.new(1, book_file.load())
      :finish(balls, juggle, ticks) => {
        while app.phase != :playing { app.proceed() }
        is_clean = balls >= app.level + 2
        balls_home = if is_clean { app.level + 2 } else { balls }
        end_with(
          edit app,
          balls_home,
          juggle,
          if is_clean { ticks } else { level.ticks(app.level) },
        )
        tenths = if is_clean { some(Size((ticks + 3) / 4)) } else { none }
        history.push(Ended { level: app.level, balls_home, juggle, tenths })
      }
    }

    for at in 1..=6 { expect app.book.records(at) == plain_records(history, at) }
    expect book_file.load() == app.book
    expect app.level == 1 or plain_records(history, app.level - 1).balls_home >= 3
  }
}
