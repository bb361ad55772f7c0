import ./player

fn App.play_well(edit self) {
  @proceed()
  player.play(edit @outing)
  @tick()
}

fn App.sit_it_out(edit self) {
  @proceed()
  while @phase == :playing { @tick() }
}

test "three balls home opens the next level, and fewer repeats it in a new park" {
  var app = App.new(1)
  app.play_well()
  record = app.outing.score()
  expect app.phase == :results and record.balls_home == 3
  app.proceed()
  expect app.phase == :briefing and app.level == 2 and app.outing.score() == Score {}

  failed_in = copy app.outing.park.obstacles
  app.sit_it_out()
  app.proceed()
  expect app.level == 2 and app.outing.park.obstacles != failed_in
  expect app.best == record
}

test "the hardest level repeats" {
  var app = App { ..App.new(1), level: 6 }
  app.play_well()
  expect app.has_passed()
  app.proceed()
  expect app.level == 6
}
