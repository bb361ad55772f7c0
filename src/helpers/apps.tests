// How tests take an App through an outing. Each level keeps its own number of balls.
import ../app { App }
import ../ball { Ball }
import ../ground { Spot }
import ../level
import ../outing
import ./outings { lying, staged, thief }

// Closes cards until she's playing.
pub fn go_out(edit state: App) {
  while state.phase != :playing { state.proceed() }
}

// Lets the outing that's being played run to its end.
pub fn sit_out(edit state: App) {
  while state.phase == :playing { state.tick() }
}

// Lets it run until this many ticks are left.
pub fn sit_until(edit state: App, ticks_left: Size) {
  while state.outing.ticks_left > ticks_left { state.tick() }
}

// Skips to where it has this juggle and this many ticks left, and `balls_home` are about to count.
pub fn skip_to(edit state: App, ticks_left: Size, balls_home: Size = 0, juggle: Size = 0) {
  expect state.phase == :playing and balls_home <= level.ball_count(state.level)
  loose = List.filled_by(level.ball_count(state.level), at => {
    lying(Ball.tennis, if at < balls_home { 190 } else { 50 }, 18)
  })

  app.replace_outing(
    edit state,
    staged(Spot { x: 0, y: 18 }, loose, ticks: ticks_left, juggle: juggle),
  )
}

// Ends it with this score. That's at the last whistle, unless every ball is home after `ticks`.
pub fn end_with(edit state: App, balls_home: Size, juggle: Size = 0, ticks: Size? = none) {
  limit = level.ticks(state.level)
  skip_to(edit state, limit - (ticks else limit) + 1, balls_home, juggle)
  state.tick()
  expect state.phase == :results
}

// The terrier turns up five spots east of her, with the ball that it has, or else the last that's
// loose.
pub fn let_terrier_steal(edit state: App) {
  var current = copy state.outing, loose = copy current.loose, rivals = copy current.rivals
  stolen = rivals[0].ball() else (loose.pop() else panic("a ball is out")).ball
  rivals[0] = thief(:terrier, stolen, current.retriever.spot.x + 5, 18)
  outing.rearrange(edit current, state.outing.mouth.held, loose, rivals)
  app.replace_outing(edit state, current)
}
