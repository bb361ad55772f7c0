// What the cards before and after an outing say.
import extra/term_ui as ui
import extra/tui { Run, Style }
import ./app { App, balls_to_pass }
import ./ball { Ball }
import ./level
import ./status

table character(ball: Ball) -> Str {
  :tennis   => "shoots off fast, and springs back off anything"
  :sponge   => "stops short, and flops when it hits something"
  :football => "trundles a long way, and bounces crooked"
}

pub fn briefing(app: App) {
  ui.label(
    "{app.outing.collection.size} balls, {app.outing.rivals.size.with_noun("rival", "rivals")}, "
      + "{level.seconds(app.level)} seconds. Get at least {balls_to_pass} home.",
    Style { bold: true },
  )
  ui.text(
    "Her mouth holds two. Grab a third, and the oldest pops out the way she's running. "
      + "Juggle them east to the red blanket: she won't let go until the rest are home. "
      + "Other dogs steal any ball that stops."
  )
  ui.column(
    () => for kind in Ball.all {
      ui.row(() => {
        ui.styled_text([status.ball_label(kind)], width: :fixed(12))
        ui.label(character(kind))
      })
    }
  )
}

pub fn verdict(app: App) -> Text {
  if app.outing.is_every_ball_home() { return "Every ball is home. Good girl!" }
  if app.has_passed() {
    return "That'll do, though she keeps looking back for the rest."
  }

  "She needs {balls_to_pass} home to go on. There's always tomorrow."
}

pub fn results(app: App) {
  score = app.outing.score()
  ui.label(verdict(app), Style { bold: true })
  ui.column(() => {
    score_line("Longest juggle", "{score.longest_juggle}", app.best.longest_juggle)
    score_line(
      "Balls home",
      "{score.balls_home} of {app.outing.collection.size}",
      app.best.balls_home,
    )
  })
}

fn score_line(title: Str, value: Str, best: Int) {
  ui.styled_text([
    Run { text: title.pad_end(16) },
    Run { text: value.pad_end(10), style: Style { bold: true } },
    Run { text: "best so far {best}", style: Style { dim: true } },
  ])
}
