// What the cards before and after an outing say.
import extra/term_ui as ui
import extra/tui { Run, Style }
import ./app { App }
import ./ball { Ball }
import ./book { Seconds }
import ./level { Level, balls_to_pass }
import ./status

table character(ball: Ball) -> Str {
  :tennis   => "shoots off fast, and springs back off anything"
  :sponge   => "stops short, and flops when it hits something"
  :football => "trundles a long way, and bounces crooked"
}

pub fn briefing(app: App) {
  ui.label(
    "{app.outing.collection.size} balls, {app.outing.rivals.size.with_noun("rival", "rivals")}, "
      + "{level.seconds(app.level)} seconds. Get at least {balls_to_pass} home.",
    Style { bold: true },
  )
  ui.text(
    "Her mouth holds two. Grab a third, and the oldest pops out the way she's running. "
      + "Juggle them east to the red blanket: she won't let go until the rest are home. "
      + "Other dogs steal any ball that stops."
  )
  ui.column(
    () => for kind in Ball.all {
      ui.row(() => {
        ui.styled_text([status.ball_label(kind)], width: :fixed(12))
        ui.label(character(kind))
      })
    }
  )
}

pub fn record_book(app: App) {
  ui.column(() => {
    ui.label(book_row("", "Balls home", "Longest juggle", "Quickest time"), Style { dim: true })
    for at in 1..=level.hardest { book_entry(app, at) }
  })
}

fn book_entry(app: App, at: Level) {
  (records, is_marked) = (app.book.records(at), at == app.mark)
  name = "{if is_marked { ">" } else { " " }} Level {at}"
  if not app.book.is_open(at) {
    return ui.label(book_row(name, "locked", "", ""), Style { dim: true })
  }

  ui.label(
    book_row(name, "{records.balls_home}", "{records.longest_juggle}", time_text(records.time)),
    Style { bold: is_marked, reverse: is_marked },
  )
}

fn book_row(name: Str, balls_home: Str, longest_juggle: Str, time: Str) -> Text {
  name.pad_end(13) + balls_home.pad_end(14) + longest_juggle.pad_end(18) + time.pad_end(15)
}

pub fn verdict(app: App) -> Text {
  if app.outing.is_every_ball_home() { return "Every ball is home. Good girl!" }
  if app.has_passed() {
    return "That'll do, though she keeps looking back for the rest."
  }

  "She needs {balls_to_pass} home to go on. There's always tomorrow."
}

pub fn results(app: App) {
  (scored, records, beaten) = (app.scored(), app.book.records(app.level), app.beaten)
  ui.label(verdict(app), Style { bold: true })
  ui.column(() => {
    score_line(
      "Longest juggle",
      "{scored.longest_juggle}",
      "{records.longest_juggle}",
      beaten.longest_juggle,
    )
    score_line(
      "Balls home",
      "{scored.balls_home} of {app.outing.collection.size}",
      "{records.balls_home}",
      beaten.balls_home,
    )
    score_line("Time", time_text(scored.time), time_text(records.time), beaten.time)
  })

  if not app.is_saved { ui.label("Couldn't save the book", Style { bold: true }) }
}

fn time_text(time: Seconds?) -> Text { "{(time else return "no time").text()} seconds" }

fn score_line(title: Str, value: Str, record: Str, is_new: Bool) {
  ui.styled_text([
    Run { text: title.pad_end(16) },
    Run { text: value.pad_end(15), style: Style { bold: true } },
    Run { text: "record {record}".pad_end(21), style: Style { dim: true } },
    Run { text: if is_new { "New record" } else { "" }, style: Style { bold: true } },
  ])
}
