// The lines above and below the park.
import extra/term_ui as ui
import extra/tui { Frame, Run, Style }
import ./art
import ./ball { Ball }
import ./ground { Spot }
import ./outing { Outing }
import ./pace { ticks_per_second }
import ./park { home, is_on_blanket }

// The owner gives two warnings before the last whistle, with this many seconds left.
const first_whistle = 20
const second_whistle = 10
const whistle_seconds = 3

const woof_ticks = 40

fn seconds_left(outing: Outing) -> Int { outing.ticks_left.ceil_div(ticks_per_second) }

pub fn ball_label(ball: Ball) -> Run {
  (symbol, color) = (art.symbol(ball), art.ball_color(ball))
  Run { text: "{symbol} {ball.name} ", style: Style { color, background: :black } }
}

pub fn scoreboard(outing: Outing) {
  var mouth: List<Run> = [Run { text: "Mouth " }]
  for place, held in outing.mouth.held {
    if place > 0 {
      mouth.push(Run { text: "then ", style: Style { dim: true } })
    }

    mouth.push(ball_label(held))
  }

  if outing.mouth.held.is_empty() {
    mouth.push(Run { text: "empty", style: Style { dim: true } })
  }

  (tally, seconds) = (outing.tally(), seconds_left(outing))
  ui.row(gap: 2, () => {
    ui.styled_text(mouth, wraps: false, width: :fill)
    ui.label("Juggle {outing.juggle} (best {tally.longest_juggle})", Style {
      bold: outing.juggle > 0,
    })

    ui.label("Home {tally.balls_home}/{outing.collection.size}")
    ui.label("Whistle {seconds}s", Style { reverse: seconds <= second_whistle })
  })
}

// The whole park on one row.
pub fn overview(edit frame: Frame, outing: Outing) {
  frame.put(0, 0, "·".repeat(frame.columns), Style { color: art.guide, background: :black })
  mark(edit frame, home, "⌂", art.blanket_hem)
  for other in outing.rivals { mark(edit frame, other.spot, "d", art.coat(other.breed)) }
  for (kind, spot) in outing.balls_out() {
    mark(edit frame, spot, art.symbol(kind), art.ball_color(kind))
  }

  mark(edit frame, outing.retriever.spot, "@", art.gold)
}

fn mark(edit frame: Frame, spot: Spot, symbol: Str, color: tui.Color) {
  frame.put(spot.x * frame.columns / ground.width, 0, symbol, Style { color, background: :black })
}

// Says the one thing that matters most just now.
pub fn commentary(outing: Outing) -> Text {
  seconds = seconds_left(outing)
  if outing.is_over() { return "" }
  if 0 <= first_whistle - seconds < whistle_seconds { return "Fweet! That's the first whistle." }
  if 0 <= second_whistle - seconds < whistle_seconds {
    return "Fweet, fweet! Be on the blanket at the last whistle, and her mouthful counts."
  }

  if outing.barked_at is some(then) and then - outing.ticks_left < woof_ticks { return "Woof!" }
  if outing.balls_out().is_empty() { return "She has the last of them. Run to the blanket!" }
  if is_on_blanket(outing.retriever.spot) and not outing.mouth.held.is_empty() {
    return "She won't let go while a ball is still out there. Pop it onto the blanket!"
  }

  for other in outing.rivals {
    if other.ball() is not none {
      return "The {other.breed.name} has a ball! Run into it to get it back."
    }
  }

  match outing.juggle {
    0 if outing.mouth.next_out() is none => "Run over a ball to pick it up."
    0 => "Her mouth is full. Get behind a ball, and run at it toward home."
    1..=4 => "Pop! Grab another while a ball is still rolling."
    5..=14 => "She's juggling!"
    15..=29 => "People are stopping to watch."
    else => "The best dog in the whole park."
  }
}
