// room-for-two-balls
//
// Runs the game on the terminal until the player quits.
import cli
import io
import screen_io { ScreenIo }
import terminal
import extra/term_ui as ui
import ./app { App }
import ./book_file
import ./view

// Bring three or more balls home with a mouth that holds two.
data Options is cli.Cli {
  seed: u64?,  // play the same parks each time
}

// How long the program has to finish after a signal such as SIGTERM.
const time_to_stop = 5s

// Takes over the terminal, runs the view until it ends, and then puts the terminal back.
fn run_on_screen(edit app: App) -> ui.Ending {
  // However the view ends, the game doesn't go without trying to save what's unsaved.
  claim after ui.run returned _ { App.retry_save called }

  options = ui.Options { uses_mouse: false, uses_alt: false }
  (ending, received) = terminal.full_screen(time_to_stop, screen => with ScreenIo = screen.io() {
    how = ui.run(edit app, options, (edit draft, edit provider) => with ui.View = edit provider {
      view.show(edit draft)
    })

    // Once the terminal has been put back, a signal or Ctrl-C would cut this short.
    app.retry_save()
    how
  })

  // If a signal stopped the program, it exits by that signal once main has returned.
  if received is some(signal) { Signals.exit_with_signal(signal) }
  ending
}

// Runs the game until it ends, and returns the exit status.
fn run_game(edit app: App) -> u8 {
  // Records are never lost in silence, or with a status that means success.
  claim if not app.is_saved { io.report called and result != 0 }

  status: u8 = {
    match run_on_screen(edit app) {
      :quit => 0
      :interrupted => 130  // as a shell reports Ctrl-C
    }
  } catch e {
    io.report(1, "room-for-two-balls: can't use the terminal: {e}")
  }

  if app.is_saved { return status }
  io.report(
    if status == 0 { 1 } else { status },
    "room-for-two-balls: {book_file.failed_save_message()}",
  )
}

fn main() -> u8 {
  options = cli.read<Options>("room-for-two-balls") catch e { return cli.report(e) }
  book = book_file.load() catch e { return io.report(1, "room-for-two-balls: {e}") }
  var app = App.new(options.seed else Random.bytes(8).load_le64(0), book)
  run_game(edit app)
}
