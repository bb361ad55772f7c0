// Runs the real main on a simulated machine. Its fakes can't share a file with main.tests's.
import io
import extra/tui
import server/scenarios { HostProcess, becomes_true, run_command, start_command, wait, write_file }
import ./app { App }
import ./book
import ./helpers/books { path }
import ./main
import ./helpers/player

fn is_showing(game: HostProcess, text: Str) -> Bool {
  var pane = tui.Pane.new(80, 24, 0)
  _ = pane.push(game.terminal_output().bytes)
  pane.frame(0).text().contains(text)
}

// Has the simple player win level 1 in the first park of seed 1, and returns how many ticks it
// took.
fn win_level_1(game: HostProcess) -> Int {
  var outing = App.new(1).outing
  game.type_text("\r")
  wait(10ms)  // Each key then falls between two ticks.
  while not outing.is_over() {
    heading = player.choose_heading(outing)
    game.type_text(player.key_for(heading))
    outing.steer(heading)
    for _ in 0..player.reaction_ticks {
      outing.tick()
      wait(25ms)
      if outing.is_over() { break }
    }
  }

  75 * 40 - outing.ticks_left
}

test "records outlast a SIGKILL on the results, and the next run starts at level 2" with scenarios {
  set_time_limit(120s)  // It draws every frame of a whole outing.
  scenarios.run(main.main, autostart: false, settings: ["XDG_STATE_HOME=/state"], () => {
    first = start_command("--seed 1", has_terminal: true)
    expect becomes_true(1s, () => is_showing(first, "level 1"))
    time = "{book.time_of(win_level_1(first)).text()} seconds"
    expect becomes_true(1s, () => is_showing(first, "New record")) and is_showing(first, time)
    first.signal(:kill)

    second = start_command("", has_terminal: true)
    expect becomes_true(1s, () => is_showing(second, "level 2"))
    second.type_text("b")
    expect becomes_true(1s, () => is_showing(second, time))
    second.type_text("l")
    expect second.wait_for_exit(1s) == 0
  })
}

test "L saves the records that a failed save left out, and the next run has them" with scenarios {
  set_time_limit(120s)  // It draws every frame of a whole outing.
  scenarios.run(main.main, autostart: false, settings: ["XDG_STATE_HOME=/state"], () => {
    first = start_command("--seed 7", has_terminal: true)
    first.type_text("\rd")
    wait(5s)
    write_file(path, "woof")
    wait(71s)
    expect is_showing(first, "Couldn't save the book") and is_showing(first, "Longest juggle  8 ")
    io.remove("/state/room-for-two-balls/book")
    first.type_text("\rl")
    expect first.wait_for_exit(1s) == 0

    second = start_command("", has_terminal: true)
    second.type_text("b")
    expect becomes_true(1s, () => is_showing(second, "Level 1    0             8 "))
  })
}

// This isn't in main.tests, because --help ends the process from inside main.
test "--help prints the usage, before the book is read" with scenarios {
  scenarios.run(main.main, autostart: false, settings: ["XDG_STATE_HOME=/state"], () => {
    if each(false, true) { write_file(path, "woof") }
    help = run_command("--help")
    expect help.exit_code == 0 and help.stdout.starts_with("usage: room-for-two-balls")
  })
}
