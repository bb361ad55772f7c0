// Types into the built program, PROGRAM, on a terminal of its own, and checks what it draws.
//
// Keep this to starting, a key or two and quitting. Test whole screens with a ui.Session.
import exec
import file_details
import io
import settings
import tasks
import extra/tui

// `screen` is a terminal emulator, on which the program's output is played.
type Game { child: exec.Child, screen: tui.Pane }

// The script starts in an empty folder, and a `state_folder` in that keeps the game away from the
// player's own book.
fn Game.start(state_folder: Setting) -> Game {
  program = settings.program("PROGRAM") else panic("PROGRAM isn't set")
  options = exec.Start {
    input: :terminal,
    output: :terminal,
    error: :terminal,
    rows: 24,
    columns: 80,
    settings: [exec.EnvVar { name: "XDG_STATE_HOME", value: state_folder }],
    input_permit: exec.any_input(),
  }

  :started(child) = exec.start(program, options) else panic("it didn't start")
  Game { child, screen: tui.Pane.new(80, 24, 0) }
}

fn Game.press(self, keys: Str) {
  terminal = Exec.stream(@child, :input) else panic("it has no terminal")
  terminal.add(keys.bytes)
}

// Returns none once the program has ended.
fn Game.next_output(self) -> List<u8>? {
  terminal = Exec.stream(@child, :input) else panic("it has no terminal")
  tasks.limit_waits(10s, () => terminal.next())
}

fn Game.wait_for(edit self, text: Str) {
  while not @screen.frame(0).text().contains(text) {
    output = @next_output() catch _ { none }
    _ = @screen.push(output else panic("it didn't show {text}, but {@screen.frame(0).text()}"))
  }
}

fn Game.wait_for_exit(edit self, status: Int) {
  // Read to the end, since it can't end while the terminal's buffer is full.
  while @next_output() is not none {}
  if not (exec.wait_for_end(@child) is :exited(code) and code == status) {
    panic("it didn't exit with status {status}")
  }
}

fn check_a_first_pop() {
  var game = Game.start("state")
  game.wait_for("Room for Two Balls")
  game.press("\rd")
  game.wait_for("(best 1)")
  game.press("\x1b")
  game.wait_for("Paused")
  game.press("l")
  game.wait_for_exit(0)
}

// It's the limits in package.stet that refuse a link, and only the built program has those.
fn check_links_to_a_book() {
  book = `{"levels":[{"balls_home":3,"longest_juggle":17,"time":16.1}`
    + `,{"balls_home":0,"longest_juggle":0}`.repeat(5)
    + "]}"
  io.make_folders("elsewhere")
  io.save("elsewhere/book", book)

  io.make_folders("folder-link")
  file_details.make_symlink("../elsewhere", "folder-link/room-for-two-balls")
  var opened = Game.start("folder-link")
  opened.wait_for("level 2")
  opened.press("l")
  opened.wait_for_exit(0)

  link: Path = "file-link/room-for-two-balls/book"
  io.make_folders("file-link/room-for-two-balls")
  file_details.make_symlink("../../elsewhere/book", link)
  var refused = Game.start("file-link")
  refused.wait_for(`room-for-two-balls: "file-link/room-for-two-balls/book"`)
  refused.wait_for_exit(1)
  if file_details.link_target(link) != "../../elsewhere/book".bytes { panic("the link changed") }
  if io.read_text("elsewhere/book") != book { panic("the book changed") }
}

fn main() {
  check_a_first_pop()
  check_links_to_a_book()
}
