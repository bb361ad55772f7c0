// What the screen shows, and what each key does.
import extra/term_ui as ui
import extra/tui { Key, Style }
import ./app { App }
import ./cards
import ./ground { Heading }
import ./outing { Outing }
import ./pace { ticks_per_second }
import ./scene
import ./status

// The scoreboard needs these columns, and there are two lines above the park and two below.
const min_columns = 80
const min_rows = scene.rows + 4

table heading_for(key: Key) -> Heading? {
  :up or :char('w') or :char('8')        => :north
  :page_up or :char('e') or :char('9')   => :north_east
  :right or :char('d') or :char('6')     => :east
  :page_down or :char('c') or :char('3') => :south_east
  :down or :char('s') or :char('x') or :char('2') => :south
  :end or :char('z') or :char('1')       => :south_west
  :left or :char('a') or :char('4')      => :west
  :home or :char('q') or :char('7')      => :north_west
  else                                   => none
}

// This runs again after every key or timer, so it changes the state only inside a handler.
pub fn show(edit app: App) {
  // Quitting abandons the outing, so no key but L may do it. Ctrl-C is left to the library.
  claim before ui.quit() {
    last ui.is_pressed(key, _, _) returned true and key is :char('l') | :char('L')
  }

  ui.with_size((columns, rows) => {
    if columns < min_columns or rows < min_rows { return ask_for_room(edit app) }

    show_outing(app.outing, min(columns, scene.columns))
    match app.phase {
      :playing => run_outing(edit app)
      :briefing => card(
        edit app,
        "Room for Two Balls: level {app.level}",
        "Enter start   B record book",
        cards.briefing,
      )
      :picking => pick_level(edit app)
      :paused => card(edit app, "Paused", "Enter carry on   R try again", _ => {})
      :results =>
        card(edit app, "Home time", "Enter go out again   R try this park again", cards.results)
    }
  })
}

fn ask_for_room(edit app: App) {
  ui.text(
    "The park needs {min_columns} columns and {min_rows} rows. Enlarge the window, or press L to quit."
  )
  if app.phase == :playing and ui.after("pause", 0s) { app.pause() }
  offer_to_leave()
}

fn offer_to_leave() {
  if is_letter_pressed('L') { ui.quit() }
}

// No key that's used for running closes a card, since one may be held as the whistle blows.
fn card(edit app: App, title: Str, keys: Str, contents: fn(App)) {
  ui.dialog(app.phase.name, title, width: :fixed(66), gap: 1, () => {
    contents(app)
    if ui.is_pressed(:enter) { app.proceed() }

    // Every card takes these two, and App ignores each on the cards that don't offer it.
    if is_letter_pressed('R') { app.try_again() }
    if is_letter_pressed('B') { app.open_book() }
    offer_to_leave()

    // `ui.key_help` would show a small l, which looks like a 1.
    ui.label("{keys}   L quit", Style { dim: true })
  })
}

fn pick_level(edit app: App) {
  card(edit app, "Record book", "Up/Down or W/S choose   Enter pick this level", cards.record_book)
  on_running_key(heading => app.move_mark(heading))
}

fn show_outing(outing: Outing, columns: Size) {
  ui.spacer()
  ui.row(() => {
    ui.spacer()
    ui.column(width: :fixed(columns), () => {
      status.scoreboard(outing)
      ui.canvas(height: :fixed(1), (edit frame) => status.overview(edit frame, outing))
      ui.canvas(height: :fixed(scene.rows), (edit frame) => scene.draw(edit frame, outing))
      ui.label(status.commentary(outing), Style { bold: true }, :center)
      ui.label(key_help(outing), Style { dim: true }, :center)
    })

    ui.spacer()
  })

  ui.spacer()
}

fn key_help(outing: Outing) -> Text {
  "Arrows or WASD run   QEZC diagonally   Space sit   F bark ({outing.barks_left} left)   Esc pause"
}

// Runs the clock, and takes the keys that work while she's playing.
fn run_outing(edit app: App) {
  if ui.every("tick", 1s / ticks_per_second) { app.tick() }
  if ui.is_pressed(:char(' ')) or ui.is_pressed(:char('5')) { app.sit() }
  if is_letter_pressed('F') { app.bark() }
  if ui.is_pressed(:escape) { app.pause() }
  on_running_key(heading => app.steer(heading))
}

fn on_running_key(handle: fn(Heading)) {
  ui.intercept_keys(event => {
    :key(key, :plain | :shift) = event else return false
    handle(heading_for(as_small(key)) else return false)
    true
  })
}

fn is_letter_pressed(capital: Char) -> Bool {
  key: Key = :char(capital)
  ui.is_pressed(key) or ui.is_pressed(as_small(key))
}

// A capital does whatever its small letter does, for every key of the game.
fn as_small(key: Key) -> Key {
  if key is :char(letter) { :char(letter.lower_ascii()) } else { key }
}
