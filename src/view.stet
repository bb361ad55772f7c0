// What the screen shows, and what each key does.
import extra/term_ui as ui
import extra/tui { Key, Style }
import ./app { App }
import ./ground { Heading }
import ./outing { Outing }
import ./pace { ticks_per_second }
import ./scene
import ./status

const key_help = "Arrows or WASD run   Q E Z C run diagonally   Space sit   Esc quit"

table heading_for(key: Key) -> Heading? {
  :up or :char('w') or :char('8')        => :north
  :page_up or :char('e') or :char('9')   => :north_east
  :right or :char('d') or :char('6')     => :east
  :page_down or :char('c') or :char('3') => :south_east
  :down or :char('s') or :char('x') or :char('2') => :south
  :end or :char('z') or :char('1')       => :south_west
  :left or :char('a') or :char('4')      => :west
  :home or :char('q') or :char('7')      => :north_west
  else                                   => none
}

// This runs again after every key or timer, so it changes the state only inside a handler.
pub fn show(edit app: App) {
  ui.with_size((columns, _) => {
    show_outing(app.outing, min(columns, scene.columns))
    play(edit app)
  })
}

fn show_outing(outing: Outing, columns: Size) {
  ui.spacer()
  ui.row(() => {
    ui.spacer()
    ui.column(width: :fixed(columns), () => {
      status.scoreboard(outing)
      ui.canvas(height: :fixed(1), (edit frame) => status.overview(edit frame, outing))
      ui.canvas(height: :fixed(scene.rows), (edit frame) => scene.draw(edit frame, outing))
      ui.label(status.commentary(outing), Style { bold: true }, :center)
      ui.label(key_help, Style { dim: true }, :center)
    })

    ui.spacer()
  })

  ui.spacer()
}

fn play(edit app: App) {
  if ui.every("tick", 1s / ticks_per_second) { app.outing.tick() }
  if ui.is_pressed(:char(' ')) or ui.is_pressed(:char('5')) { app.outing.sit() }
  if ui.is_pressed(:escape) { ui.quit() }

  ui.intercept_keys(event => {
    :key(key, :plain | :shift) = event else return false
    lower: Key = if key is :char(letter) { :char(letter.lower_ascii()) } else { key }
    app.outing.steer(heading_for(lower) else return false)
    true
  })
}
