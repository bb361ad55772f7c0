// Pixel art on a terminal. Each cell holds two square pixels, one above the other.
import extra/tui { Color, Frame, Style }

// The backdrop shows where there's no pixel. It's drawn as a blank cell, so the pixels still stand
// out on a terminal that has no colors.
type Cell { backdrop: Color = :usual, upper: Color? = none, lower: Color? = none }

pub type Picture { pub readonly columns: Size, pub readonly rows: Size, cells: List<Cell> }

pub fn Picture.new(columns: Size, rows: Size) -> Picture {
  Picture { columns, rows, cells: List.filled(columns * rows, Cell {}) }
}

// A pixel that's outside the picture is left out.
pub fn Picture.plot(edit self, x: Int, y: Int, color: Color) {
  edit cell = @cells[@find_cell(x, y) else return]
  if y % 2 == 0 { cell.upper = color } else { cell.lower = color }
}

// Sets the backdrop of the whole cell that holds this pixel.
pub fn Picture.tint(edit self, x: Int, y: Int, color: Color) {
  if @find_cell(x, y) is some(at) { @cells[at].backdrop = color }
}

fn Picture.find_cell(self, x: Int, y: Int) -> Int? {
  if 0 <= x < @columns and 0 <= y < 2 * @rows { y / 2 * @columns + x } else { none }
}

pub fn Picture.show_on(self, edit frame: Frame) {
  for at, cell in @cells {
    (glyph, color, background) = match (cell.upper, cell.lower) {
      (none, none) => (" ", Color.usual, cell.backdrop)
      (some(upper), none) => ("▀", upper, cell.backdrop)
      (none, some(lower)) => ("▄", lower, cell.backdrop)
      (some(upper), some(lower)) => (if upper == lower { "█" } else { "▀" }, upper, lower)
    }

    frame.put(at % @columns, at / @columns, glyph, Style { color, background })
  }
}

test "pixels pair up into cells, and those outside are left out" {
  var picture = Picture.new(4, 1), frame = Frame.new((4, 1))
  for (x, y) in [(0, 0), (2, 1), (3, 0), (3, 1), (1, -1), (1, 2), (-1, 0), (4, 0)] {
    picture.plot(x, y, :red)
  }

  picture.tint(0, 1, :green)
  picture.show_on(edit frame)
  expect frame.text().trim_end() == "▀ ▄█"
  expect frame.runs()[0][0].style == Style { color: :red, background: :green }
}
