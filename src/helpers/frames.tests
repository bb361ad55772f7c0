// Reads back what has been drawn.
import extra/tui { Color, Frame }

// Returns the color of each pixel, by its column and by its row of half cells.
pub fn pixels(frame: Frame) -> Map<(Int, Int), Color> {
  var found = Map<(Int, Int), Color>()
  for row, runs in frame.runs() {
    var column = 0
    for run in runs {
      for glyph in run.text.chars {
        for half, is_inked in [glyph is '▀' | '█', glyph is '▄' | '█'] {
          found[(column, 2 * row + half)] = if is_inked {
            run.style.color
          } else {
            run.style.background
          }
        }

        column += 1
      }
    }
  }

  found
}
