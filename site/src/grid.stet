// How the letter buttons are laid out.

// These are in CSS pixels.
pub const thumb = 44
const roomy = 60

// Each button is `width` by `height` pixels.
pub data Grid { columns: Int, rows: Int, width: Int, height: Int }

// Lays the buttons out in a room of this many pixels, in as few rows as will do.
pub fn grid_for(buttons: Int, width: Int, height: Int) -> Grid? {
  require 1 <= buttons <= 16
  claim if result is some(grid) {
    grid.columns * grid.rows >= buttons and grid.width >= 44 and grid.height >= 44
  }

  claim if result is some(grid) {
    grid.columns * grid.width <= width and grid.rows * grid.height <= height
  }

  claim (result is none) == (width < 44 or height < 44 or (width / 44) * (height / 44) < buttons)

  if width < thumb { return none }
  rows = buttons.ceil_div(width / thumb)
  if rows * thumb > height { return none }
  columns = buttons.ceil_div(rows)
  Grid { columns, rows, width: min(width / columns, roomy), height: min(height / rows, roomy) }
}
