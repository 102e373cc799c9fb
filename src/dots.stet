// A picture made of Braille dots, two across and four down in each cell of the terminal. Positions
// are in dots from the bottom left, and whatever falls outside is left out.
import extra/tui { Style }
import ./point { Point }

const blank_braille = 0x2800

// The bit for each dot of a cell, by its column and then its row from the top.
const dot_bits: [[u8; 4]; 2] = [[1, 2, 4, 64], [8, 16, 32, 128]]

// A cell has one style, which is that of the last dot drawn in it.
data Cell { bits: u8 = 0, style: Style = Style {} }

pub type Dots { columns: Size, rows: Size, cells: List<Cell> }

pub fn Dots.new(columns: Size, rows: Size) -> Dots {
  Dots { columns, rows, cells: List.filled(columns * rows, Cell {}) }
}

pub fn Dots.width(self) -> F64 { F64(2 * @columns) }

pub fn Dots.height(self) -> F64 { F64(4 * @rows) }

// Returns the column of a position's dot, and its row from the top.
fn Dots.dot_at(self, at: Point) -> (Size, Size)? {
  if not (0.0 <= at.x < @width() and 0.0 <= at.y < @height()) { return none }
  (try at.x.floor().to_int(), 4 * @rows - 1 - try at.y.floor().to_int())
}

// Returns the column and row of the cell that a position is in.
pub fn Dots.cell_at(self, at: Point) -> (Size, Size)? {
  (x, y) = try @dot_at(at)
  (x / 2, y / 4)
}

// Returns the column and row of the cell that's nearest to a position, which may be outside.
pub fn Dots.nearest_cell(self, at: Point) -> (Size, Size) {
  require @columns > 0 and @rows > 0
  claim result.0 < @columns and result.1 < @rows

  x = at.x.floor().to_int_clamped(0, 2 * @columns - 1)
  y = at.y.floor().to_int_clamped(0, 4 * @rows - 1)
  (x / 2, @rows - 1 - y / 4)
}

pub fn Dots.dot(edit self, at: Point, style: Style) {
  (x, y) = @dot_at(at) else return
  edit cell = @cells[y / 4 * @columns + x / 2]
  cell = Cell { bits: cell.bits | dot_bits[x % 2][y % 4], style }
}

// Fills the dots whose centers are within `radius` of the line. A radius of 0.5 makes a hairline.
pub fn Dots.line(edit self, from: Point, to: Point, radius: F64, style: Style) {
  along = to.minus(from)
  length_squared = along.dot(along)
  left = (min(from.x, to.x) - radius).to_int_clamped(0, 2 * @columns)
  right = (max(from.x, to.x) + radius).to_int_clamped(0, 2 * @columns)
  bottom = (min(from.y, to.y) - radius).to_int_clamped(0, 4 * @rows)
  top = (max(from.y, to.y) + radius).to_int_clamped(0, 4 * @rows)
  for y in bottom..=top {
    for x in left..=right {
      center = Point(F64(x) + 0.5, F64(y) + 0.5)
      share = if length_squared > 0.0 {
        center.minus(from).dot(along) / length_squared
      } else {
        0.0
      }

      nearest = from.toward(to, share.clamp(0.0, 1.0))
      if center.minus(nearest).length() <= radius { @dot(center, style) }
    }
  }
}

// Copies the picture to the frame, with its top left corner at this column and row.
pub fn Dots.paint(self, edit screen: tui.Frame, left: Int = 0, top: Int = 0) {
  for at, cell in @cells {
    if cell.bits == 0 { continue }
    glyph = Char.of(blank_braille + u32(cell.bits)) else panic("all 256 patterns are characters")
    screen.put(left + at % @columns, top + at / @columns, "{glyph}", cell.style)
  }
}
