// Reads a drawn frame back, as a player sees it. This shares no code with the drawing, so that a
// slip there can't hide here.
import extra/tui { Style }
import ./point { Point }

// A dot is known by its column, and its row from the bottom.
pub data Picture {
  columns: Size,
  rows: Size,
  dots: Map<(Int, Int), Style>,
  letters: Map<(Int, Int), Char>,
}

// Unicode numbers the dots of a Braille cell in this order. Rows are from the top.
const braille_order: [(Int, Int); 8] = [
  (0, 0),
  (0, 1),
  (0, 2),
  (1, 0),
  (1, 1),
  (1, 2),
  (0, 3),
  (1, 3),
]

pub fn Picture.new(screen: tui.Frame) -> Picture {
  var picture = Picture { columns: screen.columns, rows: screen.rows, dots: Map(), letters: Map() }
  for row, runs in screen.runs() {
    var column = 0
    for run in runs {
      for glyph in run.text.chars {
        picture.add_cell(column, row, glyph, run.style)
        column += 1
      }
    }
  }

  picture
}

fn Picture.add_cell(edit self, column: Int, row: Int, glyph: Char, style: Style) {
  if glyph is '\u{2800}'..='⣿' {
    for bit, (x, y) in braille_order {
      if (Int(glyph) >> bit) % 2 == 1 { @dots[(2 * column + x, 4 * (@rows - row) - 1 - y)] = style }
    }
  } else if glyph != ' ' {
    @letters[(column, row)] = glyph
  }
}

fn dot_of(at: Point) -> (Int, Int) {
  (at.x.floor().to_int_clamped(-999, 999), at.y.floor().to_int_clamped(-999, 999))
}

pub fn Picture.has_room_for(self, at: Point) -> Bool {
  (x, y) = dot_of(at)
  0 <= x < 2 * @columns and 0 <= y < 4 * @rows
}

// Returns the column and row of the cell that this position is in, or else of the nearest one.
pub fn Picture.cell_of(self, at: Point) -> (Int, Int) {
  (x, y) = dot_of(at)
  ((x / 2).clamp(0, @columns - 1), (@rows - 1 - y / 4).clamp(0, @rows - 1))
}

pub fn Picture.cells_with(self, letter: Char) -> Set<(Int, Int)> {
  Set.of(@letters.keys().filter(cell => @letters.get(cell) == letter))
}

// Returns the style of the dot at this position, or none if it's dark.
pub fn Picture.style_at(self, at: Point) -> Style? { @dots.get(dot_of(at)) }

// Returns the center of each dot.
pub fn Picture.all_dots(self) -> List<Point> {
  @dots.keys().map(((x, y)) => Point(F64(x) + 0.5, F64(y) + 0.5))
}

pub fn Picture.dots_in(self, style: Style) -> List<Point> {
  @all_dots().filter(dot => @style_at(dot) == style)
}

pub fn is_near(at: Point, others: [Point], reach: F64) -> Bool {
  others.any(other => (other.x - at.x).abs() <= reach and (other.y - at.y).abs() <= reach)
}
