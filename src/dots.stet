// Draws lines with braille characters, which split each cell into two dots by four.
import extra/tui { Frame, Style }

data Cell { bits: u8 = 0, style: Style = Style {} }

pub type Dots { columns: Size, rows: Size, cells: List<Cell> }

pub fn Dots.new(columns: Size, rows: Size) -> Dots {
  Dots { columns, rows, cells: List.filled(columns * rows, Cell {}) }
}

const dot_bits: [[u8; 2]; 4] = [[0x01, 0x08], [0x02, 0x10], [0x04, 0x20], [0x40, 0x80]]

// A cell has one style, so the line that's drawn last takes it over.
fn Dots.set(edit self, x: Int, y: Int, style: Style) {
  if not (0 <= x < @columns * 2 and 0 <= y < @rows * 4) { return }
  edit cell = @cells[y / 4 * @columns + x / 2]
  cell = Cell { bits: cell.bits | dot_bits[y % 4][x % 2], style }
}

// The line goes from left to right. Only the part in sight costs any time.
pub fn Dots.line(edit self, from: (Int, Int), to: (Int, Int), style: Style) {
  (width, height) = (to.0 - from.0, to.1 - from.1)
  if width >= height.abs() {
    for x in max(from.0, 0)..min(to.0 + 1, @columns * 2) {
      @set(x, from.1 + share(height, x - from.0, width), style)
    }
  } else {
    for y in max(min(from.1, to.1), 0)..min(max(from.1, to.1) + 1, @rows * 4) {
      @set(from.0 + share(width, (y - from.1).abs(), height.abs()), y, style)
    }
  }
}

// `amount * part / whole`, to the nearest dot.
fn share(amount: Int, part: Int, whole: Int) -> Int {
  if whole == 0 { 0 } else { (2 * amount * part + whole).floor_div(2 * whole) }
}

pub fn Dots.is_blank(self, column: Int, row: Int) -> Bool {
  0 <= column < @columns and 0 <= row < @rows and @cells[row * @columns + column].bits == 0
}

// Shows a cell's dots on another background.
pub fn Dots.paint_cell(self, edit frame: Frame, column: Int, row: Int, background: tui.Color) {
  cell = @cells[row * @columns + column]
  glyph = Char.of(0x2800 + u32(cell.bits)) else panic("braille has 256 characters")
  frame.put(column, row, if cell.bits == 0 { " " } else { "{glyph}" }, Style {
    ..cell.style,
    background,
  })
}

// Cells with no dots are left as they are.
pub fn Dots.paint(self, edit frame: Frame) {
  for row in 0..@rows {
    for column in 0..@columns {
      if not @is_blank(column, row) { @paint_cell(edit frame, column, row, :usual) }
    }
  }
}

test "lines slant either way, and are cut off at the edges" {
  var dots = Dots.new(4, 1), frame = Frame.new((4, 1))
  dots.line((-1_000_000_000, -1_000_000_000), (3, 3), Style {})
  dots.line((4, 3), (9, -2), Style {})
  dots.paint(edit frame)
  expect frame.text().trim() == "⠑⢄⡠⠊"
}
