// Draws a sheet to scale with box-drawing characters. A cell is much wider than a blade, so shapes
// that are a blade's width apart share a line.
import extra/tui { Frame, Style }
import ./bench { Step }
import ./geometry { Rect, Span }
import ./measure { Length }

// `strokes` are the horizontal, the vertical and the four corners of a border that stands out.
pub table Border | strokes: Str {
  thin           | ""
  heavy          | "━┃┏┓┗┛"
  double         | "═║╔╗╚╝"
}

pub data Shape {
  rect: Rect,
  label: Text,
  // These are shown if there's room.
  name: Text = "",
  size: Text = "",
  border: Border = :thin,
  border_style: Style = Style {},
  fill: Text = " ",
  fill_style: Style = Style {},
}

pub data Diagram {
  sheet: Rect,
  kerf: Length,
  // Later shapes cover earlier ones.
  shapes: List<Shape>,
  // A cut to mark.
  step: Step? = none,
}

const bare_wood = Style { color: :numbered(137), dim: true }
const saw_line = Style { color: :red, bold: true }

// Indexed by a bit each for an arm that goes left, right, up and down.
const junctions = " ╴╶─╵┘└┴╷┐┌┬│┤├┼".char_list()

// The cells that a shape's border runs through.
data Cells { left: Int, right: Int, top: Int, bottom: Int }

// How many cells lie between the sheet's opposite borders.
data Scale { sheet: Rect, kerf: Length, columns: Int, rows: Int }

// A cell is about twice as tall as it's wide. A very thin sheet is stretched to have an inside.
fn Diagram.scale(self, max_columns: Int, max_rows: Int) -> Scale {
  (length, width) = (@sheet.x.size(), @sheet.y.size())
  columns = max(2, min(max_columns, 2 * max_rows * length / width))
  rows = max(2, min(max_rows, (columns * width + length) / (2 * length)))
  Scale { sheet: @sheet, kerf: @kerf, columns, rows }
}

fn Scale.cells(self, rect: Rect) -> Cells {
  (left, right) = lines(rect.x, @sheet.x.size(), @kerf, @columns)
  (top, bottom) = lines(rect.y, @sheet.y.size(), @kerf, @rows)
  Cells { left, right, top, bottom }
}

// Returns the two lines that a span lies between, which differ however thin it is.
fn lines(span: Span, whole: Length, kerf: Length, cells: Int) -> (Int, Int) {
  first = min((span.start * cells + whole / 2) / whole, cells - 1)
  last = (min(span.end + kerf, whole) * cells + whole / 2) / whole
  (first, max(last, first + 1))
}

// Draws as large as fits in the frame's top left corner, and returns how many rows that takes.
pub fn Diagram.draw(self, edit frame: Frame) -> Int {
  scale = @scale(frame.columns - 1, frame.rows - 1)
  for row in 1..scale.rows {
    for column in 1..scale.columns {
      if (column + row * 5) % 12 < 3 { frame.put(column, row, "╌", bare_wood) }
    }
  }

  for shape in @shapes { fill(edit frame, scale.cells(shape.rect), shape) }
  @draw_thin_borders(edit frame, scale)
  for shape in @shapes { draw_bold_border(edit frame, scale.cells(shape.rect), shape) }
  if @step is some(step) { draw_cut(edit frame, scale, step) }

  // The shapes on top get the first choice of where their captions go.
  var written = Set<(Int, Int)>()
  for shape in reverse @shapes {
    draw_caption(edit frame, edit written, scale.cells(shape.rect), shape)
  }

  scale.rows + 1
}

fn fill(edit frame: Frame, cells: Cells, shape: Shape) {
  line = shape.fill.repeat(cells.right - cells.left - 1)
  for row in cells.top + 1..cells.bottom { frame.put(cells.left + 1, row, line, shape.fill_style) }
}

fn Diagram.draw_thin_borders(self, edit frame: Frame, scale: Scale) {
  var arms = List.filled(scale.rows + 1, List.filled(scale.columns + 1, 0))
  for rect in [@sheet] + @shapes.map(shape => shape.rect) {
    cells = scale.cells(rect)
    for row in [cells.top, cells.bottom] {
      for column in cells.left..cells.right {
        arms[row][column] |= 2
        arms[row][column + 1] |= 1
      }
    }

    for column in [cells.left, cells.right] {
      for row in cells.top..cells.bottom {
        arms[row][column] |= 8
        arms[row + 1][column] |= 4
      }
    }
  }

  for row, line in arms {
    for column, bits in line {
      if bits != 0 { frame.put(column, row, "{junctions[bits]}", Style {}) }
    }
  }
}

fn draw_bold_border(edit frame: Frame, cells: Cells, shape: Shape) {
  [flat, upright, top_left, top_right, bottom_left, bottom_right] =
    shape.border.strokes.char_list() else return
  middle = "{flat}".repeat(cells.right - cells.left - 1)
  frame.put(cells.left, cells.top, "{top_left}{middle}{top_right}", shape.border_style)
  frame.put(cells.left, cells.bottom, "{bottom_left}{middle}{bottom_right}", shape.border_style)
  for row in cells.top + 1..cells.bottom {
    for column in [cells.left, cells.right] {
      frame.put(column, row, "{upright}", shape.border_style)
    }
  }
}

// The cut runs along the side of the fenced piece that's opposite the fence.
fn draw_cut(edit frame: Frame, scale: Scale, step: Step) {
  (cells, edge) = (scale.cells(step.fenced.rect), step.cut.edge)
  match edge.axis {
    :y => {
      row = if edge.is_at_start { cells.bottom } else { cells.top }
      frame.put(cells.left, row, "━".repeat(cells.right - cells.left + 1), saw_line)
    }
    :x => {
      column = if edge.is_at_start { cells.right } else { cells.left }
      for row in cells.top..=cells.bottom { frame.put(column, row, "┃", saw_line) }
    }
  }
}

// Draws the fullest caption that there's room for, if any. `written` has the columns and rows that
// other captions fill. Two that touched could read as a size or a label that isn't there.
fn draw_caption(edit frame: Frame, edit written: Set<(Int, Int)>, cells: Cells, shape: Shape) {
  for caption in captions(shape, cells) {
    for top in cells.caption_tops(caption.size) {
      lines = List.filled_by(caption.size, at => cells.center(caption[at], top + at, frame.columns))
      if not lines.all(line => line.is_clear_of(written)) { continue }

      for line in lines {
        frame.put(line.start, line.row, line.text, shape.fill_style)
        for column in line.start..line.end { written.add((column, line.row)) }
      }

      return
    }
  }
}

// Returns the lines of each caption that suits the shape, with the fullest first.
fn captions(shape: Shape, cells: Cells) -> List<List<Text>> {
  if shape.label.is_empty() { return [] }
  (columns, rows) = (cells.right - cells.left - 1, cells.bottom - cells.top - 1)
  full_title = "{shape.label} {shape.name}".trim()
  title = if tui.display_width(full_title) <= columns { full_title } else { shape.label[..] }

  var choices: List<List<Text>> = [[title], [shape.label]]
  if rows >= 2 and 0 < tui.display_width(shape.size) <= columns {
    choices.insert(0, [title, shape.size])
  }

  choices
}

// Returns the rows on which a caption of this height may start, with the most central first. A
// shape with no inside has its label on its top border.
fn Cells.caption_tops(self, height: Size) -> List<Int> {
  rows = @bottom - @top - 1
  if rows == 0 { return [@top] }
  middle = @top + 1 + (rows - height) / 2
  List.filled_by(rows - height + 1, at => @top + 1 + at).sorted_by(row => (row - middle).abs())
}

// A line of a caption, and the cells that it fills.
data CaptionLine { text: Text, row: Int, start: Int, end: Int }

// A label may be wider than its shape, but it doesn't run over the frame's right edge.
fn Cells.center(self, text: Str, row: Int, frame_columns: Int) -> CaptionLine {
  width = tui.display_width(text)
  start = min(@left + max(0, (@right - @left + 1 - width) / 2), frame_columns - width)
  CaptionLine { text, row, start, end: start + width }
}

// Returns whether the line is all in the frame, and touches no caption that's already written.
fn CaptionLine.is_clear_of(self, written: Set<(Int, Int)>) -> Bool {
  for column in @start - 1..=@end {
    if written.has((column, @row)) { return false }
  }

  @start >= 0
}
