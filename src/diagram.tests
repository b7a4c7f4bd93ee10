import random
import ./bench { Bench, Cut, Edge }

const sheet = Rect.at(0, 0, 960, 480)

fn drawn(diagram: Diagram) -> Text {
  var frame = Frame.new((25, 20))
  rows = diagram.draw(edit frame)
  frame.text().lines()[..rows].join("\n")
}

test "neighbors share a line, and captions shrink to fit" {
  shapes: List<Shape> = [
    Shape { rect: Rect.at(0, 0, 399, 239), label: "A", name: "side", size: "40 × 24" },
    Shape { rect: Rect.at(400, 0, 199, 159), label: "B", name: "long name" },
    Shape { rect: Rect.at(0, 240, 399, 10), label: "C" },
    Shape { rect: Rect.at(720, 320, 240, 160), label: "D", border: :heavy },
  ]
  expect drawn(Diagram { sheet, kerf: 1, shapes }) == """
    ┌─────────┬────┬────────┐
    │ A side  │ B  │   ╌╌╌  │
    │ 40 × 24 ├────┘╌       │
    ├────C────┤╌         ╌╌╌│
    ├─────────┘     ╌╌┏━━━━━┓
    │╌         ╌╌╌    ┃  D  ┃
    └─────────────────┗━━━━━┛
    """
}

test "a cut is marked from edge to edge" {
  var bench = Bench.new(sheet, 1, [])
  bench.cut(0, Cut { edge: each(:top, :bottom), fence: 160 })
  lines = drawn(Diagram { sheet, kerf: 1, shapes: [], step: bench.steps[0] }).lines()
  expect lines[if bench.steps[0].cut.edge is :top { 2 } else { 4 }] == "━".repeat(25)
}

test "a crosscut is marked from edge to edge, on the side that's away from the fence" {
  (edge, column) = each((Edge.left, 4), (Edge.right, 20))
  var bench = Bench.new(sheet, 1, [])
  bench.cut(0, Cut { edge, fence: 160 })
  for line in drawn(Diagram { sheet, kerf: 1, shapes: [], step: bench.steps[0] }).lines() {
    expect line.char_list().find('┃') == column
  }
}

test "any shape can be drawn in a frame of any size" (
  rect: Rect,
  kerf: Length,
  columns: u8,
  rows: u8,
) {
  var frame = Frame.new((Int(columns), Int(rows)))
  whole = Rect.at(0, 0, rect.x.end, rect.y.end)
  shape = Shape { rect, label: "AB", border: :double }
  _ = Diagram { sheet: whole, kerf, shapes: [shape] }.draw(edit frame)
}

// Shapes of every thickness, which may overlap. Each word of their captions is unlike any other.
fn crowd(seed: u64) -> List<Shape> {
  var rng = random.new(seed), shapes = List<Shape>()
  for at in 0..=rng.below(26) {
    (length, width) = (1 + rng.below(960 >> rng.below(6)), 1 + rng.below(480 >> rng.below(6)))
    letter = "{Char(u8('A' + at))}"
    shapes.push(Shape {
      rect: Rect.at(rng.below(961 - length), rng.below(481 - width), length, width),
      label: letter.repeat(1 + rng.below(3)),
      name: letter.lower_ascii().repeat(1 + rng.below(12)),
      size: "{100 + at}x{200 + at}",
    })
  }

  shapes
}

fn words_in(text: Str) -> List<Text> {
  spaced = text.char_list().map(char => if Int(char) < 128 { "{char}" } else { " " }).join("")
  spaced.words().map(word => copy word)
}

test "whatever a picture says is the whole caption of a shape that lies there" (
  seed: u64,
  columns: u8,
  rows: u8,
) {
  diagram = Diagram { sheet, kerf: 1, shapes: crowd(seed) }
  var frame = Frame.new((Int(columns % 100), Int(rows % 40)))
  _ = diagram.draw(edit frame)
  scale = diagram.scale(frame.columns - 1, frame.rows - 1)

  lines = frame.text().lines().map(line => words_in(line))
  for row, words in lines {
    for word in words {
      shape = diagram.shapes.first_where(shape => [shape.label, shape.name, shape.size].has(word))
        else panic("no shape is called {word}")
      expect scale.cells(shape.rect).top <= row < scale.cells(shape.rect).bottom
      expect lines[if word == shape.size { row - 1 } else { row }].has(shape.label)
    }
  }

  // The selected part is on top, and can always be found.
  top = diagram.shapes[diagram.shapes.size - 1]
  if frame.columns >= 4 and frame.rows >= 3 { expect lines.any(words => words.has(top.label)) }
}
