import ./bench { Bench, Cut, Edge }

const sheet = Rect.at(0, 0, 960, 480)

fn drawn(diagram: Diagram) -> Text {
  var frame = Frame.new((25, 20))
  rows = diagram.draw(edit frame)
  frame.text().lines()[..rows].join("\n")
}

test "neighbors share a line, and captions shrink to fit" {
  shapes: List<Shape> = [
    Shape { rect: Rect.at(0, 0, 399, 239), label: "A", name: "side", size: "40 × 24" },
    Shape { rect: Rect.at(400, 0, 199, 159), label: "B", name: "long name" },
    Shape { rect: Rect.at(0, 240, 399, 10), label: "C" },
    Shape { rect: Rect.at(720, 320, 240, 160), label: "D", border: :heavy },
  ]
  expect drawn(Diagram { sheet, kerf: 1, shapes }) == """
    ┌─────────┬────┬────────┐
    │ A side  │ B  │   ╌╌╌  │
    │ 40 × 24 ├────┘╌       │
    ├────C────┤╌         ╌╌╌│
    ├─────────┘     ╌╌┏━━━━━┓
    │╌         ╌╌╌    ┃  D  ┃
    └─────────────────┗━━━━━┛
    """
}

test "a cut is marked from edge to edge" {
  var bench = Bench.new(sheet, 1, [])
  bench.cut(0, Cut { edge: each(:top, :bottom), fence: 160 })
  lines = drawn(Diagram { sheet, kerf: 1, shapes: [], step: bench.steps[0] }).lines()
  expect lines[if bench.steps[0].cut.edge is :top { 2 } else { 4 }] == "━".repeat(25)
}

test "so is a crosscut, on the side that's away from the fence" {
  (edge, column) = each((Edge.left, 4), (Edge.right, 20))
  var bench = Bench.new(sheet, 1, [])
  bench.cut(0, Cut { edge, fence: 160 })
  for line in drawn(Diagram { sheet, kerf: 1, shapes: [], step: bench.steps[0] }).lines() {
    expect line.char_list().find('┃') == column
  }
}

test "any shape can be drawn in a frame of any size" (
  rect: Rect,
  kerf: Length,
  columns: u8,
  rows: u8,
) {
  var frame = Frame.new((Int(columns), Int(rows)))
  whole = Rect.at(0, 0, rect.x.end, rect.y.end)
  shape = Shape { rect, label: "AB", border: :double }
  _ = Diagram { sheet: whole, kerf, shapes: [shape] }.draw(edit frame)
}
