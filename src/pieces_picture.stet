// A picture of the pieces on a bench, each where it lay in the sheet.
import extra/tui { Style }
import ./bench { Bench, Piece }
import ./diagram { Diagram, Shape }
import ./shown_sheet { ShownSheet }
import ./wording

const uncut_wood = Style { color: :numbered(16), background: :numbered(180) }
const finished_part = Style { color: :numbered(16), background: :numbered(114) }
const leftover = Style { color: :numbered(16), background: :numbered(153) }

pub fn of(bench: Bench, shown: ShownSheet) -> Diagram {
  // A sliver can share its cells with a neighbor, so whatever has a label is drawn last.
  shapes = bench.pieces.map(piece => shape(piece, shown)).sorted_by(drawn => drawn.label.size > 0)
  Diagram { sheet: bench.sheet, kerf: bench.kerf, shapes, step: bench.steps.last() }
}

fn shape(piece: Piece, shown: ShownSheet) -> Shape {
  (rect, size) = (piece.rect, wording.rect_size(piece.rect, shown.units))
  label = "{piece.number}"
  match shown.fate(piece) {
    :to_cut => {
      labels = piece.parts.map(outline => shown.part(outline).label)
      Shape { rect, label, name: "({labels.join(" ")})", size, fill_style: uncut_wood }
    }
    :part(outline) => {
      part = shown.part(outline)
      Shape {
        rect,
        label: part.label,
        name: part.design.name,
        size: wording.part_size(part, shown.units),
        fill_style: finished_part,
      }
    }
    :leftover => Shape { rect, label, name: "leftover", size, fill_style: leftover }
    :scrap => Shape { rect, label: "", fill: "░", fill_style: Style { dim: true } }
  }
}
