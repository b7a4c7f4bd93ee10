// A picture of the pieces on a bench, each where it lay in the sheet.
import extra/tui { Style }
import ./bench { Bench, Piece }
import ./diagram { Diagram, Shape }
import ./measure { Units }
import ./planner { Saw }
import ./project { Project }
import ./wording

const uncut_wood = Style { color: :numbered(16), background: :numbered(180) }
const finished_part = Style { color: :numbered(16), background: :numbered(114) }
const leftover = Style { color: :numbered(16), background: :numbered(153) }

pub fn of(bench: Bench, project: Project, saw: Saw, units: Units) -> Diagram {
  // A sliver can share its cells with a neighbor, so whatever has a label is drawn last.
  shapes = bench.pieces
    .map(piece => shape(piece, project, saw, units))
    .sorted_by(drawn => drawn.label.size > 0)
  Diagram { sheet: bench.sheet, kerf: bench.kerf, shapes, step: bench.steps.last() }
}

fn shape(piece: Piece, project: Project, saw: Saw, units: Units) -> Shape {
  (rect, size) = (piece.rect, wording.rect_size(piece.rect, units))
  label = "{piece.number}"
  match planner.fate(piece, saw) {
    :to_cut => {
      labels = piece.parts.map(outline => project.parts[outline.part].label)
      Shape { rect, label, name: "({labels.join(" ")})", size, fill_style: uncut_wood }
    }
    :part(outline) => {
      part = project.parts[outline.part]
      Shape {
        rect,
        label: part.label,
        name: part.design.name,
        size: wording.part_size(part, units),
        fill_style: finished_part,
      }
    }
    :leftover => Shape { rect, label, name: "leftover", size, fill_style: leftover }
    :scrap => Shape { rect, label: "", fill: "░", fill_style: Style { dim: true } }
  }
}
