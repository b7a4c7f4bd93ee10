// The words for sheets, parts and knots, which the screen and the printed list share.
import ./knots { Knot }
import ./measure { Units }
import ./project { Board, Grain, Part, Project }

pub fn board(wood: Board, units: Units) -> Text {
  "{wood.material} {measure.show_size(wood.length, wood.width, units)}"
}

pub fn sheet_title(project: Project, sheet: Size, units: Units) -> Text {
  "Sheet {sheet + 1} of {project.sheets.size}: {board(project.sheets[sheet].board, units)}"
}

pub fn part_size(part: Part, units: Units) -> Text {
  measure.show_size(part.design.length, part.design.width, units)
}

pub table grain(rule: Grain) -> Str {
  :length => "grain along its length"
  :width  => "grain along its width"
  :any    => "any grain"
}

pub fn knot(parts: Knot, project: Project) -> Text {
  labels =
    parts.sorted_by(outline => outline.part).map(outline => project.parts[outline.part].label)
  names = "{labels[..labels.size - 1].join(", ")} and {labels[labels.size - 1]}"
  [first, second] = parts else return "{names} block every cut between them."
  if first.rect.clears(second.rect, 0) {
    "{names} are closer than the blade is wide."
  } else {
    "{names} overlap."
  }
}
