// The words for sheets, parts, knots and cuts, which the screen and the printed list share.
import ./bench { Bench, Piece, Step }
import ./filling { Filled }
import ./geometry { Rect }
import ./knots { Knot }
import ./measure { Units }
import ./planner
import ./project { Board, Grain, Part, Project }
import ./shown_sheet { ShownSheet }

pub fn board(wood: Board, units: Units) -> Text {
  "{wood.material} {measure.show_size(wood.length, wood.width, units)}"
}

pub fn sheet_title(shown: ShownSheet) -> Text {
  sheet = shown.sheet()
  state = if sheet.is_cut() { " (cut)" } else { "" }
  "Sheet {shown.at + 1} of {shown.project.sheets.size}{state}: {board(sheet.board, shown.units)}"
}

pub fn part_size(part: Part, units: Units) -> Text {
  measure.show_size(part.design.length, part.design.width, units)
}

pub table grain(rule: Grain) -> Str {
  :length => "grain along its length"
  :width  => "grain along its width"
  :any    => "any grain"
}

pub fn knot(parts: Knot, shown: ShownSheet) -> Text {
  labels = parts.sorted_by(outline => outline.part).map(outline => shown.part(outline).label)
  names = "{labels[..labels.size - 1].join(", ")} and {labels[labels.size - 1]}"
  [first, second] = parts else return "{names} block every cut between them."
  if first.rect.clears(second.rect, 0) {
    "{names} are closer than the blade is wide."
  } else {
    "{names} overlap."
  }
}

const max_named = 5

// What filling the sheets did.
pub fn filled(work: Filled, too_big: [Part]) -> Text {
  done = "Placed {work.placed.size.with_noun("part", "parts")}."
    + " Took {work.leftovers_taken.with_noun("leftover", "leftovers")}"
    + " and added {work.sheets_added.with_noun("sheet", "sheets")}."
  if too_big.is_empty() { return done }

  named = too_big.first_items(max_named).map(part => part.label).join(", ")
  rest = if too_big.size > max_named { " and {too_big.size - max_named} more" } else { "" }
  "{done} Too big: {named}{rest}."
}

pub fn copied(original: Project) -> Text {
  done = "Copied {original.name}."
  if not original.sheets.any(sheet => sheet.origin() is :rack) { return done }
  "{done} It has a new sheet in place of each leftover."
}

pub fn rect_size(rect: Rect, units: Units) -> Text {
  measure.show_size(rect.x.size(), rect.y.size(), units)
}

pub fn cut_kind(step: Step) -> Str {
  if step.cut.edge.axis is :y { "Rip" } else { "Crosscut" }
}

pub fn instruction(step: Step, units: Units) -> Text {
  // **The words give the step's own fence setting, piece and edge.**
  claim result.starts_with(
    "Fence at {measure.show(step.cut.fence, units)}. {cut_kind(step)} piece {step.piece.number} ("
  )
  claim match step.cut.edge {
    :top => result.ends_with(" top edge to the fence.")
    :bottom => result.ends_with(" bottom edge to the fence.")
    :left => result.ends_with(" left edge to the fence.")
    :right => result.ends_with(" right edge to the fence.")
  }

  piece = "piece {step.piece.number} ({rect_size(step.piece.rect, units)})"
  fence = measure.show(step.cut.fence, units)
  "Fence at {fence}. {cut_kind(step)} {piece}, {step.cut.edge.name} edge to the fence."
}

// Returns a line for each side of the blade.
pub fn outcome(step: Step, shown: ShownSheet) -> List<Text> {
  beyond = if step.beyond is some(rest) { piece(rest, shown) } else { "only sawdust" }
  ["At the fence: {piece(step.fenced, shown)}", "Beyond: {beyond}"]
}

pub fn piece(wood: Piece, shown: ShownSheet) -> Text {
  size = rect_size(wood.rect, shown.units)
  match shown.fate(wood) {
    :to_cut => {
      labels = wood.parts.map(outline => shown.part(outline).label)
      "piece {wood.number}, {size}, with {labels.join(" ")}"
    }
    :part(outline) => {
      part = shown.part(outline)
      "part {part.label} {part.design.name}, {part_size(part, shown.units)}"
    }
    :leftover => "leftover {wood.number}, {size}"
    :scrap => "scrap, {size}"
  }
}

pub fn areas(bench: Bench, shown: ShownSheet) -> Text {
  (total, units) = (planner.tally(bench, shown.saw()), shown.units)
  terms = [
    ("uncut", total.to_cut),
    ("parts", total.parts),
    ("leftovers", total.leftovers),
    ("scrap", total.scrap),
    ("sawdust", total.sawdust),
  ]
    .filter(((_, area)) => area > 0)
    .map(((name, area)) => "{name} {measure.show_area(area, units)}")
  "{terms.join(" + ")} = {measure.show_area(bench.sheet.area(), units)} {measure.area_unit(units)}"
}
