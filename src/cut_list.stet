// The page to take to the saw: what to buy, and each sheet's picture, steps and fence settings.
import printf
import extra/tui { Frame }
import ./bench { Bench }
import ./diagram { Diagram }
import ./measure { Units }
import ./pieces_picture
import ./planner
import ./project { Board, Project }
import ./shown_sheet { ShownSheet }
import ./wording

const picture_size = (73, 25)

pub fn of(project: Project, units: Units) -> Text {
  var lines: List<Text> = [project.name]
  if project.parts.is_empty() { lines.extend(["", "There are no parts."]) }

  orders = to_buy(project)
  if not orders.is_empty() { lines.extend(["", "To buy:"]) }
  for (board, count) in orders {
    size = measure.show_size(board.length, board.width, units)
    lines.push("  {count.with_noun("sheet", "sheets")} of {board.material}, {size}")
  }

  for at in 0..project.sheets.size {
    shown = ShownSheet { project, at, units }
    lines.extend(["", wording.sheet_title(shown)])
    lines.append(sheet_lines(shown))
  }

  unplaced = project.unplaced()
  if not unplaced.is_empty() { lines.extend(["", "Not on any sheet:"]) }
  for part in unplaced {
    lines.push(
      "  {part.label} {part.design.name}, {wording.part_size(part, units)}, {part.design.material}"
    )
  }

  lines.map(line => printf.replace_control_chars(line) + "\n").join("")
}

spec fn has_to_be_bought(project: Project, sheet: Int) -> Bool {
  project.sheets.get(sheet) is some(found)
    and found.cut_with is none
    and found.origin() is not :rack
    and any part in project.parts { part.spot is some(spot) and spot.sheet == sheet }
}

// Returns the first sheet of each material and size that has to be bought, and how many there are.
fn to_buy(project: Project) -> List<(Board, Size)> {
  // **She buys as many sheets as the parts lie on, and no kind is left out.**
  claim result.sum(((_, count)) => count)
    == range_list(0, project.sheets.size).count(at => has_to_be_bought(project, at))
  claim every at, sheet in project.sheets {
    if has_to_be_bought(project, at) {
      any order in result { order.0.is_like(sheet.board) }
    }
  }

  var orders = List<(Board, Size)>()
  for at, sheet in project.sheets {
    invariant orders.sum(((_, count)) => count)
      == range_list(0, at).count(earlier => has_to_be_bought(project, earlier))

    if not sheet.needs_buying() { continue }
    if not project.parts.any(part => part.is_on(at)) { continue }
    match orders.find_where(((board, _)) => board.is_like(sheet.board)) {
      some(line) => orders[line].1 += 1
      none => orders.push((sheet.board, 1))
    }
  }

  orders
}

fn sheet_lines(shown: ShownSheet) -> List<Text> {
  // **A sheet that has been cut is described by the saw that cut it.**
  claim before planner.fate(_, used) {
    used == (shown.project.sheets[shown.at].cut_with else shown.project.saw)
  }

  match shown.project.plan(shown.at) {
    :blocked(knots) => knots.map(knot => "Can't be cut: {wording.knot(knot, shown)}")
    :cuts(bench) if bench.parts.is_empty() => ["There are no parts on it."]
    :cuts(bench) => {
      kerf = measure.show(shown.saw().kerf, shown.units)
      ["Blade {kerf}. The grain runs from left to right."]
        + picture_lines(pieces_picture.of(bench, shown))
        + step_lines(bench, shown)
        + ["", wording.areas(bench, shown)]
    }
  }
}

fn picture_lines(picture: Diagram) -> List<Text> {
  var frame = Frame.new(picture_size)
  rows = Diagram { ..picture, step: none }.draw(edit frame)
  frame.text().lines()[..rows].map(line => copy line)
}

fn step_lines(bench: Bench, shown: ShownSheet) -> List<Text> {
  var lines = List<Text>(), waiting = List<Size>()
  for done, step in bench.steps {
    lines.extend(["", "{done + 1}.".pad_end(3) + " " + wording.instruction(step, shown.units)])
    for line in wording.outcome(step, shown) { lines.push("    {line}") }

    waiting.retain(number => number != step.piece.number)
    for piece in step.results() {
      if shown.fate(piece) is :to_cut { waiting.push(piece.number) }
    }

    if not waiting.is_empty() {
      lines.push("    Pieces still to cut: {waiting.map(number => "{number}").join(", ")}")
    }
  }

  lines
}
