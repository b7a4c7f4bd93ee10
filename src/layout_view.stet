// The screen on which parts are laid out.
import extra/term_ui as ui
import extra/tui { Frame, Key, Style }
import ./app { App }
import ./diagram { Diagram, Shape }
import ./measure
import ./planner { Plan }
import ./project { Part }
import ./shop { open_row }
import ./shown_sheet { ShownSheet }
import ./snap { Direction }
import ./wording

const plain_part = Style { color: :numbered(16), background: :numbered(180) }
const selected_part = Style { color: :numbered(16), background: :numbered(117), bold: true }
const blocking_part = Style { color: :numbered(231), background: :numbered(124), bold: true }

// Each direction's arrow, its letter, and the capital that nudges.
const slide_keys: List<(Direction, Key, Char, Char)> = [
  (:left, :left, 'h', 'H'),
  (:down, :down, 'j', 'J'),
  (:up, :up, 'k', 'K'),
  (:right, :right, 'l', 'L'),
]

pub const hint = "a add parts · s sheet · Enter place · f fill · arrows slide · c cuts · ? keys"

// `plan` is for the sheet that's shown, if there is one.
pub fn show(edit app: App, plan: Plan?) {
  blamed = if plan is some(:blocked(knots)) {
    Set.of(knots.flat_map(knot => knot.map(outline => outline.part)))
  } else {
    Set<Size>()
  }

  ui.row(height: :fill, () => {
    ui.panel(app.shop.project.name, width: :weighted(3), () => {
      part_list(app, blamed)

      // The line that describes the part has no room for this on a screen of 80 columns.
      if app.selected_part() is some(part) { ui.text("{part.label} is {part.design.material}") }
    })

    title = if app.has_sheet() { wording.sheet_title(app.shown_sheet()) } else { "" }
    ui.panel(title, width: :weighted(5), height: :fill, () => match plan {
      some(found) => sheet_pane(app, found, blamed)
      none => ui.text("Press a to enter your parts, and s to add a sheet of plywood.")
    })
  })

  ui.label(if app.selected_part() is some(part) { describe(part, app) } else { "" })
  handle_keys(edit app)
}

fn handle_keys(edit app: App) {
  for (direction, arrow, letter, capital) in slide_keys {
    if ui.is_pressed(arrow) or ui.is_pressed(:char(letter)) {
      app.slide(direction, is_nudge: false)
    }

    if ui.is_pressed(arrow, mods: :shift) or ui.is_pressed(:char(capital)) {
      app.slide(direction, is_nudge: true)
    }
  }

  if ui.is_pressed(:tab) { app.select_by(1) }
  if ui.is_pressed(:tab, mods: :shift) { app.select_by(-1) }
  if ui.is_pressed(:enter) { app.place() }
  if ui.is_pressed(:char('f')) { app.fill() }
  if ui.is_pressed(:backspace) { app.lift() }
  if ui.is_pressed(:char('r')) { app.turn() }
  if ui.is_pressed(:char('a')) { app.ask_for_parts() }
  if ui.is_pressed(:char('e')) { app.ask_to_edit_part() }
  if ui.is_pressed(:char('x')) or ui.is_pressed(:delete) { app.remove_part() }
  if ui.is_pressed(:char('b')) { app.ask_for_saw() }
  if ui.is_pressed(:char('s')) { app.ask_for_sheet() }
  if ui.is_pressed(:char('c')) { app.show_cuts() }
  if ui.is_pressed(:char('w')) { app.dialog = :rack(0) }
  if ui.is_pressed(:char('o')) { app.dialog = :projects(open_row) }
  if ui.is_pressed(:char('X')) { app.remove_sheet() }
}

// Each row ends with the number of the part's sheet, or a ! if the part blocks the saw.
fn part_list(app: App, blamed: Set<Size>) {
  ui.canvas((edit frame) => {
    parts = app.shop.project.parts
    first = max(0, min(app.selected - frame.rows / 2, parts.size - frame.rows))
    for row, part in parts[first..].first_items(frame.rows) {
      is_blamed = blamed.has(first + row)
      place = if is_blamed {
        "!"
      } else if part.spot is some(spot) {
        "{spot.sheet + 1}"
      } else {
        "-"
      }

      style = Style {
        color: if is_blamed { :red } else if part.spot is none { :yellow } else { :usual },
        reverse: first + row == app.selected,
      }

      ending = " {wording.part_size(part, app.shop.units)} {place}"
      room = max(frame.columns - tui.display_width(ending), part.label.size + 2)
      frame.put(0, row, " ".repeat(frame.columns), style)
      frame.put(0, row, tui.truncate("{part.label} {part.design.name}", room), style)
      frame.put(room, row, tui.truncate(ending, max(0, frame.columns - room)), style)
    }
  })
}

fn sheet_pane(app: App, plan: Plan, blamed: Set<Size>) {
  shown = app.shown_sheet()
  ui.canvas((edit frame) => {
    _ = sheet_diagram(shown, app.selected, blamed).draw(edit frame)
  })

  kerf = measure.show(shown.saw().kerf, shown.units)
  ui.label("↔ grain · blade {kerf}", style: ui.theme().muted)

  match plan {
    :cuts(_) if shown.sheet().is_cut() => ui.text("This sheet has been cut.")
    :cuts(bench) if bench.parts.is_empty() => ui.text("Enter puts the selected part here.")
    :cuts(bench) => ui.text(
      "Can be cut, in {bench.steps.size.with_noun("cut", "cuts")}. Press c to see how.",
      style: Style { color: :green },
    )
    :blocked(knots) => {
      var reasons = knots.first_items(3).map(knot => wording.knot(knot, shown))
      if knots.size > 3 { reasons.push("And {knots.size - 3} more.") }
      ui.text("Can't be cut: {reasons.join(" ")}", style: Style { color: :red, bold: true })
    }
  }
}

fn sheet_diagram(shown: ShownSheet, selected: Size, blamed: Set<Size>) -> Diagram {
  in_drawing_order = shown.project.outlines(shown.at)
    .sorted_by(outline => (outline.part == selected, blamed.has(outline.part)))
  shapes = in_drawing_order.map(outline => {
    part = shown.part(outline)
    (is_selected, is_blamed) = (outline.part == selected, blamed.has(outline.part))
    Shape {
      rect: outline.rect,
      label: part.label,
      name: part.design.name,
      size: wording.part_size(part, shown.units),
      border: if is_selected { :heavy } else if is_blamed { :double } else { :thin },
      border_style: Style { color: if is_selected { :cyan } else { :red }, bold: true },
      fill_style: if is_blamed {
        blocking_part
      } else if is_selected {
        selected_part
      } else {
        plain_part
      },
    }
  })

  Diagram { sheet: shown.sheet().board.rect(), kerf: shown.saw().kerf, shapes }
}

fn describe(part: Part, app: App) -> Text {
  place = if part.spot is some(spot) {
    (x, y) = (measure.show(spot.x, app.shop.units), measure.show(spot.y, app.shop.units))
    "sheet {spot.sheet + 1} at {x}, {y}"
  } else {
    "not placed"
  }

  size = wording.part_size(part, app.shop.units)
  "{part.label} {part.design.name} {size} · {wording.grain(part.design.grain)} · {place}"
}
