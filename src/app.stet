// The state of the interface, and what the woodworker can do to it. This module knows nothing about
// keys or the screen.
import ./forms { Form }
import ./measure { Length, Units, inch, millimeter }
import ./planner { Saw }
import ./project { Board, Part, Project, Refusal }
import ./snap { Direction }

const usual_saw = Saw { kerf: inch / 8, min_leftover: 6 * inch }

table usual_board(units: Units) -> Board {
  :inches      => Board { material: "plywood", length: 96 * inch, width: 48 * inch }
  :millimeters => Board { material: "plywood", length: 2440 * millimeter, width: 1220 * millimeter }
}

table nudge_step(units: Units) -> Length {
  :inches      => inch / 4
  :millimeters => 5 * millimeter
}

const no_parts = "There are no parts yet. Press a to add some."
const no_sheets = "There are no sheets yet. Press s to add one."

pub type App {
  pub readonly project: Project,
  pub readonly units: Units = :inches,
  // The positions of the selected part and of the sheet that's shown. Each is 0 if there are none.
  pub readonly selected: Size = 0,
  pub readonly sheet: Size = 0,
  // While the cuts are shown, how many of them have been made.
  pub readonly step: Size? = none,
  pub form: Form? = none,
  // What the last key did, or why it did nothing.
  pub notice: Text = "",
}

pub fn App.new() -> App { App { project: Project.new(usual_saw) } }

pub fn App.selected_part(self) -> Part? { @project.parts.get(@selected) }

pub fn App.has_sheet(self) -> Bool { not @project.sheets.is_empty() }

fn App.tell(edit self, message: Str) { @notice = message }

// Every change to the project goes through here. One that's refused changes nothing.
fn App.change(edit self, action: fn(edit Project) fails Refusal) {
  var changed = copy @project
  action(edit changed) catch refusal { return @tell(refusal.message) }
  @project = changed
}

// Moves the selection through the list of parts, and wraps around at its ends.
pub fn App.select_by(edit self, offset: Int) {
  if @project.parts.is_empty() { return @tell(no_parts) }
  @selected = (@selected + offset).floor_mod(@project.parts.size)
}

pub fn App.turn_page(edit self, offset: Int) {
  if not @has_sheet() { return @tell(no_sheets) }
  @sheet = (@sheet + offset).floor_mod(@project.sheets.size)
  if @step is not none { @show_cuts() }
}

// Goes to the first cut of the sheet that's shown, or to its layout if it can't be cut.
pub fn App.show_cuts(edit self) {
  @step = none
  if not @has_sheet() { return @tell(no_sheets) }
  :cuts(bench) = @project.plan(@sheet) else return @tell("First move the parts that are marked !")
  @step = min(1, bench.steps.size)
}

pub fn App.show_layout(edit self) { @step = none }

// Stops at the uncut sheet, and at the last cut.
pub fn App.go_to_step(edit self, step: Int) {
  if @project.plan(@sheet) is :cuts(bench) { @step = step.clamp(0, bench.steps.size) }
}

pub fn App.change_order(edit self) {
  sheet = @sheet
  @change((edit project) => project.change_order(sheet))
  @show_cuts()
}

// Puts the selected part on the sheet that's shown. If it's there already, this goes on to the next
// part that has no place, so that one key can lay out a whole list.
pub fn App.place(edit self) {
  current = @selected_part() else return @tell(no_parts)
  if not @has_sheet() { return @tell(no_sheets) }
  if current.is_on(@sheet) {
    @selected = @next_unplaced() else return @tell("Every part has a place.")
  }

  (part, sheet) = (@selected, @sheet)
  var found_room = true
  @change((edit project) => found_room = project.place(part, sheet))
  if not found_room {
    @tell("No room. Slide parts aside, or press s and Enter for another sheet.")
  }
}

fn App.next_unplaced(self) -> Size? {
  count = @project.parts.size
  for offset in 1..count {
    part = (@selected + offset) % count
    if @project.parts[part].spot is none { return part }
  }

  none
}

pub fn App.slide(edit self, direction: Direction, is_nudge: Bool) {
  stride: snap.Stride = if is_nudge { :nudge(nudge_step(@units)) } else { :jump }
  @change_in_sight((edit project, part) => project.slide(part, direction, stride))
}

pub fn App.turn(edit self) { @change_in_sight((edit project, part) => project.turn(part)) }

pub fn App.lift(edit self) { @change_in_sight((edit project, part) => project.lift(part)) }

// Changes the selected part. If it's on another sheet, this only goes there, so that nothing moves
// unseen.
fn App.change_in_sight(edit self, action: fn(edit Project, Size) fails Refusal) {
  current = @selected_part() else return @tell(no_parts)
  if current.spot is some(spot) and spot.sheet != @sheet {
    @sheet = spot.sheet
    return
  }

  part = @selected
  @change((edit project) => action(edit project, part))
}

pub fn App.ask_for_parts(edit self) { @form = forms.add_parts() }

pub fn App.ask_for_sheet(edit self) {
  usual = @project.sheets.last()?.board else usual_board(@units)
  @form = forms.add_sheet(usual, @units)
}

// Acts on a form, or fails with the answer that's wrong.
pub fn App.submit(edit self, form: Form) {
  match form.purpose {
    :add_parts => {
      (design, count) = (form.design(@units), form.quantity())
      @change((edit project) => project.add_parts(design, count))
      @selected = @project.parts.size - count
    }
    :add_sheet => {
      board = form.board(@units)
      @change((edit project) => project.add_sheet(board))
      @sheet = @project.sheets.size - 1
    }
  }
}
