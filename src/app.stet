// The state of the interface, and what the woodworker can do to it. This module knows nothing about
// keys or the screen.
import ./filling
import ./forms { Form }
import ./measure { Length, Units, inch, millimeter }
import ./project { Board, Part, Project, is_copy_of, usual_board, usual_material }
import ./refusal { Refusal }
import ./shop { Shop, can_be_finished, in_stock, left_by_cutting, rows_of }
import ./shown_sheet { ShownSheet }
import ./snap { Direction }
import ./wording

table nudge_step(units: Units) -> Length {
  :inches      => inch / 4
  :millimeters => 5 * millimeter
}

const max_undo = 200

const no_parts = "There are no parts yet. Press a to add some."
const no_sheets = "There are no sheets yet. Press s to add one."
const all_placed = "Every part has a place."

// A list's case holds the position that's selected in it. `finish` asks whether the sheet that's
// shown has been cut, and holds the number of its leftovers.
pub type Dialog = form(Form) | rack(Size) | projects(Size) | finish(Size) | help

// What undo goes back to.
data Snapshot { shop: Shop, selected: Size, sheet: Size }

pub type App {
  pub readonly shop: Shop,
  // The positions of the selected part and of the sheet that's shown. Each is 0 if there are none.
  pub readonly selected: Size = 0,
  pub readonly sheet: Size = 0,
  // While the cuts are shown, how many of them have been made.
  pub readonly step: Size? = none,
  pub dialog: Dialog? = none,
  // What the last key did, or why it did nothing.
  pub notice: Text = "",
  pub save_problem: Text = "",
  history: List<Frozen<Snapshot>> = [],
}
  // These cover every command. `change` and `change_in_sight` only do what a command passes them.
  //
  // **A project that isn't open stays as it was, until it's deleted.**
  claim every method except [change, change_in_sight, undo, delete_project] {
    every project in (old @shop).shelved { @shop.shelved.has(project) or @shop.project == project }
  }
  // Unless one is opened or deleted, the shelf only ever gains the project that was open.
  claim every method except [change, change_in_sight, undo, open_project, delete_project] {
    @shop.shelved == (old @shop).shelved
      or @shop.shelved == [(old @shop).project] + (old @shop).shelved
  }
  // **Only cutting a sheet makes leftovers, and only cutting or discarding one loses it.**
  claim every method except [change, change_in_sight, undo, finish_sheet, discard_leftover] {
    every board: Board { in_stock(@shop, board) == in_stock(old @shop, board) }
  }
  // **Every change can be undone,** rack and all, and a command that changes nothing adds no step.
  claim every method except [undo] {
    if @shop == old @shop {
      @history == old @history
    } else {
      @history.last() is some(newest)
        and newest.shop == old @shop
        and @history
          == (if (old @history).size == max_undo { (old @history)[1..] } else { old @history })
            + [newest]
    }
  }

pub fn App.new(shop: Shop) -> App { App { shop } }

pub fn App.selected_part(self) -> Part? { @shop.project.parts.get(@selected) }

pub fn App.has_sheet(self) -> Bool { not @shop.project.sheets.is_empty() }

pub fn App.shown_sheet(self) -> ShownSheet {
  ShownSheet { project: @shop.project, at: @sheet, units: @shop.units }
}

fn App.tell(edit self, message: Str) { @notice = message }

fn App.refuse(edit self, refusal: Refusal) { @tell(refusal.message()) }

// Every change to the shop goes through here. It returns what the action does, or else fails with
// the action's refusal, and leaves the shop as it was.
fn App.change<T: Owned, E>(edit self, action: fn(edit Shop) -> T fails E) -> T {
  @notice.clear()
  var changed = copy @shop
  outcome = action(edit changed)
  if changed == @shop { return outcome }
  if @history.size == max_undo { @history.remove(0) }
  @history.push(Frozen.of(Snapshot { shop: @shop, selected: @selected, sheet: @sheet }))
  @shop = changed
  @selected = min(@selected, max(@shop.project.parts.size - 1, 0))
  @sheet = min(@sheet, max(@shop.project.sheets.size - 1, 0))
  outcome
}

pub fn App.undo(edit self) {
  claim match (old @history).last() {
    some(newest) => @shop == newest.shop and @history + [newest] == old @history
    none => @shop == old @shop
  }

  earlier = @history.pop() else return @tell("There's nothing to undo.")
  (@shop, @selected, @sheet) = (earlier.shop, earlier.selected, earlier.sheet)
  if @step is not none { @show_cuts() }
}

pub fn App.switch_units(edit self) {
  @change((edit shop) => shop.units = if shop.units is :inches { :millimeters } else { :inches })
  @tell("Numbers are now in {@shop.units.name}.")
}

// Moves the selection through the list of parts, and wraps around at its ends.
pub fn App.select_by(edit self, offset: Int) {
  if @shop.project.parts.is_empty() { return @tell(no_parts) }
  @selected = (@selected + offset).floor_mod(@shop.project.parts.size)
}

pub fn App.turn_page(edit self, offset: Int) {
  if not @has_sheet() { return @tell(no_sheets) }
  @sheet = (@sheet + offset).floor_mod(@shop.project.sheets.size)
  if @step is not none { @show_cuts() }
}

// Goes to the first cut of the sheet that's shown, or to its layout if it can't be cut.
pub fn App.show_cuts(edit self) {
  @step = none
  if not @has_sheet() { return @tell(no_sheets) }
  :cuts(bench) = @shop.project.plan(@sheet) else return @refuse(:blocked)
  @step = min(1, bench.steps.size)
}

pub fn App.show_layout(edit self) { @step = none }

// Stops at the uncut sheet, and at the last cut.
pub fn App.go_to_step(edit self, step: Int) {
  if @shop.project.plan(@sheet) is :cuts(bench) { @step = step.clamp(0, bench.steps.size) }
}

pub fn App.change_order(edit self) {
  sheet = @sheet
  @change((edit shop) => shop.project.change_order(sheet)) catch refusal { @refuse(refusal) }
  @show_cuts()
}

// Puts the selected part on the sheet that's shown. If it's there already, this goes on to the next
// part of that material that has no place, so that one key can lay out a whole list.
pub fn App.place(edit self) {
  current = @selected_part() else return @tell(no_parts)
  if not @has_sheet() { return @tell(no_sheets) }
  if current.is_on(@sheet) {
    if @shop.project.unplaced().is_empty() { return @tell(all_placed) }
    @selected = @next_unplaced() else return @tell("No more parts of this material.")
  }

  (part, sheet) = (@selected, @sheet)
  landing = @change((edit shop) => shop.project.place(part, sheet)) catch refusal {
    return @refuse(refusal)
  }

  match landing {
    :can_be_cut => {}
    :only_free => @tell("No place here can be cut. Slide parts aside, or try another sheet.")
    :no_room =>
      @tell("No room. Slide parts aside, or add a sheet with s and move it there with Enter.")
  }
}

fn App.next_unplaced(self) -> Size? {
  (parts, board) = (@shop.project.parts, @shop.project.sheets[@sheet].board)
  for offset in 1..parts.size {
    at = (@selected + offset) % parts.size
    if parts[at].spot is none and board.is_made_of(parts[at].design.material) { return at }
  }

  none
}

// Places every part that it can, as one change, and goes to the first that it placed.
pub fn App.fill(edit self) {
  // **It moves no part that had a place, and every sheet that it puts a part on can be cut.**
  claim filling.moves_no_part((old @shop).project, @shop.project)
  claim filling.blocks_no_sheet((old @shop).project, @shop.project)
  claim filling.wastes_no_sheet((old @shop).project, @shop.project)

  if @shop.project.parts.is_empty() { return @tell(no_parts) }
  if @shop.project.unplaced().is_empty() { return @tell(all_placed) }

  filled = @change((edit shop) => filling.fill(edit shop))
  if filled.placed.first() is some(first) and @shop.project.parts[first].spot is some(spot) {
    (@selected, @sheet) = (first, spot.sheet)
  }

  @tell(wording.filled(filled, too_big: @shop.project.unplaced()))
}

pub fn App.slide(edit self, direction: Direction, is_nudge: Bool) {
  stride: snap.Stride = if is_nudge { :nudge(nudge_step(@shop.units)) } else { :jump }
  @change_in_sight((edit project, part) => project.slide(part, direction, stride))
}

pub fn App.turn(edit self) { @change_in_sight((edit project, part) => project.turn(part)) }

pub fn App.lift(edit self) { @change_in_sight((edit project, part) => project.lift(part)) }

pub fn App.remove_part(edit self) {
  @change_in_sight((edit project, part) => project.remove_part(part))
}

// Changes the selected part. If it's on another sheet, this only goes there, so that nothing moves
// unseen.
fn App.change_in_sight(edit self, action: fn(edit Project, Size) fails Refusal) {
  current = @selected_part() else return @tell(no_parts)
  if current.spot is some(spot) and spot.sheet != @sheet {
    @sheet = spot.sheet
    return @tell("{current.label} is on this sheet. Press the key again to go ahead.")
  }

  part = @selected
  @change((edit shop) => action(edit shop.project, part)) catch refusal { @refuse(refusal) }
}

pub fn App.ask_to_finish_sheet(edit self) {
  // **Asking changes nothing,** and gives the number of leftovers that a yes would keep.
  claim @shop == old @shop and @sheet == old @sheet
  claim if can_be_finished(@shop.project, @sheet) {
    @dialog is some(:finish(count)) and count == left_by_cutting(@shop.project, @sheet).size
  } else {
    @dialog == old @dialog
  }

  kept = @shop.to_keep_from(@sheet) catch refusal { return @refuse(refusal) }
  @dialog = :finish(kept.size)
}

pub fn App.finish_sheet(edit self) {
  // **The sheet that's shown is cut if it can be, and the rack gains just its leftovers.**
  spec was = old @shop
  claim if can_be_finished(was.project, old @sheet) {
    @shop.project.sheets[@sheet].is_cut()
      and @shop.rack == was.rack + left_by_cutting(was.project, old @sheet)
  } else {
    @shop == was
  }

  (sheet, had) = (@sheet, @shop.rack.size)
  @change((edit shop) => shop.finish_sheet(sheet)) catch refusal { return @refuse(refusal) }
  kept = (@shop.rack.size - had).with_noun("leftover", "leftovers")
  @tell("The sheet is marked as cut, and {kept} went on the rack.")
}

pub fn App.remove_sheet(edit self) {
  if not @has_sheet() { return @tell(no_sheets) }
  sheet = @sheet
  @change((edit shop) => shop.remove_sheet(sheet)) catch refusal { @refuse(refusal) }
}

pub fn App.use_leftover(edit self, at: Size) {
  @change((edit shop) => shop.use_leftover(at))
  @sheet = @shop.project.sheets.size - 1
}

pub fn App.discard_leftover(edit self, at: Size) {
  claim @shop.rack == (old @shop).rack.without(at) and @shop.project == (old @shop).project

  @change((edit shop) => shop.discard_leftover(at))
}

pub fn App.open_project(edit self, row: Size) {
  claim @shop.project == rows_of(old @shop)[row]
  claim @shop.shelved == rows_of(old @shop).without(row)

  @change((edit shop) => shop.open_project(row))
  (@selected, @sheet) = (0, 0)
}

fn App.copy_project(edit self, row: Size, name: Str) {
  // **Copying changes no project that she already has,** nor the rack.
  claim @shop.shelved == rows_of(old @shop) and @shop.rack == (old @shop).rack

  // **The copy has every part of the original, with the same size, grain and material.**
  claim is_copy_of(@shop.project, rows_of(old @shop)[row]) and @shop.project.name == name
  claim @selected == 0 and @sheet == 0

  notice = wording.copied(@shop.listed(row))
  @change((edit shop) => shop.copy_project(row, name))
  (@selected, @sheet) = (0, 0)
  @tell(notice)
}

pub fn App.delete_project(edit self, row: Size) {
  claim @shop.project == (old @shop).project and rows_of(@shop) == rows_of(old @shop).without(row)

  name = copy @shop.listed(row).name
  @change((edit shop) => shop.delete_project(row))
  @tell("Deleted {name}. To get it back, press Esc and then u.")
}

pub fn App.ask_for_parts(edit self) {
  material = @shop.project.parts.last()?.design.material
    else @shop.project.sheets.get(@sheet)?.board.material
    else usual_material
  @dialog = :form(forms.add_parts(material))
}

pub fn App.ask_for_sheet(edit self) {
  usual = @shop.project.sheets.last_where(sheet => sheet.is_stock_size())?.board
    else usual_board(@shop.units, usual_material)
  @dialog = :form(forms.add_sheet(usual, @shop.units))
}

pub fn App.ask_to_edit_part(edit self) {
  current = @selected_part() else return @tell(no_parts)
  @dialog = :form(forms.edit_part(@selected, current.design, @shop.units))
}

pub fn App.ask_for_saw(edit self) {
  @dialog = :form(forms.set_saw(@shop.project.saw, @shop.units))
}

// Acts on a form, or fails with the answer that's wrong.
pub fn App.submit(edit self, form: Form) {
  match form.purpose {
    :add_parts => {
      (design, count) = (form.design(@shop.units), form.quantity())
      @change((edit shop) => shop.project.add_parts(design, count))
      @selected = @shop.project.parts.size - count
    }
    :edit_part(part) => {
      (design, spot) = (form.design(@shop.units), @shop.project.parts[part].spot)
      @change((edit shop) => shop.project.redesign(part, design)) catch refusal {
        return @refuse(refusal)
      }

      if @shop.project.parts[part].spot != spot { @tell("That took the part off its sheet.") }
    }
    :start_project => @change((edit shop) => shop.start_project(form.answer(:project_name)))
    :rename_project => @change((edit shop) => shop.project.name = form.answer(:project_name))
    :copy_project(row) => @copy_project(row, form.answer(:project_name))
    :set_saw => {
      saw = form.saw(@shop.units)
      @change((edit shop) => shop.project.saw = saw)
    }
    :add_sheet => {
      board = form.board(@shop.units)
      @change((edit shop) => shop.project.add_sheet(board))
      @sheet = @shop.project.sheets.size - 1
    }
  }
}
