// Everything that the woodworker keeps: her projects, and the rack of leftovers that they share.
// They're one value, so that a leftover always moves between them in a single change.
import json { Json }
import ./bench { Bench }
import ./measure { Units, inch }
import ./planner { Saw, is_useful }
import ./project { Board, Project, Sheet, is_copy_of }
import ./refusal { Refusal }

const usual_saw = Saw { kerf: inch / 8, min_leftover: 6 * inch }

pub type Shop {
  pub units: Units = :inches,
  pub readonly rack: List<Board> = [],
  // The project that's open.
  pub project: Project,
  // The others, with the one that was open most recently first.
  pub readonly shelved: List<Project> = [],
}

// A project is picked by its row in one list, which has the open one and then the shelved ones.
pub const open_row = 0

pub spec fn rows_of(shop: Shop) -> [Project] { [shop.project] + shop.shelved }

// How many leftovers like this one she has, on the rack or waiting to be cut in any project.
pub spec fn in_stock(shop: Shop, board: Board) -> Int {
  shop.rack.count_of(board)
    + held_by(shop.project, board)
    + shop.shelved.sum(project => held_by(project, board))
}

spec fn held_by(project: Project, board: Board) -> Int {
  project.sheets.count(sheet => is_whole_leftover(sheet) and sheet.board == board)
}

spec fn is_whole_leftover(sheet: Sheet) -> Bool {
  sheet.origin() is :rack and sheet.cut_with is none
}

pub Shop is Json { is_saved = true }

pub fn Shop.new() -> Shop { Shop { project: Project.new("My project", usual_saw) } }

// The new project starts with the saw as it's set now.
pub fn Shop.start_project(edit self, name: Str) {
  claim @shelved == rows_of(old self)
  claim @project.parts.is_empty() and @project.sheets.is_empty()
  claim @project.name == name and @project.saw == (old @project).saw
  claim @rack == old @rack

  fresh = Project.new(name, @project.saw)
  @shelved.insert(0, replace(edit @project, fresh))
}

pub fn Shop.row_count(self) -> Size { 1 + @shelved.size }

pub fn Shop.listed(self, row: Size) -> read Project {
  require row < @row_count()

  if row == open_row { @project } else { @shelved[row - 1] }
}

// Opens a copy of the project on that row of the list.
pub fn Shop.copy_project(edit self, row: Size, name: Str) {
  require row < @row_count()

  claim is_copy_of(@project, rows_of(old self)[row]) and @project.name == name
  claim @shelved == rows_of(old self)
  claim @rack == old @rack
  claim every board: Board { in_stock(self, board) == in_stock(old self, board) }

  fresh = @listed(row).duplicate(name)
  @shelved.insert(0, replace(edit @project, fresh))
}

pub fn Shop.open_project(edit self, row: Size) {
  require open_row < row < @row_count()

  claim @project == rows_of(old self)[row]
  claim @shelved == rows_of(old self).without(row)
  claim @rack == old @rack

  chosen = @shelved.remove(row - 1)
  @shelved.insert(0, replace(edit @project, chosen))
}

// Leftovers that the project took and didn't cut go back on the rack.
pub fn Shop.delete_project(edit self, row: Size) {
  require open_row < row < @row_count()

  claim rows_of(self) == rows_of(old self).without(row)
  claim @rack
    == old @rack + rows_of(old self)[row].sheets
      .filter(sheet => is_whole_leftover(sheet))
      .map(sheet => sheet.board)

  deleted = @shelved.remove(row - 1)
  for sheet in deleted.sheets {
    if sheet.returns_to_rack() { @rack.push(sheet.board) }
  }
}

// The pieces of a sheet that are worth keeping. Each has the sheet's material and grain.
fn leftovers(bench: Bench, saw: Saw, material: Str) -> List<Board> {
  bench.pieces
    .filter(piece => planner.fate(piece, saw) is :leftover)
    .map(piece => Board { material, length: piece.rect.x.size(), width: piece.rect.y.size() })
}

pub spec fn can_be_finished(project: Project, sheet: Size) -> Bool {
  not project.sheets[sheet].is_cut()
    and project.plan(sheet) is :cuts(bench)
    and bench.parts.size > 0
}

// The boards that cutting a sheet leaves.
pub spec fn left_by_cutting(project: Project, sheet: Size) -> [Board] {
  :cuts(bench) = project.plan(sheet) else return []
  bench.pieces.filter(piece => is_useful(piece, project.saw)).map(piece => Board {
    material: project.sheets[sheet].board.material,
    length: piece.rect.x.size(),
    width: piece.rect.y.size(),
  })
}

// Returns what marking a sheet as cut would put on the rack, or fails with why it can't be marked.
pub fn Shop.to_keep_from(self, sheet: Size) -> List<Board> {
  require sheet < @project.sheets.size

  claim succeeds == can_be_finished(@project, sheet)
  claim if succeeds { result == left_by_cutting(@project, sheet) }

  :cuts(bench) = @project.plan(sheet) else fail Refusal.blocked
  if bench.parts.is_empty() { fail Refusal.nothing_to_cut }
  if @project.sheets[sheet].is_cut() { fail Refusal.already_cut }
  leftovers(bench, @project.saw, @project.sheets[sheet].board.material)
}

// Records that a sheet has been sawn up, and puts its leftovers on the rack.
pub fn Shop.finish_sheet(edit self, sheet: Size) {
  require sheet < @project.sheets.size

  // **A sheet's leftovers are kept once.**
  spec was = old @project
  claim succeeds == can_be_finished(was, sheet)
  claim if fails { self == old self }

  // **Just the useful ones go on the rack, each at its true size and with its grain.**
  claim if succeeds { @rack == old @rack + left_by_cutting(was, sheet) }

  claim if succeeds {
    @project.sheets
        == was.sheets.with_item_at(sheet, Sheet { ..was.sheets[sheet], cut_with: was.saw })
      and @project.parts == was.parts
      and @shelved == old @shelved
  }

  kept = @to_keep_from(sheet)
  @project.mark_cut(sheet)
  @rack.append(kept)
}

// Takes a leftover off the rack, and makes it the project's last sheet.
pub fn Shop.use_leftover(edit self, at: Size) {
  require at < @rack.size

  // **A leftover that's in use is no longer on the rack.**
  claim @rack == (old @rack).without(at)
  claim @project.sheets == (old @project).sheets + [Sheet.new((old @rack)[at], :rack)]

  @project.add_sheet(@rack.remove(at), :rack)
}

pub fn Shop.discard_leftover(edit self, at: Size) {
  require at < @rack.size

  claim self == Shop { ..old self, rack: (old @rack).without(at) }

  @rack.remove(at)
}

// Takes a sheet out of the project. If it came from the rack, it goes back there.
pub fn Shop.remove_sheet(edit self, sheet: Size) {
  require sheet < @project.sheets.size

  // **A leftover goes back on the rack only if it hasn't been cut.**
  spec removed = (old @project).sheets[sheet]
  claim fails == removed.is_cut()
  claim if succeeds { @project.sheets == (old @project).sheets.without(sheet) }
  claim @rack
    == if succeeds and removed.origin() is :rack { old @rack + [removed.board] } else { old @rack }

  unused = @project.remove_sheet(sheet)
  if unused.returns_to_rack() { @rack.push(unused.board) }
}
