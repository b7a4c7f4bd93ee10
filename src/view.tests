// A Session runs the view with no terminal.
import ./cut_list
import ./keys {
  backspace, change_part, copy_project, cut_sheet, down, end, escape, laid_out, new_sheet,
  page_down, parts_of, pinwheel, rename_project, right, set_blade, sheet_of, shift_right, shift_tab,
  short_shelves, start_project, three_shelves, with_leftovers,
}
import ./measure
import ./planner { Saw }
import ./sample_shops { scattered_shop }
import ./shop { Shop }
import ./wording

// The program on a screen of 80 by 24.
pub data Screen { app: App, session: ui.Session, text: Text = "" }

fn Screen.new() -> Screen {
  Screen { app: App.new(Shop.new()), session: ui.Session.new((80, 24)) }
}

pub fn Screen.press(edit self, keys: Str) {
  @session.send_keys(keys)
  frame = @session.render((edit provider) => with ui.View = edit provider { show(edit @app) })
  @text = frame.text()
}

// Returns a new shop's screen, after these keys.
pub fn after(keys: Str) -> Screen {
  var screen = Screen.new()
  screen.press(keys)
  screen
}

// Returns what's in the panels on the left, a row at a time.
pub fn left_rows(screen: Str) -> List<Text> {
  screen.lines()
    .filter_map(line => line.split_text("│").get(1).map(row => row.words().list().join(" ")))
}

// Returns the letters of the parts in sight that are marked as blocking the saw.
pub fn Screen.marked(self) -> List<Text> {
  left_rows(@text).filter(row => row.ends_with("!")).map(row => copy row.cut(' ').0)
}

pub fn Screen.part_materials(self) -> Text {
  @app.shop.project.parts.map(part => part.design.material).join(" ")
}

// Returns where each part is on its sheet, in inches.
pub fn Screen.places(self) -> List<Text> {
  @app.shop.project.parts.map(part => {
    spot = part.spot else return "none"
    (x, y) = (measure.show(spot.x, :inches), measure.show(spot.y, :inches))
    "{x}, {y}{if spot.is_turned { " turned" } else { "" }}".replace(`"`, "")
  })
}

// Returns the number of each part's sheet, or 0 if it has none.
pub fn Screen.sheet_numbers(self) -> List<Int> {
  @app.shop.project.parts.map(part => if part.spot is some(spot) { spot.sheet + 1 } else { 0 })
}

pub fn Screen.boards(self) -> List<Text> {
  @app.shop.project.sheets.map(sheet => wording.board(sheet.board, @app.shop.units))
}

pub fn Screen.printed(self) -> Text { cut_list.of(@app.shop.project, @app.shop.units) }

// Returns the lines under the heading that follows the project's name.
pub fn Screen.to_buy(self) -> List<Text> {
  paragraph = copy @printed().split_text("\n\n")[1]
  expect paragraph.starts_with("To buy:\n")
  paragraph.lines()[1..].map(line => copy line.trim())
}

test "the cuts are shown one at a time, with the pieces that are left" {
  var screen = after("{laid_out}c")
  expect screen.text.contains(`Fence at 11". Rip piece 1 (96" × 48")`)
  expect screen.text.contains(`At the fence: piece 2, 96" × 11", with A B C`)
  expect screen.text.contains("uncut 1056 + leftovers 3540 + sawdust 12 = 4608 sq in")
  screen.press(right)
  expect screen.text.contains(`At the fence: part A shelf, 30" × 11"`)
  screen.press("jjjj")
  expect screen.app.step == 4
  expect screen.text.contains("parts 990 + leftovers 3540 + scrap 61 7/8 + sawdust 16 1/8 = 4608")
  screen.press("kkkkkk")
  expect screen.text.contains("uncut 4608 = 4608")
  screen.press(escape)
  expect screen.text.contains("Can be cut")
}

test "t tries another order" {
  expect after("{laid_out}ctt").text.contains(`Fence at 30". Crosscut piece 1`)
}

test "a sheet that can't be cut has no cuts to show" {
  screen = after(each("{new_sheet}{pinwheel}c", "{new_sheet}{pinwheel}{new_sheet}c["))
  expect screen.app.step is none and screen.text.contains("First move the parts")
}

test "a long list of pieces scrolls" {
  var screen = after("{new_sheet}{parts_of(20, "3", "3", name: "leg")}{"\r".repeat(20)}c{end}")
  expect not screen.text.contains("part A leg")
  screen.press(page_down.repeat(3))
  expect screen.text.contains("part A leg")
}

const question = "Mark sheet 1 as cut, and put 2 leftovers on the rack?"

test "d asks first, and only y goes ahead" {
  var screen = after("{short_shelves}c{each("", "k", "j", end)}")
  uncut = copy screen.app.shop
  screen.press("d")
  expect screen.text.contains(question) and screen.text.contains("y yes · n no · Esc close")
  screen.press("d\r")
  expect screen.text.contains(question) and screen.app.shop == uncut
  screen.press(each("n", escape))
  expect screen.app.dialog is none and screen.app.step is not none and screen.app.shop == uncut
  screen.press("y")
  expect screen.app.shop == uncut

  screen.press("dy")
  expect screen.app.dialog is none and screen.app.shop.project.sheets[0].is_cut()
  expect screen.app.shop.rack.map(board => measure.show_size(board.length, board.width, :inches))
    == [`96" × 36 7/8"`, `23 5/8" × 11"`]
  screen.press("d")
  expect screen.app.dialog is none and screen.text.contains("has been cut")
  screen.press("u")
  expect screen.app.shop == uncut
}

test "no other key does anything while d is asking" {
  var screen = after("{new_sheet}{short_shelves}cd")
  (shop, text) = (copy screen.app.shop, copy screen.text)
  expect text.contains("Mark sheet 2 as cut")
  letters =
    List.filled_by(95, at => "{Char(u8(' ' + at))}").filter(key => key != "y" and key != "n")
  for key in letters + ["\r", "\t", backspace, right, down, end, page_down] {
    screen.press(key)
    expect screen.app.shop == shop and screen.text == text
  }
}

test "d refuses an empty sheet without asking" {
  screen = after("{new_sheet}cd")
  expect screen.app.dialog is none and screen.text.contains("no parts on this sheet")
}

test "d keeps the leftovers once, and w takes one off the rack" {
  var screen = after("{laid_out}cdy")
  expect screen.text.contains("1 leftover went on the rack") and screen.text.contains("(cut)")
  screen.press("d")
  expect screen.text.contains("has been cut") and screen.app.shop.rack.size == 1
  screen.press("cw")
  expect screen.text.contains(`plywood 96" × 36 7/8"`)
  screen.press("\r")
  expect screen.text.contains(`Sheet 2 of 2: plywood 96" × 36 7/8"`)
  expect screen.app.shop.rack.is_empty()
  screen.press("X")
  expect screen.text.contains("Sheet 1 of 1") and screen.app.shop.rack.size == 1
}

test "a leftover can be thrown away" {
  expect after("{laid_out}{cut_sheet}wxx\r").text.contains("The rack is empty")
}

test "u undoes each change in turn" {
  expect after("{laid_out}cdyu").app.shop == after(laid_out).app.shop
  var screen = after("{laid_out}cuuuuu")
  expect screen.app.shop == Shop.new() and screen.app.step is none
  screen.press("u")
  expect screen.text.contains("nothing to undo")
}

test "undo goes back 200 changes, and no further" {
  var app = after("{new_sheet}{three_shelves}\r").app, seen = List<Shop>()
  for _ in 0..205 {
    seen.push(app.shop)
    app.slide(:right, is_nudge: true)
  }

  for earlier in reverse seen[5..] {
    app.undo()
    expect app.shop == earlier
  }

  app.undo()
  expect app.shop == seen[5] and app.notice.contains("nothing to undo")
}

test "a second project finds the first one's leftovers" {
  var screen = after("{rename_project("Bookcase")}{laid_out}{cut_sheet}{start_project("Stool")}w\r")
  expect screen.text.contains("Stool") and screen.text.contains(`1 of 1: plywood 96" × 36 7/8"`)
  screen.press("o{down}\r")
  expect screen.text.contains("Bookcase") and screen.text.contains("A shelf")
  screen.press("o{down}x")
  expect screen.text.contains("Deleted Stool") and screen.app.shop.rack.size == 1
  screen.press("x")
  expect screen.text.contains("Bookcase (open)")
}

const cabinet = parts_of(4, "30", "11", "birch")
  + parts_of(2, "72", "11 1/4")
  + parts_of(1, "72", "31 1/2", "lauan")

test "f lays out a project by material, largest part first, and one undo takes it back" {
  var screen = after(cabinet)
  before = copy screen.app.shop
  screen.press("\tf")
  expect screen.text.contains("Placed 7 parts. Took 0 leftovers and added 2 sheets.")
  expect screen.boards() == [`lauan 96" × 48"`, `birch 96" × 48"`]
  expect screen.text.contains("Sheet 1 of 2: lauan") and screen.text.contains("G is lauan")
  expect screen.sheet_numbers() == [2, 2, 2, 2, 2, 2, 1]
  expect screen.places()
    == ["0, 22 3/4", "30 1/8, 22 3/4", "60 1/4, 22 3/4", "0, 33 7/8", "0, 0", "0, 11 3/8", "0, 0"]
  expect screen.to_buy() == [`1 sheet of lauan, 96" × 48"`, `1 sheet of birch, 96" × 48"`]

  screen.press("f")
  expect screen.app.notice == "Every part has a place."
  screen.press("u")
  expect screen.app.shop == before and screen.boards().is_empty()
  expect not screen.printed().contains("To buy:")
}

test "f takes the smallest leftover that can hold a part" {
  var screen = after(with_leftovers("a"))
  before = copy screen.app.shop
  screen.press("f")
  expect screen.app.notice == "Placed 2 parts. Took 1 leftover and added 1 sheet."
  expect screen.boards() == [`plywood 23 5/8" × 11"`, `birch 96" × 48"`]
  expect screen.sheet_numbers() == [1, 2] and screen.places() == ["0, 0 turned", "0, 0"]
  expect screen.app.shop.rack == before.rack[..1]
  expect screen.to_buy() == [`1 sheet of birch, 96" × 48"`]
  screen.press("u")
  expect screen.app.shop == before and before.rack.size == 2

  along = after("{with_leftovers("l")}f")
  expect along.boards()[0] == `plywood 96" × 36 7/8"` and along.places()[0] == "0, 0"
  expect along.app.shop.rack == before.rack[1..]
}

// The first sheet is cut, the second is blocked, and the third has a part on its right.
const half_done = "{new_sheet}{parts_of(1, "90", "44")}\r{cut_sheet}"
  + "{new_sheet}{parts_of(2, "20", "10")}\r\rH"
  + "{new_sheet}{parts_of(1, "40", "10")}\rl"
  + parts_of(1, "5", "3")
  + parts_of(1, "60", "20")

test "f passes over sheets that are cut or blocked, and moves no part" {
  screen = after("{half_done}]f")
  expect screen.app.notice == "Placed 2 parts. Took 0 leftovers and added 0 sheets."
  expect screen.sheet_numbers() == [1, 2, 2, 3, 3, 3] and screen.boards().size == 3
  expect screen.places() == ["0, 0", "0, 0", "19 7/8, 0", "56, 0", "0, 0", "0, 10 1/8"]
  expect (screen.app.selected, screen.app.sheet) == (5, 2)
  expect screen.to_buy() == [`2 sheets of plywood, 96" × 48"`]
}

const baltic = sheet_of("baltic", "60", "60")
  + sheet_of("oak", "96", "48")
  + parts_of(2, "50", "40", "baltic")
  + parts_of(1, "72", "10", name: "shelf")

test "a new sheet is like the last of its material, and a part that's too big adds none" {
  var screen = after("{baltic}f")
  expect screen.text.contains("Placed 2 parts. Took 0 leftovers and added 1 sheet. Too big: C.")
  expect screen.boards() == [`baltic 60" × 60"`, `oak 96" × 48"`, `baltic 60" × 60"`]
  expect screen.sheet_numbers() == [1, 3, 0]
  expect screen.to_buy() == [`2 sheets of baltic, 60" × 60"`]
  expect screen.printed().ends_with("Not on any sheet:\n" + `  C shelf, 72" × 10", baltic` + "\n")

  screen.press("\t]f")
  expect screen.app.notice == "Placed 0 parts. Took 0 leftovers and added 0 sheets. Too big: C."
  expect (screen.app.selected, screen.app.sheet) == (1, 1)
  screen.press("u")
  expect screen.app.shop == after(baltic).app.shop
}

test "the notice names five parts that are too big, in the list's order, and counts the rest" {
  (count, ending) = each(
    (1, "A, C."),
    (4, "A, C, D, E, F."),
    (5, "A, C, D, E, F and 1 more."),
    (7, "A, C, D, E, F and 3 more."),
  )
  screen =
    after(parts_of(1, "97", "1") + parts_of(1, "96", "48") + parts_of(count, "9", "49") + "f")
  expect screen.app.notice == "Placed 1 part. Took 0 leftovers and added 1 sheet. Too big: {ending}"
}

test "in millimeters, f adds sheets of 2440 by 1220" {
  screen = after("m{parts_of(5, "1200", "600")}f")
  expect screen.boards() == ["plywood 2440mm × 1220mm", "plywood 2440mm × 1220mm"]
  expect screen.sheet_numbers() == [1, 1, 1, 1, 2]
  expect screen.to_buy() == ["2 sheets of plywood, 2440mm × 1220mm"]
}

test "300 shelves fill 25 sheets that can all be cut" {
  project = after("{parts_of(300, "30", "11", "birch")}f").app.shop.project
  expect project.sheets.size == 25
  for sheet in 0..25 {
    expect project.plan(sheet) is :cuts(bench) and bench.parts.size == 12
  }
}

test "f does nothing with no parts, in a dialog or while the cuts are shown" {
  screen = after("f")
  expect screen.text.contains("no parts yet") and screen.app.shop == Shop.new()
  keys = "{new_sheet}{three_shelves}\r{each("c", "?", "w", "o", "e")}"
  expect after("{keys}f").app.shop == after(keys).app.shop
}

test "the hint line and ? mention f, and fit on the screen" {
  expect after("").text.contains(layout_view.hint) and layout_view.hint.contains("f fill")
  expect after("?").text.contains("fill the sheets") and after("?").text.contains("Esc close")
}

// Three sheets that differ, each with a part that differs.
const three_sheets = "{sheet_of("oak", "60", "30")}{parts_of(1, "20", "10", name: "top")}\r"
  + "{sheet_of("ash", "70", "40")}{parts_of(1, "21", "11", "ash", name: "side")}\r"
  + "{sheet_of("elm", "80", "50")}{parts_of(1, "22", "12", "elm", name: "back")}\r"

fn Screen.materials(self) -> Text {
  @app.shop.project.sheets.map(sheet => sheet.board.material).join(" ")
}

test "the keys act on the sheet that's shown" {
  var screen = after("{three_sheets}[c")
  expect screen.text.contains(`piece 1 (70" × 40")`)
  screen.press("t")
  expect screen.app.shop.project.sheets.map(sheet => Int(sheet.order)) == [0, 1, 0]
  screen.press("d")
  expect screen.text.contains("Mark sheet 2 as cut")
  screen.press("y")
  expect screen.app.shop.project.sheets.map(sheet => sheet.is_cut()) == [false, true, false]
  expect screen.app.shop.rack.map(board => board.material) == ["ash", "ash"]
  screen.press("]")
  expect screen.text.contains(`piece 1 (80" × 50")`)
  expect after("{three_sheets}[X").materials() == "oak elm"
}

test "the keys act on the leftover that's selected" {
  stocked = "{three_sheets}cdy[dy[dyc"
  rack = after(stocked).app.shop.rack
  expect rack.size == 6

  row = each(0..6)
  (used, discarded) =
    (after("{stocked}w{down.repeat(row)}\r"), after("{stocked}w{down.repeat(row)}x"))
  expect used.app.shop.project.sheets[3].board == rack[row]
  expect used.app.shop.rack == rack[..row] + rack[row + 1..]
  expect discarded.app.shop.rack == used.app.shop.rack
}

test "the keys act on the project that's selected" {
  listed = "{start_project("Stool")}{start_project("Desk")}{start_project("Bed")}o{down}{down}"
  expect after("{listed}\r").app.shop.project.name == "Stool"
  expect after("{listed}x").app.shop.shelved.map(project => project.name) == ["Desk", "My project"]
}

// Returns the rows of the list of projects, as `o` shows them.
fn Screen.project_list(edit self) -> List<Text> {
  @press("o")
  rows = @text.lines().map(line => copy line)
  @press(escape)
  title = rows.find_where(row => row.contains("Projects")) else panic("the list is open")
  left = rows[title].cut_text("╭ Projects").0.char_count()
  rows[title + 1..].first_items(@app.shop.shelved.size + 1)
    .map(row => row.char_list()[left + 1..].map(char => "{char}").join(""))
    .map(row => copy row.cut_text("│").0.trim())
}

test "c copies a project with its layout, and opens the copy at its first part and sheet" {
  var screen = after(
    parts_of(4, "30", "11", "birch")
      + parts_of(1, "72", "31 1/2", "lauan")
      + "f{parts_of(1, "10", "10")}]ct{escape}"
  )
  (before, list) = (copy screen.app.shop, screen.printed())
  screen.press("oc")
  expect screen.text.contains("My project copy") and screen.app.shop == before
  screen.press("\r")
  expect screen.app.shop.project.name == "My project copy" and screen.app.dialog is none
  expect screen.app.notice == "Copied My project." and screen.text.contains("Copied My project.")
  expect screen.text.contains("A is birch") and screen.text.contains("Sheet 1 of 2: lauan")
  expect screen.sheet_numbers() == [2, 2, 2, 2, 1, 0]
  expect screen.places() == ["0, 0", "30 1/8, 0", "60 1/4, 0", "0, 11 1/8", "0, 0", "none"]
  expect screen.app.shop.project.sheets.map(sheet => Int(sheet.order)) == [0, 1]
  expect screen.printed() == "My project copy" + list.trim_prefix("My project")

  screen.press("u")
  expect screen.app.shop == before and (screen.app.selected, screen.app.sheet) == (5, 1)
}

test "a copy of a cut sheet has to be bought, and can be changed and cut again" {
  var screen = after("{short_shelves}{cut_sheet}")
  before = copy screen.app.shop
  expect before.rack.map(board => measure.show_size(board.length, board.width, :inches))
    == [`96" × 36 7/8"`, `23 5/8" × 11"`]
  screen.press(copy_project("Second"))
  expect screen.app.shop.project.name == "Second" and screen.app.shop.rack == before.rack
  expect screen.to_buy() == [`1 sheet of plywood, 96" × 48"`]
  screen.press(backspace)
  expect screen.sheet_numbers() == [0, 1, 1]
  screen.press("u")
  expect screen.sheet_numbers() == [1, 1, 1]
  screen.press(cut_sheet)
  expect screen.app.shop.rack == before.rack + before.rack

  screen.press("o{down}\r{backspace}")
  expect screen.text.contains("That sheet has been cut")
  expect screen.app.shop.project == before.project and not screen.printed().contains("To buy:")
}

test "a copy uses the blade that its original is set to now, even where another cut it" {
  var screen = after("{short_shelves}{cut_sheet}")
  list = screen.printed()
  screen.press("{set_blade("1/4")}{copy_project()}")
  expect screen.places() == ["0, 0", "24 1/8, 0", "48 1/4, 0"]
  expect screen.text.contains(`blade 1/4"`) and screen.text.contains("Can't be cut")
  expect screen.marked() == ["A", "B"]

  screen.press("o{down}\r")
  expect screen.printed() == list and list.contains(`Blade 1/8"`)
}

test "c copies a project that isn't open, with its own saw, and one undo takes the copy away" {
  var screen = after(
    rename_project("One")
      + set_blade("3/32", "4")
      + start_project("Two")
      + set_blade("1/8", "6")
      + start_project("Three")
      + "o"
      + down
      + down
      + "c\r"
  )
  expect screen.app.notice == "Copied One."
  expect screen.project_list() == ["One copy (open)", "Three", "Two", "One"]
  project = screen.app.shop.project
  expect project.parts.is_empty() and project.sheets.is_empty()
  expect project.saw == Saw { kerf: 3 * measure.inch / 32, min_leftover: 4 * measure.inch }
  screen.press("u")
  expect screen.project_list() == ["Three (open)", "Two", "One"]
}

test "Esc copies nothing, and a copy may have its original's name" {
  var screen = after("ocSpare{escape}")
  expect screen.app.dialog is none and screen.app.shop == Shop.new()
  screen.press("u")
  expect screen.text.contains("There's nothing to undo.")
  screen.press(copy_project("My project"))
  expect screen.project_list() == ["My project (open)", "My project"]
}

test "the list of projects mentions c on every row" {
  expect after("{start_project("Stool")}o").text.contains("n new · c copy · e rename · Esc close")
  expect after("{start_project("Stool")}o{down}").text
    .contains("Enter open · n new · c copy · x delete · Esc close")
}

test "a copy says to buy a sheet where its original used a leftover" {
  var screen = after("{with_leftovers("a")}f{each("", cut_sheet)}")
  (rack, places) = (copy screen.app.shop.rack, screen.places())
  screen.press(copy_project())
  expect screen.text.contains("Copied Stool. It has a new sheet in place of each leftover.")
  expect screen.to_buy() == [`1 sheet of plywood, 23 5/8" × 11"`, `1 sheet of birch, 96" × 48"`]
  expect screen.places() == places and screen.app.shop.rack == rack
  screen.press("X")
  expect screen.boards() == [`birch 96" × 48"`] and screen.app.shop.rack == rack
}

test "f and s don't take a leftover's size for a new sheet, in a copy or in a copy of that" {
  copied = short_shelves
    + cut_sheet
    + "w"
    + down
    + "\r"
    + parts_of(1, "20", "10")
    + "\r"
    + copy_project().repeat(each(1, 2))
  boards: List<Text> = [`plywood 96" × 48"`, `plywood 23 5/8" × 11"`, `plywood 96" × 48"`]
  filled = after("{copied}{parts_of(1, "90", "40")}f")
  expect filled.app.notice == "Placed 1 part. Took 0 leftovers and added 1 sheet."
  expect filled.boards() == boards and after("{copied}{new_sheet}").boards() == boards
}

// Returns the layout, the uncut sheet and then each cut, on a screen that's wide enough for every
// line.
fn tour(shop: Shop) -> List<Text> {
  var screen = Screen { app: App.new(shop), session: ui.Session.new((180, 80)) }
  screen.press("")
  var seen: List<Text> = [screen.text]
  screen.press("ck")
  while screen.text != seen[seen.size - 1] {
    seen.push(screen.text)
    screen.press("j")
  }

  seen
}

test "the screen gives each step, and the pieces that it leaves, as the printed list does" (
  seed: u64,
) {
  shop = scattered_shop(seed)
  (shown, list) = (tour(shop)[2..].map(text => copy text), cut_list.of(shop.project, shop.units))
  printed = list.split_text("\n\n").filter(paragraph => paragraph.contains("Fence at"))
  expect shown.size == printed.size

  var pieces = List<Text>()
  for done, step in printed {
    [instruction, fenced, beyond] =
      step.lines()[..3].map(line => copy line[4..]) else panic("a step has three lines")
    for line in [instruction, fenced, beyond] { expect shown[done].contains(line) }

    // The list of cuts comes first, and has the step's kind, piece and fence setting.
    (fence, some(action)) =
      instruction.trim_prefix("Fence at ").cut_text(". ") else panic("it has two sentences")
    [kind, _, number, ..] = action.words().list() else panic("it names a piece")
    rows = left_rows(shown[done]).filter(row => not row.is_empty())
    expect rows[done] == "{done + 1} {kind} {number} {fence}"

    // Below it is every piece that's left, with the newest first.
    pieces.retain(piece => not piece.starts_with("piece {number},"))
    pieces.push(fenced.trim_prefix("At the fence: "))
    if beyond != "Beyond: only sawdust" { pieces.push(beyond.trim_prefix("Beyond: ")) }
    expect rows[printed.size..] == pieces.reversed()
  }

  expect shown[shown.size - 1].contains(list.lines().last() else panic("the areas come last"))
}

test "a cut sheet's screens don't change with the saw" (seed: u64, later: Saw) {
  var shop = scattered_shop(seed)
  shop.finish_sheet(0)
  before = tour(shop)
  shop.project.saw = later
  expect tour(shop) == before
}

test "a cut sheet keeps its blade, and its leftovers aren't called scrap later" {
  screen = after("{laid_out}{cut_sheet}{set_blade("1/4", "40")}c")
  expect screen.app.shop.project.saw.min_leftover == 40 * measure.inch
  expect screen.text.contains(`Beyond: leftover 3, 96" × 36 7/8"`)
    and not screen.text.contains("scrap")
}

// Single keys seldom get through a form, so the generated test types these.
const phrases: List<Text> = [
  new_sheet,
  three_shelves,
  parts_of(2, "20", "9", grain: "a"),
  parts_of(1, "9", "20", grain: "w"),
  "\r",
  "\r",
  "\r\r",
  "\t",
  "f",
  "h",
  "j",
  "k",
  "l",
  "H",
  "J",
  "r",
  backspace,
  change_part(length: "50", grain: "a"),
  change_part(material: "OAK"),
  parts_of(1, "30", "20", "oak"),
  sheet_of("oak"),
  "x",
  "X",
  "[",
  "]",
  "c",
  cut_sheet,
  cut_sheet,
  "t",
  "d",
  "y",
  "n",
  "w\r",
  "w\r",
  "wx",
  set_blade("1/4"),
  "m",
  "u",
  start_project(),
  copy_project(),
  "o{down}c\r",
  "o{down}\r",
  "o{down}x",
  "?",
  escape,
  escape,
]

test "no keys break the screen or lose the selection" (choices: List<u8>, columns: u8, rows: u8) {
  var screen = after(laid_out)
  screen.session.resize((Int(columns % 100), Int(rows % 40)))
  for choice in choices.first_items(60) {
    screen.press(phrases[choice % phrases.size])
    shop = screen.app.shop
    expect screen.app.selected < max(shop.project.parts.size, 1)
    expect screen.app.sheet < max(shop.project.sheets.size, 1)
  }
}
