// The list of projects, and copying one.
import ../keys {
  backspace, copy_project, cut_sheet, delete, down, escape, laid_out, new_sheet, parts_of,
  rename_project, set_blade, short_shelves, start_project, with_leftovers,
}
import ../measure
import ../planner { Saw }
import ../shop { Shop }
import ../view { Screen, after }

// Returns the rows of the list of projects, as `o` shows them.
fn Screen.project_list(edit self) -> List<Text> {
  @press("o")
  rows = @text.lines().map(line => copy line)
  @press(escape)
  title = rows.find_where(row => row.contains("Projects")) else panic("the list is open")
  left = rows[title].cut_text("╭ Projects").0.char_count()
  rows[title + 1..].first_items(@app.shop.shelved.size + 1)
    .map(row => row.char_list()[left + 1..].map(char => "{char}").join(""))
    .map(row => copy row.cut_text("│").0.trim())
}

test "the keys act on the project that's selected" {
  listed = "{start_project("Stool")}{start_project("Desk")}{start_project("Bed")}o{down}{down}"
  expect after("{listed}\r").app.shop.project.name == "Stool"
  expect after("{listed}x").app.shop.shelved.map(project => project.name) == ["Desk", "My project"]
}

test "x spares the open project, e renames no other, and undo puts a deleted one back in its row" {
  var screen = after("{start_project("Two")}{start_project("Three")}o")
  for (key, row) in [("x", 0), ("e", 1)] {
    (shop, text) = (copy screen.app.shop, copy screen.text)
    screen.press(key)
    expect screen.app.shop == shop and screen.text == text and screen.app.dialog == :projects(row)
    screen.press(down)
  }

  screen.press("x")
  expect screen.text.contains("Deleted My project. To get it back, press Esc and then u.")
  screen.press(escape)
  screen.press("u")
  expect screen.project_list() == ["Three (open)", "Two", "My project"]
}

test "a second project finds the first one's leftovers" {
  var screen = after("{rename_project("Bookcase")}{laid_out}{cut_sheet}{start_project("Stool")}w\r")
  expect screen.text.contains("Stool") and screen.text.contains(`1 of 1: plywood 96" × 36 7/8"`)
  screen.press("o{down}\r")
  expect screen.text.contains("Bookcase") and screen.text.contains("A shelf")
  screen.press("o{down}x")
  expect screen.text.contains("Deleted Stool") and screen.app.shop.rack.size == 1
  screen.press("x")
  expect screen.text.contains("Bookcase (open)")
}

test "the list of projects mentions c on every row" {
  expect after("{start_project("Stool")}o").text.contains("n new · c copy · e rename · Esc close")
  expect after("{start_project("Stool")}o{down}").text
    .contains("Enter open · n new · c copy · x delete · Esc close")
}

test "c copies a project with its layout, and opens the copy at its first part and sheet" {
  var screen = after(
    parts_of(4, "30", "11", "birch")
      + parts_of(1, "72", "31 1/2", "lauan")
      + "f{parts_of(1, "10", "10")}]ct{escape}"
  )
  (before, list) = (copy screen.app.shop, screen.printed())
  screen.press("oc")
  expect screen.text.contains("My project copy") and screen.app.shop == before
  screen.press("\r")
  expect screen.app.shop.project.name == "My project copy" and screen.app.dialog is none
  expect screen.app.notice == "Copied My project." and screen.text.contains("Copied My project.")
  expect screen.text.contains("A is birch") and screen.text.contains("Sheet 1 of 2: lauan")
  expect screen.sheet_numbers() == [2, 2, 2, 2, 1, 0]
  expect screen.places() == ["0, 0", "30 1/8, 0", "60 1/4, 0", "0, 11 1/8", "0, 0", "none"]
  expect screen.app.shop.project.sheets.map(sheet => Int(sheet.order)) == [0, 1]
  expect screen.printed() == "My project copy" + list.trim_prefix("My project")

  screen.press("u")
  expect screen.app.shop == before and (screen.app.selected, screen.app.sheet) == (5, 1)
}

test "c copies a project that isn't open, with its own saw, and one undo takes the copy away" {
  var screen = after(
    rename_project("One")
      + set_blade("3/32", "4")
      + start_project("Two")
      + set_blade("1/8", "6")
      + start_project("Three")
      + "o"
      + down
      + down
      + "c\r"
  )
  expect screen.app.notice == "Copied One."
  expect screen.project_list() == ["One copy (open)", "Three", "Two", "One"]
  project = screen.app.shop.project
  expect project.parts.is_empty() and project.sheets.is_empty()
  expect project.saw == Saw { kerf: 3 * measure.inch / 32, min_leftover: 4 * measure.inch }
  screen.press("u")
  expect screen.project_list() == ["Three (open)", "Two", "One"]
}

test "Esc copies nothing, and a copy may have its original's name" {
  var screen = after("ocSpare{escape}")
  expect screen.app.dialog is none and screen.app.shop == Shop.new()
  screen.press("u")
  expect screen.text.contains("There's nothing to undo.")
  screen.press(copy_project("My project"))
  expect screen.project_list() == ["My project (open)", "My project"]
}

test "a copy of a cut sheet has to be bought, and can be changed and cut again" {
  var screen = after("{short_shelves}{cut_sheet}")
  before = copy screen.app.shop
  expect before.rack.map(board => measure.show_size(board.length, board.width, :inches))
    == [`96" × 36 7/8"`, `23 5/8" × 11"`]
  screen.press(copy_project("Second"))
  expect screen.app.shop.project.name == "Second" and screen.app.shop.rack == before.rack
  expect screen.to_buy() == [`1 sheet of plywood, 96" × 48"`]
  screen.press(backspace)
  expect screen.sheet_numbers() == [0, 1, 1]
  screen.press("u")
  expect screen.sheet_numbers() == [1, 1, 1]
  screen.press(cut_sheet)
  expect screen.app.shop.rack == before.rack + before.rack

  screen.press("o{down}\r{backspace}")
  expect screen.text.contains("That sheet has been cut")
  expect screen.app.shop.project == before.project and not screen.printed().contains("To buy:")
}

test "a copy uses the blade that its original is set to now, even where another cut it" {
  var screen = after("{short_shelves}{cut_sheet}")
  list = screen.printed()
  screen.press("{set_blade("1/4")}{copy_project()}")
  expect screen.places() == ["0, 0", "24 1/8, 0", "48 1/4, 0"]
  expect screen.text.contains(`blade 1/4"`) and screen.text.contains("Can't be cut")
  expect screen.marked() == ["A", "B"]

  screen.press("o{down}\r")
  expect screen.printed() == list and list.contains(`Blade 1/8"`)
}

test "a copy says to buy a sheet where its original used a leftover" {
  var screen = after("{with_leftovers("a")}f{each("", cut_sheet)}")
  (rack, places) = (copy screen.app.shop.rack, screen.places())
  screen.press(copy_project())
  expect screen.text.contains("Copied Stool. It has a new sheet in place of each leftover.")
  expect screen.to_buy() == [`1 sheet of plywood, 23 5/8" × 11"`, `1 sheet of birch, 96" × 48"`]
  expect screen.places() == places and screen.app.shop.rack == rack
  screen.press("X")
  expect screen.boards() == [`birch 96" × 48"`] and screen.app.shop.rack == rack
}

test "f and s don't take a leftover's size for a new sheet, in a copy or in a copy of that" {
  copied = short_shelves
    + cut_sheet
    + "w"
    + down
    + "\r"
    + parts_of(1, "20", "10")
    + "\r"
    + copy_project().repeat(each(1, 2))
  boards: List<Text> = [`plywood 96" × 48"`, `plywood 23 5/8" × 11"`, `plywood 96" × 48"`]
  filled = after("{copied}{parts_of(1, "90", "40")}f")
  expect filled.app.notice == "Placed 1 part. Took 0 leftovers and added 1 sheet."
  expect filled.boards() == boards and after("{copied}{new_sheet}").boards() == boards
}
