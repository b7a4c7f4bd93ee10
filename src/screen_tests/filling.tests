// Filling the sheets with f.
import ../keys { cut_sheet, new_sheet, parts_of, sheet_of, three_shelves, with_leftovers }
import ../layout_view
import ../shop { Shop }
import ../view { after }

const cabinet = parts_of(4, "30", "11", "birch")
  + parts_of(2, "72", "11 1/4")
  + parts_of(1, "72", "31 1/2", "lauan")

test "f lays out a project by material, largest part first, and one undo takes it back" {
  var screen = after(cabinet)
  before = copy screen.app.shop
  screen.press("\tf")
  expect screen.text.contains("Placed 7 parts. Took 0 leftovers and added 2 sheets.")
  expect screen.boards() == [`lauan 96" × 48"`, `birch 96" × 48"`]
  expect screen.text.contains("Sheet 1 of 2: lauan") and screen.text.contains("G is lauan")
  expect screen.sheet_numbers() == [2, 2, 2, 2, 2, 2, 1]
  expect screen.places()
    == ["0, 22 3/4", "30 1/8, 22 3/4", "60 1/4, 22 3/4", "0, 33 7/8", "0, 0", "0, 11 3/8", "0, 0"]
  expect screen.to_buy() == [`1 sheet of lauan, 96" × 48"`, `1 sheet of birch, 96" × 48"`]

  screen.press("f")
  expect screen.app.notice == "Every part has a place."
  screen.press("u")
  expect screen.app.shop == before and screen.boards().is_empty()
  expect not screen.printed().contains("To buy:")
}

test "f takes the smallest leftover that can hold a part" {
  var screen = after(with_leftovers("a"))
  before = copy screen.app.shop
  screen.press("f")
  expect screen.app.notice == "Placed 2 parts. Took 1 leftover and added 1 sheet."
  expect screen.boards() == [`plywood 23 5/8" × 11"`, `birch 96" × 48"`]
  expect screen.sheet_numbers() == [1, 2] and screen.places() == ["0, 0 turned", "0, 0"]
  expect screen.app.shop.rack == before.rack[..1]
  expect screen.to_buy() == [`1 sheet of birch, 96" × 48"`]
  screen.press("u")
  expect screen.app.shop == before and before.rack.size == 2

  along = after("{with_leftovers("l")}f")
  expect along.boards()[0] == `plywood 96" × 36 7/8"` and along.places()[0] == "0, 0"
  expect along.app.shop.rack == before.rack[1..]
}

// The first sheet is cut, the second is blocked, and the third has a part on its right.
const half_done = "{new_sheet}{parts_of(1, "90", "44")}\r{cut_sheet}"
  + "{new_sheet}{parts_of(2, "20", "10")}\r\rH"
  + "{new_sheet}{parts_of(1, "40", "10")}\rl"
  + parts_of(1, "5", "3")
  + parts_of(1, "60", "20")

test "f passes over sheets that are cut or blocked, and moves no part" {
  screen = after("{half_done}]f")
  expect screen.app.notice == "Placed 2 parts. Took 0 leftovers and added 0 sheets."
  expect screen.sheet_numbers() == [1, 2, 2, 3, 3, 3] and screen.boards().size == 3
  expect screen.places() == ["0, 0", "0, 0", "19 7/8, 0", "56, 0", "0, 0", "0, 10 1/8"]
  expect (screen.app.selected, screen.app.sheet) == (5, 2)
  expect screen.to_buy() == [`2 sheets of plywood, 96" × 48"`]
}

const baltic = sheet_of("baltic", "60", "60")
  + sheet_of("oak", "96", "48")
  + parts_of(2, "50", "40", "baltic")
  + parts_of(1, "72", "10", name: "shelf")

test "a new sheet is like the last of its material, and a part that's too big adds none" {
  var screen = after("{baltic}f")
  expect screen.text.contains("Placed 2 parts. Took 0 leftovers and added 1 sheet. Too big: C.")
  expect screen.boards() == [`baltic 60" × 60"`, `oak 96" × 48"`, `baltic 60" × 60"`]
  expect screen.sheet_numbers() == [1, 3, 0]
  expect screen.to_buy() == [`2 sheets of baltic, 60" × 60"`]
  expect screen.printed().ends_with("Not on any sheet:\n" + `  C shelf, 72" × 10", baltic` + "\n")

  screen.press("\t]f")
  expect screen.app.notice == "Placed 0 parts. Took 0 leftovers and added 0 sheets. Too big: C."
  expect (screen.app.selected, screen.app.sheet) == (1, 1)
  screen.press("u")
  expect screen.app.shop == after(baltic).app.shop
}

test "the notice names five parts that are too big, in the list's order, and counts the rest" {
  (count, ending) = each(
    (1, "A, C."),
    (4, "A, C, D, E, F."),
    (5, "A, C, D, E, F and 1 more."),
    (7, "A, C, D, E, F and 3 more."),
  )
  screen =
    after(parts_of(1, "97", "1") + parts_of(1, "96", "48") + parts_of(count, "9", "49") + "f")
  expect screen.app.notice == "Placed 1 part. Took 0 leftovers and added 1 sheet. Too big: {ending}"
}

test "in millimeters, f adds sheets of 2440 by 1220" {
  screen = after("m{parts_of(5, "1200", "600")}f")
  expect screen.boards() == ["plywood 2440mm × 1220mm", "plywood 2440mm × 1220mm"]
  expect screen.sheet_numbers() == [1, 1, 1, 1, 2]
  expect screen.to_buy() == ["2 sheets of plywood, 2440mm × 1220mm"]
}

test "300 shelves fill 25 sheets that can all be cut" {
  project = after("{parts_of(300, "30", "11", "birch")}f").app.shop.project
  expect project.sheets.size == 25
  for sheet in 0..25 {
    expect project.plan(sheet) is :cuts(bench) and bench.parts.size == 12
  }
}

test "f does nothing with no parts, in a dialog or while the cuts are shown" {
  screen = after("f")
  expect screen.text.contains("no parts yet") and screen.app.shop == Shop.new()
  keys = "{new_sheet}{three_shelves}\r{each("c", "?", "w", "o", "e")}"
  expect after("{keys}f").app.shop == after(keys).app.shop
}

test "the hint line and ? mention f, and fit on the screen" {
  expect after("").text.contains(layout_view.hint) and layout_view.hint.contains("f fill")
  expect after("?").text.contains("fill the sheets") and after("?").text.contains("Esc close")
}
