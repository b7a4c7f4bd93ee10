// Marking a sheet as cut, and using the leftovers that it puts on the rack.
import ../keys {
  backspace, change_part, cut_sheet, down, end, escape, laid_out, new_sheet, page_down, parts_of,
  right, sheet_of, short_shelves,
}
import ../measure
import ../view { Screen, after }

const question = "Mark sheet 1 as cut, and put 2 leftovers on the rack?"

test "d asks first, and only y goes ahead" {
  var screen = after("{short_shelves}c{each("", "k", "j", end)}")
  uncut = copy screen.app.shop
  screen.press("d")
  expect screen.text.contains(question) and screen.text.contains("y yes · n no · Esc close")
  screen.press("d\r")
  expect screen.text.contains(question) and screen.app.shop == uncut
  screen.press(each("n", escape))
  expect screen.app.dialog is none and screen.app.step is not none and screen.app.shop == uncut
  screen.press("y")
  expect screen.app.shop == uncut

  screen.press("dy")
  expect screen.app.dialog is none and screen.app.shop.project.sheets[0].is_cut()
  expect screen.app.shop.rack.map(board => measure.show_size(board.length, board.width, :inches))
    == [`96" × 36 7/8"`, `23 5/8" × 11"`]
  screen.press("d")
  expect screen.app.dialog is none and screen.text.contains("has been cut")
  screen.press("u")
  expect screen.app.shop == uncut
}

test "no other key does anything while d is asking" {
  var screen = after("{new_sheet}{short_shelves}cd")
  (shop, text) = (copy screen.app.shop, copy screen.text)
  expect text.contains("Mark sheet 2 as cut")
  letters =
    List.filled_by(95, at => "{Char(u8(' ' + at))}").filter(key => key != "y" and key != "n")
  for key in letters + ["\r", "\t", backspace, right, down, end, page_down] {
    screen.press(key)
    expect screen.app.shop == shop and screen.text == text
  }
}

test "d refuses an empty sheet without asking" {
  screen = after("{new_sheet}cd")
  expect screen.app.dialog is none and screen.text.contains("no parts on this sheet")
}

test "d keeps the leftovers once, and w takes one off the rack" {
  var screen = after("{laid_out}cdy")
  expect screen.text.contains("1 leftover went on the rack") and screen.text.contains("(cut)")
  screen.press("d")
  expect screen.text.contains("has been cut") and screen.app.shop.rack.size == 1
  screen.press("cw")
  expect screen.text.contains(`plywood 96" × 36 7/8"`)
  screen.press("\r")
  expect screen.text.contains(`Sheet 2 of 2: plywood 96" × 36 7/8"`)
  expect screen.app.shop.rack.is_empty()
  screen.press("X")
  expect screen.text.contains("Sheet 1 of 1") and screen.app.shop.rack.size == 1
}

test "changing a part of a cut sheet closes the form, is refused, and leaves nothing to undo" {
  var screen = after("{parts_of(3, "24", "11")}fcdy{escape}")
  cut = copy screen.app.shop
  screen.press(change_part(length: "20"))
  expect screen.app.dialog is none and screen.app.shop == cut
  expect screen.text.contains("That sheet has been cut, so it and its parts can't change.")
  expect screen.text.contains(`A part 24" × 11"`)
  screen.press("u")
  expect not screen.app.shop.project.sheets[0].is_cut() and screen.app.shop.rack.is_empty()
}

test "a leftover can be thrown away" {
  expect after("{laid_out}{cut_sheet}wxx\r").text.contains("The rack is empty")
}

// Three sheets that differ, each with a part that differs.
const three_sheets = "{sheet_of("oak", "60", "30")}{parts_of(1, "20", "10", name: "top")}\r"
  + "{sheet_of("ash", "70", "40")}{parts_of(1, "21", "11", "ash", name: "side")}\r"
  + "{sheet_of("elm", "80", "50")}{parts_of(1, "22", "12", "elm", name: "back")}\r"

fn Screen.sheet_materials(self) -> Text {
  @app.shop.project.sheets.map(sheet => sheet.board.material).join(" ")
}

test "the keys act on the sheet that's shown" {
  var screen = after("{three_sheets}[c")
  expect screen.text.contains(`piece 1 (70" × 40")`)
  screen.press("t")
  expect screen.app.shop.project.sheets.map(sheet => Int(sheet.order)) == [0, 1, 0]
  screen.press("d")
  expect screen.text.contains("Mark sheet 2 as cut")
  screen.press("y")
  expect screen.app.shop.project.sheets.map(sheet => sheet.is_cut()) == [false, true, false]
  expect screen.app.shop.rack.map(board => board.material) == ["ash", "ash"]
  screen.press("]")
  expect screen.text.contains(`piece 1 (80" × 50")`)
  expect after("{three_sheets}[X").sheet_materials() == "oak elm"
}

test "the keys act on the leftover that's selected" {
  stocked = "{three_sheets}cdy[dy[dyc"
  rack = after(stocked).app.shop.rack
  expect rack.size == 6

  row = each(0..6)
  (used, discarded) =
    (after("{stocked}w{down.repeat(row)}\r"), after("{stocked}w{down.repeat(row)}x"))
  expect used.app.shop.project.sheets[3].board == rack[row]
  expect used.app.shop.rack == rack[..row] + rack[row + 1..]
  expect discarded.app.shop.rack == used.app.shop.rack
}
