// Selecting and moving parts, and what the layout screen says of them.
import ../keys {
  backspace, laid_out, new_sheet, parts_of, pinwheel, right, set_blade, sheet_of, shift_right,
  shift_tab, three_shelves,
}
import ../view { Screen, after }

test "Tab goes round the parts" {
  expect after("{parts_of(3, "1", "1")}\t").app.selected == 1
  expect after("{parts_of(3, "1", "1")}{shift_tab}").app.selected == 2
  expect after("\t").app.selected == 0
}

test "x deletes a part, and the selection stays on the list" {
  expect after("{laid_out}x").app.selected == 1
  expect after("{laid_out}xxxx").text.contains("no parts yet")
}

test "x only shows a part that's on another sheet, and a second x deletes it" {
  var screen = after("{parts_of(1, "30", "11")}f{new_sheet}x")
  expect screen.text.contains("Sheet 1 of 2") and screen.sheet_numbers() == [1]
  expect screen.text.contains("A is on this sheet. Press the key again to go ahead.")
  screen.press("x")
  expect screen.app.shop.project.parts.is_empty()
}

test "an arrow jumps to the next stop, and with Shift it nudges" {
  expect after("{new_sheet}{three_shelves}\r{each(right, "l")}").text.contains(`at 66", 0"`)
  expect after("{new_sheet}{three_shelves}\r{each(shift_right, "L")}").text.contains(`at 1/4", 0"`)
}

test "a nudge is 5 mm in millimeters, and a quarter of an inch in inches" {
  var screen = after("m{parts_of(1, "600", "300")}fLLJ")
  expect screen.text.contains("sheet 1 at 10mm, 5mm")
  screen.press("mL")
  expect screen.text.contains("sheet 1 at 16.35mm, 5mm")
}

test "a part moves to the sheet that's shown, and never slides out of sight" {
  var screen = after("{new_sheet}{three_shelves}\r{new_sheet}{right}")
  expect screen.text.contains("Sheet 1 of 2") and screen.text.contains(`sheet 1 at 0", 0"`)
  screen.press("]\r")
  expect screen.text.contains(`sheet 2 at 0", 0"`)
  screen.press(backspace)
  expect screen.text.contains("not placed")
}

test "a key that can't act says why, until the next key" {
  expect after(each("\r", "r", right)).text.contains("no parts yet")
  expect after("{three_shelves}\r").text.contains("no sheets yet")
  expect after("{new_sheet}{three_shelves}\rr").text.contains("across its grain")
  expect after("{new_sheet}{three_shelves}\rrj").app.notice.is_empty()
}

test "? lists the keys" { expect after("?").text.contains("inches or millimeters") }

test "the selected part's material is shown, however long its description is" {
  var screen = after(
    new_sheet
      + parts_of(1, "30 11/16", "11 1/2", name: "shelf")
      + "\r"
      + parts_of(1, "9", "9", "1/4 lauan")
  )
  expect screen.text.contains("B is 1/4 lauan")
  screen.press("\tLJ")
  expect screen.text.contains("A is plywood") and not screen.text.contains("lauan")
  expect screen.text.contains(`sheet 1 at 1/4", 1/4"`)
}

test "the grain's direction and the blade are given for a sheet of any shape" {
  (length, width) = each((96, 48), (60, 60), (12, 48))
  expect after(sheet_of(length: "{length}", width: "{width}")).text.contains(`↔ grain · blade 1/8"`)
}

// Returns what's in the panel on the right.
fn Screen.right_pane(self) -> Text {
  @text.lines().filter_map(line => line.cut_text("││").1.map(row => copy row)).join("\n")
}

test "the captions of parts that overlap don't run together" {
  pane = after(
    new_sheet
      + parts_of(2, "72 1/2", "23 1/4", name: "side")
      + "\r\r"
      + parts_of(1, "64", "22", name: "top")
      + "\r"
  ).right_pane()
  expect pane.contains(" C top ") and pane.contains(` 64" × 22" `) and pane.contains(" A side ")
}

test "the letters of narrow parts don't join up into another part's" {
  // A to T are on the sheet, and AB is only in the list.
  pane = after("{new_sheet}{parts_of(28, "3", "3", name: "leg")}{"\r".repeat(20)}").right_pane()
  expect pane.contains("T") and not pane.contains("AB")
}

test "parts that overlap are named" {
  expect after("{new_sheet}{three_shelves}\r\rH").text.contains("Can't be cut: A and B overlap.")
}

test "a pinwheel is shown, and goes away when one of its parts moves" {
  var screen = after("{new_sheet}{pinwheel}")
  expect screen.text.contains("Can't be cut: A, B, C and D block every cut")
  expect screen.text.count(`10" !`) == 4 and screen.text.contains("═")
  screen.press("l")
  expect screen.text.contains("Can be cut") and not screen.text.contains("!")
}

test "just the parts that block the saw are marked, wherever the list has scrolled" {
  // Thirty tiles fill three rows and a bit. B is nudged into A, and then AC into AB.
  var screen = after("{new_sheet}{parts_of(30, "10", "10", name: "tile")}{"\r".repeat(30)}\t\tH")
  expect screen.marked() == ["A", "B"]

  screen.press("{shift_tab.repeat(3)}H\t")
  expect screen.marked() == ["AB", "AC"]
  expect screen.text.contains("AB and AC overlap. A and B") and screen.text.count("╔") == 4
}

test "a wider blade no longer fits between the parts" {
  expect after("{laid_out}{set_blade("1/4")}").text.contains("A and B are closer than the blade")
}

test "only enough parts are marked that the rest could be cut" {
  expect after("{laid_out}{set_blade("1/4")}").marked() == ["A", "B"]
}

test "the screen names three groups that block the saw, and the printed list names them all" {
  screen = after("{parts_of(8, "10", "10")}f{set_blade("1/4")}")
  expect screen.marked() == ["A", "B", "C", "D", "E", "F", "G", "H"]

  reasons = ["A and B", "C and D", "E and F", "G and H"].map(
    pair => "{pair} are closer than the blade is wide."
  )
  pane = screen.right_pane().replace("│", "").words().list().join(" ")
  expect pane.contains("Can't be cut: {reasons[..3].join(" ")} And 1 more.")
  expect screen.printed().ends_with(reasons.map(reason => "Can't be cut: {reason}\n").join(""))
}
