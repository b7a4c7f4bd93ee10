// Entering and changing parts, and reading the lengths that are typed.
import ../keys {
  backspace, change_part, escape, laid_out, new_sheet, parts_of, set_blade, sheet_of,
}
import ../measure
import ../shop { Shop }
import ../view { after }

test "parts are entered in a form, and listed" {
  screen = after("ashelf\r30 1/2\r11\r\r2\r\r")
  expect screen.app.dialog is none
  expect screen.text.contains(`A shelf 30 1/2" × 11" · grain along its length · not placed`)
    and screen.text.contains("B shelf")
}

test "a part is listed with the grain that was entered" {
  (letter, words) =
    each(("l", "grain along its length"), ("w", "grain along its width"), ("a", "any grain"))
  expect after(parts_of(1, "30", "11", grain: letter)).text.contains(" · {words} · ")
}

test "a new part is offered the last part's material, or the shown sheet's, or plywood" {
  (blank, two_sheets) = (parts_of(1, "9", "9"), "{sheet_of("oak")}{sheet_of("ash")}")
  expect after(blank).part_materials() == "plywood"
  expect after("{two_sheets}{blank}").part_materials() == "ash"
  expect after("{two_sheets}[{blank}").part_materials() == "oak"
  expect after("{two_sheets}{blank}{parts_of(1, "9", "9", "elm")}\t{blank}").part_materials()
    == "ash elm elm"
}

test "a wrong answer is explained, and can be corrected" {
  var screen = after(parts_of(1, "30x", "11", name: "shelf"))
  expect screen.text.contains("Length: write it like") and screen.app.shop.project.parts.is_empty()
  screen.press("{backspace}\r\r\r\r\r")
  expect screen.app.shop.project.parts.size == 1
  expect after(parts_of(1, "1", "1", grain: "x")).text.contains("type l, w or a")
  expect after("a\r1\r1\r\r{each("0", "1000", "two")}\r\r").text.contains("from 1 to 999")
}

test "Esc closes a form without adding anything" {
  screen = after("ashelf\r30\r11{escape}")
  expect screen.app.dialog is none and screen.app.shop.project.parts.is_empty()
}

test "e changes a part, and a blank answer keeps what it had" {
  expect after("{laid_out}{change_part(length: "29")}").text
    .contains(`C shelf 29" × 11" · grain along its length · sheet 1`)
  expect after("{laid_out}{change_part(grain: "w")}").text.contains("took the part off its sheet")
}

test "a length with a hyphen that could be a minus sign is refused" {
  screen = after(parts_of(1, each("24 - 1/8", "24 -1/8", "24- 1/8", "24--1/8"), "11"))
  expect screen.app.dialog is some(:form(_)) and screen.app.shop.project.parts.is_empty()
  expect screen.text.contains("Length: write it like")
}

test "a hyphen or a space joins a whole number to its fraction" {
  screen = after(parts_of(1, each("24-1/8", `24-1/8"`, "24 1/8"), "11", name: "shelf"))
  expect screen.text.contains(`A shelf 24 1/8" × 11"`)
}

test "a blade that would have to be rounded is refused" {
  screen = after(set_blade("0.098"))
  expect screen.text.contains("use 64ths of an inch") and screen.app.shop == Shop.new()
}

test "m switches to millimeters" {
  expect after("{laid_out}mc").text.contains("Fence at 279.4mm")
  expect after("m{new_sheet}").text.contains("plywood 2440mm × 1220mm")
}

const needs_unit = `add " or mm to a fraction`

test "in millimeters, a blade of 1/8 is refused until it has its unit" {
  var screen = after("m{set_blade("1/8")}")
  expect screen.text.contains("Width of the blade's cut: {needs_unit}")
  screen.press(`"` + "\r\r")
  expect screen.app.dialog is none
  expect measure.show(screen.app.shop.project.saw.kerf, :millimeters) == "3.175mm"

  screen.press("{parts_of(4, "609", "300")}f")
  expect screen.places() == ["0, 0", "612.175mm, 0", "1224.35mm, 0", "0, 303.175mm"]
}

test "in millimeters, a mixed number is refused unless it has a unit" {
  expect after("m{parts_of(1, each("23 1/2", "23-1/2"), "10")}").text
    .contains("Length: {needs_unit}")
  expect after("m{sheet_of(width: "48 1/2")}").text
    .contains("Width, across the grain: {needs_unit}")

  (typed, shown) = each((`23 1/2"`, "596.9mm"), ("23 1/2mm", "23.5mm"), ("23.5", "23.5mm"))
  expect after("m{parts_of(1, typed, "10")}").text.contains("A part {shown} × 10mm")
  expect after("mm{parts_of(1, "23 1/2", "10")}").text.contains(`A part 23 1/2" × 10"`)
}

test "the hint for a length that can't be read has a fraction only in inches" {
  keys = parts_of(1, each("30x", "30xmm", `30x"`, "24 - 1/8"), "10")
  expect after(keys).text.contains("Length: write it like 23 1/2, 23.5 or 600mm")
  expect after("m{keys}").text.contains(`Length: write it like 600, 23.5 or 24"`)
}
