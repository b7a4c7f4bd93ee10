// Placing parts with Enter.
import ../keys { change_part, laid_out, new_sheet, parts_of, sheet_of, shift_tab, three_shelves }
import ../view { Screen, after }

test "Enter lays out one part after another" {
  screen = after("{new_sheet}{three_shelves}\r\r\r")
  expect screen.text.contains(`sheet 1 at 60 1/4", 0"`) and screen.text.contains("Can be cut, in 4")
  expect after("{new_sheet}{three_shelves}\r\r\r\r").text.contains("Every part has a place.")
}

// Adds parts to a new sheet, selects A, and presses Enter for each.
fn entered(parts: [(Int, Int, Str)]) -> Screen {
  forms = parts.map(((length, width, grain)) => parts_of(1, "{length}", "{width}", grain: grain))
  after("{new_sheet}{forms.join("")}\t{"\r".repeat(parts.size)}")
}

test "Enter passes over a free place that would block the saw" {
  screen = entered([(40, 10, "l"), (50, 20, "l"), (20, 10, "l"), (30, 15, "l")])
  expect screen.places() == ["0, 0", "40 1/8, 0", "0, 10 1/8", "40 1/8, 20 1/8"]
  expect screen.text.contains("Can be cut") and screen.app.notice.is_empty()
}

test "Enter turns a part if only that lets the sheet be cut" {
  screen = entered([(50, 25, "l"), (40, 15, "l"), (60, 10, "l"), (10, 30, "a")])
  expect screen.places() == ["0, 0", "50 1/8, 0", "0, 25 1/8", "60 1/8, 25 1/8 turned"]
  expect screen.text.contains("Can be cut") and screen.app.notice.is_empty()
}

const no_place = "No place here can be cut. Slide parts aside, or try another sheet."

test "if no place can be cut, Enter takes the first that's free, and says so" {
  var screen = entered([(50, 25, "l"), (40, 15, "l"), (60, 10, "l"), (10, 30, "l")])
  expect screen.places() == ["0, 0", "50 1/8, 0", "0, 25 1/8", "60 1/8, 15 1/8"]
  expect screen.marked().size == 4
  expect screen.text.contains(no_place)

  // The sheet is now blocked wherever the next part goes.
  screen.press("{parts_of(1, "2", "2")}\r")
  expect screen.places()[4] == "90 1/4, 0" and screen.text.contains(no_place)
}

test "with no room at all, Enter puts the part in the corner, and says so" {
  screen = entered([(48, 48, "a"), (48, 48, "a")])
  expect screen.places() == ["0, 0", "0, 0"] and screen.app.notice.starts_with("No room.")
}

test "Enter skips parts of other materials, and refuses one that's selected" {
  var screen = after(
    sheet_of("birch")
      + parts_of(1, "20", "10")
      + parts_of(1, "20", "10", "lauan")
      + parts_of(1, "20", "10", "BIRCH")
  )
  screen.press("\t\r\r\r")
  expect screen.places() == ["0, 0", "none", "20 1/8, 0"]
  expect screen.text.contains("No more parts of this material.")

  before = copy screen.app.shop
  screen.press("{shift_tab}\r")
  expect screen.app.shop == before
  expect screen.text.contains("That part is lauan, and this sheet is birch.")

  screen.press("\t{change_part(material: "Birch")}")
  expect screen.places()[2] == "20 1/8, 0" and screen.part_materials() == "birch lauan Birch"
  screen.press(change_part(material: "oak"))
  expect screen.places()[2] == "none" and screen.text.contains("took the part off its sheet")
}

test "a part that Enter won't bring to another material stays where it was" {
  screen = after("{laid_out}{sheet_of("oak")}\r")
  expect screen.app.shop.project.parts == after(laid_out).app.shop.project.parts
  expect screen.app.notice == "That part is plywood, and this sheet is oak."
}
