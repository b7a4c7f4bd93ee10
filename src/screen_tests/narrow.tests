// Screens that are too narrow for the lengths on them.
import ../keys { cut_sheet, end, new_sheet, parts_of, set_blade, sheet_of }
import ../view { Screen, after }

// Cut short with no mark, 30 11/16 would read as 30 1 or as 30.
test "a narrow screen never shows part of a length as if it were all of it" {
  var screen = after("{new_sheet}{parts_of(1, "30 11/16", "11 1/2", name: "shelf")}\r")
  columns = each(16..80)
  screen.session.resize((columns, 24))
  screen.press("")
  part_row = screen.text.lines()[1].split_text("│")[1]
  expect part_row.ends_with(`30 11/16" × 11 1/2" 1`) or part_row.ends_with("…")

  screen.press("c")
  cut_row = screen.text.lines()[2].split_text("│")[1]
  expect cut_row.ends_with(` 30 11/16"`) or (columns < 32 and cut_row.ends_with("…"))
}

test "a narrow screen marks a blade's width or a form's gray value that it cuts short" {
  var screen =
    after("{new_sheet}{parts_of(1, "30 11/16", "11", name: "shelf")}\r{set_blade("3/32")}")
  screen.session.resize((33, 24))
  screen.press("")
  expect screen.text.contains("blade 3/…")

  screen.session.resize((38, 24))
  screen.press("e")
  expect screen.text.contains("Length 30…")
}

// Returns each number on the screen, with its unit or its ellipsis.
fn Screen.numbers(self) -> List<Text> {
  spaced =
    @text.char_list().map(char => if "0123456789.m…".contains("{char}") { "{char}" } else { " " })
  spaced.join("").words().filter(word => word[0].is_digit()).map(word => copy word)
}

test "every number on every narrow screen is whole, or ends in an ellipsis" {
  // In millimeters a length has no spaces, and these begin unlike any piece's number.
  var screen = after(
    "m"
      + sheet_of(length: "987.6", width: "876.5")
      + parts_of(1, "765.4", "654.3")
      + "\r"
      + set_blade("8.7", "76.5")
  )
  screen.press(each("", "c", "c{end}", "cd", "{cut_sheet}w", "e", "s", "b"))
  screen.session.resize((200, 60))
  screen.press("")
  whole = screen.numbers()

  // Up to this width a dialog fills its rows, so it covers no part of a number behind it.
  for columns in 28..=60 {
    screen.session.resize((columns, 24))
    screen.press("")
    for number in screen.numbers() { expect whole.has(number) or number.contains("…") }
  }
}
