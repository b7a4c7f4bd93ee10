// Commands in any order, on a screen of any size.
import ../keys {
  backspace, change_part, copy_project, cut_sheet, down, escape, laid_out, new_sheet, parts_of,
  set_blade, sheet_of, start_project, three_shelves,
}
import ../shop
import ../view { after }

// Single keys seldom get through a form, so the generated test types these.
const phrases: List<Text> = [
  new_sheet,
  three_shelves,
  parts_of(2, "20", "9", grain: "a"),
  parts_of(1, "9", "20", grain: "w"),
  "\r",
  "\r",
  "\r\r",
  "\t",
  "f",
  "h",
  "j",
  "k",
  "l",
  "H",
  "J",
  "r",
  backspace,
  change_part(length: "50", grain: "a"),
  change_part(material: "OAK"),
  parts_of(1, "30", "20", "oak"),
  sheet_of("oak"),
  "x",
  "X",
  "[",
  "]",
  "c",
  cut_sheet,
  cut_sheet,
  "t",
  "d",
  "y",
  "n",
  "w\r",
  "w\r",
  "wx",
  set_blade("1/4"),
  "m",
  "u",
  start_project(),
  copy_project(),
  "o{down}c\r",
  "o{down}\r",
  "o{down}x",
  "?",
  escape,
  escape,
]

test "no keys break the screen or lose the selection" (choices: List<u8>, columns: u8, rows: u8) {
  var screen = after(laid_out)
  screen.session.resize((Int(columns % 100), Int(rows % 40)))
  for choice in choices.first_items(60) {
    screen.press(phrases[choice % phrases.size])
    shop = screen.app.shop
    expect screen.app.selected < max(shop.project.parts.size, 1)
    expect screen.app.sheet < max(shop.project.sheets.size, 1)
  }
}
