// Keys with Alt, which a terminal sends as Esc and the key.
import server/scenarios { read_file, wait }
import ../keys { cut_sheet, down, new_sheet, one_side, sheet_of, start_project }
import ../main { on_machine, open_shop, press, saved_shop, screen, shop_file, sizes }
import ../project { Spot }

test "Alt-Backspace leaves a form open, and the part behind it alone" with scenarios {
  on_machine(() => {
    program = open_shop()
    press(program, "{one_side}fadvider", "dvider")
    program.type_text("\x1b\x7f")
    wait(1s)
    expect screen(program).contains("Add parts")

    program.type_text("\x17divider\r20\r10\r\r\r\rq")
    expect program.wait_for_exit(2s) == 0
    project = saved_shop().project
    expect project.parts.map(part => part.design.name) == ["side", "divider"]
    expect sizes(project) == [`A 72" × 11"`, `B 20" × 10"`]
    expect project.parts.map(part => part.spot)
      == [Spot { sheet: 0, x: 0, y: 0, is_turned: false }, none]
  })
}

test "a letter with Alt is neither Esc nor a command" with scenarios {
  on_machine(() => {
    program = open_shop()
    program.type_text("{one_side}ashelf\x1bf\x1bb\x1bx")
    wait(1s)
    expect screen(program).contains("Add parts")
    program.type_text("\x1b")
    wait(100ms)
    expect not screen(program).contains("Add parts")

    program.type_text("\x1bx\x1bf\x1bq")
    expect program.wait_for_exit(1s) is none
    expect sizes(saved_shop().project) == [`A 72" × 11"`] and saved_shop().project.sheets.is_empty()

    program.type_text("fcd\x1by")
    wait(1s)
    expect screen(program).contains("Done cutting?") and saved_shop().rack.is_empty()
  })
}

// Returns what terminals send for each key with Alt. For an arrow and the like, some put Esc before
// the key's sequence, and others put a number in it.
fn alt_keys() -> List<Text> {
  var keys = List.filled_by(128, code => "\x1b{Char(u8(code))}") + ["\x1bé", "\x1b\x1b[Z"]
  for letter in "ABCDFH".chars {
    keys.extend(["\x1b\x1b[{letter}", "\x1b\x1bO{letter}", "\x1b[1;3{letter}", "\x1b[1;4{letter}"])
  }

  for number in 1..=6 { keys.extend(["\x1b\x1b[{number}~", "\x1b[{number};3~"]) }
  keys
}

// It has a second project, leftovers on the rack, and two sheets of which the last is uncut.
const busy_shop = one_side
  + "f"
  + cut_sheet
  + start_project("Stool")
  + new_sheet
  + sheet_of("oak")
  + one_side
  + "\r"
  + one_side
  + "\t"

test "no key with Alt changes the shop, or opens or closes anything" with scenarios {
  on_machine(() => {
    (keys, title) = each(
      ("", "arrows slide"),
      ("c", "Pieces left"),
      ("cd", "Done cutting?"),
      ("w", "Leftovers"),
      ("o", "Projects"),
      ("o{down}", "Projects"),
      ("?", "Keys"),
      ("adoor\r20\r12", "Add parts"),
      ("e\r20\r12\r\r", "Change the part"),
      ("oeBench", "Rename the project"),
    )
    program = open_shop()
    press(program, busy_shop + keys, title)
    wait(1s)
    (shop, shown) = (read_file(shop_file), screen(program))
    is_form = shown.contains("Enter next or finish")

    for key in alt_keys() {
      program.type_text(key)
      expect program.wait_for_exit(300ms) is none and read_file(shop_file) == shop
      if is_form { expect screen(program).contains(title) } else { expect screen(program) == shown }
    }
  })
}
