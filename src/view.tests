// A Session runs the view with no terminal.

const escape = "\x1b"
const shift_tab = "\x1b[Z"

// The program on a screen of 80 by 24.
type Screen { app: App, session: ui.Session, text: Text = "" }

fn Screen.new() -> Screen { Screen { app: App.new(), session: ui.Session.new((80, 24)) } }

fn Screen.press(edit self, keys: Str) {
  @session.send_keys(keys, uses_alt: false)
  frame = @session.render((edit provider) => with ui.View = edit provider { show(edit @app) })
  @text = frame.text()
}

fn after(keys: Str) -> Screen {
  var screen = Screen.new()
  screen.press(keys)
  screen
}

test "parts are entered in a form, and listed" {
  screen = after("ashelf\r30 1/2\r11\r\r2\r")
  expect screen.app.form is none
  expect screen.text.contains(`A shelf 30 1/2" × 11"`) and screen.text.contains("B shelf")
}

test "a wrong answer is explained, and can be corrected" {
  var screen = after("ashelf\r30x\r11\r\r\r")
  expect screen.text.contains("Length: write it like") and screen.app.project.parts.is_empty()
  screen.press("\x7f\r\r\r\r")
  expect screen.app.project.parts.size == 1
  expect after("a\r1\r1\rx\r\r").text.contains("type l, w or a")
  expect after("a\r1\r1\r\r{each("0", "1000", "two")}\r").text.contains("from 1 to 999")
}

test "Esc closes a form without adding anything" {
  screen = after("ashelf\r30\r11{escape}")
  expect screen.app.form is none and screen.app.project.parts.is_empty()
}

test "Tab goes round the parts" {
  expect after("a\r1\r1\r\r3\r\t").app.selected == 1
  expect after("a\r1\r1\r\r3\r{shift_tab}").app.selected == 2
  expect after("\t").app.selected == 0
}
