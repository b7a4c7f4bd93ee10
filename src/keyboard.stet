// A terminal sends Alt and a key as Esc and that key. term_ui reads that rightly for every key but
// Esc itself, which it takes for two presses of Esc, and those would close a form.
import screen_io { ScreenIo }

const escape: u8 = 0x1b

// Wraps the terminal, so that an Esc that's read with another one never counts as a key.
pub data WithoutAltEscape {}

pub WithoutAltEscape is ScreenIo {
  forward size, palette, is_full_screen, hold, release, draw, write, wait_for_resize, suspend

  fn read(self, max_bytes: Size) -> ScreenIo.read {
    match ScreenIo.read(max_bytes) {
      :bytes(input) => :bytes(without_alt_escape(input))
      other => other
    }
  }
}

// Several Escs in a row only give Alt to the key after them, if there is one.
fn without_alt_escape(input: [u8]) -> List<u8> {
  var kept = List<u8>(), escapes = 0
  for byte in input {
    if byte == escape {
      escapes += 1
      continue
    }

    // A key such as an arrow begins with an Esc of its own, so with Alt it has two.
    kept.grow_by(min(escapes, if byte is '[' | 'O' { 2 } else { 1 }), escape)
    kept.push(byte)
    escapes = 0
  }

  if escapes == 1 { kept.push(escape) }
  kept
}

expect without_alt_escape("a\x1b").utf8() == "a\x1b"
expect without_alt_escape("a\x1b\x1b").utf8() == "a"
expect without_alt_escape("\x1b\x1bxy").utf8() == "\x1bxy"
expect without_alt_escape("\x1b[A\x1b\x1b\x1b[3~").utf8() == "\x1b[A\x1b\x1b[3~"
