// What the tests type. In a form, an answer that's left blank takes the gray value.

pub const right = "\x1b[C"
pub const shift_right = "\x1b[1;2C"
pub const down = "\x1b[B"
pub const home = "\x1b[H"
pub const end = "\x1b[F"
pub const page_down = "\x1b[6~"
pub const escape = "\x1b"
pub const shift_tab = "\x1b[Z"
pub const backspace = "\x7f"
pub const delete = "\x1b[3~"

pub fn parts_of(
  count: Int,
  length: Str,
  width: Str,
  material: Str = "",
  grain: Str = "",
  name: Str = "",
) -> Text {
  quantity = if count == 1 { "" } else { "{count}" }
  "a{name}\r{length}\r{width}\r{grain}\r{quantity}\r{material}\r"
}

pub fn sheet_of(material: Str = "", length: Str = "", width: Str = "") -> Text {
  "s{material}\r{length}\r{width}\r"
}

pub fn change_part(length: Str = "", grain: Str = "", material: Str = "") -> Text {
  "e\r{length}\r\r{grain}\r{material}\r"
}

pub fn set_blade(kerf: Str, min_leftover: Str = "") -> Text { "b{kerf}\r{min_leftover}\r" }

pub fn start_project(name: Str = "") -> Text { "on{name}\r" }

pub fn rename_project(name: Str) -> Text { "oe{name}\r" }

// Copies the project that's open.
pub fn copy_project(name: Str = "") -> Text { "oc{name}\r" }

// Marks the sheet that's shown as cut, and goes back to its layout.
pub const cut_sheet = "cdyc"

pub const new_sheet = sheet_of()
pub const one_side = parts_of(1, "72", "11", name: "side")
pub const one_shelf = parts_of(1, "30", "11", name: "shelf")
pub const one_door = parts_of(1, "20", "12", name: "door")
pub const three_shelves = parts_of(3, "30", "11", name: "shelf")

// Each of these adds a sheet and its parts, and places them with Enter.
pub const placed_shelf = "{new_sheet}{one_shelf}\r"
pub const laid_out = "{new_sheet}{three_shelves}\r\r\r"

// These leave two leftovers when they're cut, of 96 by 36 7/8 and 23 5/8 by 11.
pub const short_shelves = "{new_sheet}{parts_of(3, "24", "11", name: "shelf")}\r\r\r"

// On a bare sheet, this lays out four parts that chase each other round a hole.
pub const pinwheel = parts_of(4, "30", "10", grain: "a", name: "arm") + "\r\rr\rjjjhh\rrjh"

// A project called Stool, with a part that one of two leftovers could hold, and a part of birch.
pub fn with_leftovers(grain: Str) -> Text {
  "{short_shelves}{cut_sheet}{start_project("Stool")}"
    + parts_of(1, "10", "20", "Plywood", grain)
    + parts_of(1, "9", "9", "birch")
}
