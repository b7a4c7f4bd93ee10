// Stepping through a sheet's cuts.
import extra/term_ui as ui
import ../app { App }
import ../cut_list
import ../keys {
  cut_sheet, delete, end, escape, home, laid_out, new_sheet, page_down, parts_of, pinwheel, right,
  set_blade,
}
import ../measure
import ../planner { Saw }
import ../sample_shops { scattered_shop }
import ../shop { Shop }
import ../view { Screen, after, left_rows }

test "the cuts are shown one at a time, with the pieces that are left" {
  var screen = after("{laid_out}c")
  expect screen.text.contains(`Fence at 11". Rip piece 1 (96" × 48")`)
  expect screen.text.contains(`At the fence: piece 2, 96" × 11", with A B C`)
  expect screen.text.contains("uncut 1056 + leftovers 3540 + sawdust 12 = 4608 sq in")
  screen.press(right)
  expect screen.text.contains(`At the fence: part A shelf, 30" × 11"`)
  screen.press("jjjj")
  expect screen.app.step == 4
  expect screen.text.contains("parts 990 + leftovers 3540 + scrap 61 7/8 + sawdust 16 1/8 = 4608")
  screen.press("kkkkkk")
  expect screen.text.contains("uncut 4608 = 4608")
  screen.press(escape)
  expect screen.text.contains("Can be cut")
}

test "Space, Enter, h and Home step through the cuts, and Delete works again after Esc" {
  var screen = after("{parts_of(3, "30", "11")}fc \r")
  expect screen.text.contains(`At the fence: part B part, 30" × 11"`)
  screen.press("h")
  expect screen.text.contains(`At the fence: part A part, 30" × 11"`)
  screen.press(home)
  expect screen.text.contains("No cuts have been made.")
  screen.press(escape)
  screen.press(delete)
  expect screen.app.shop.project.parts.map(part => part.label) == ["B", "C"]
}

test "t tries another order" {
  expect after("{laid_out}ctt").text.contains(`Fence at 30". Crosscut piece 1`)
}

test "a sheet that can't be cut has no cuts to show" {
  screen = after(each("{new_sheet}{pinwheel}c", "{new_sheet}{pinwheel}{new_sheet}c["))
  expect screen.app.step is none and screen.text.contains("First move the parts")
}

test "a long list of pieces scrolls" {
  var screen = after("{new_sheet}{parts_of(20, "3", "3", name: "leg")}{"\r".repeat(20)}c{end}")
  expect not screen.text.contains("part A leg")
  screen.press(page_down.repeat(3))
  expect screen.text.contains("part A leg")
}

test "a cut sheet keeps its blade, and its leftovers aren't called scrap later" {
  screen = after("{laid_out}{cut_sheet}{set_blade("1/4", "40")}c")
  expect screen.app.shop.project.saw.min_leftover == 40 * measure.inch
  expect screen.text.contains(`Beyond: leftover 3, 96" × 36 7/8"`)
    and not screen.text.contains("scrap")
}

// Returns the layout, the uncut sheet and then each cut, on a screen that's wide enough for every
// line.
fn tour(shop: Shop) -> List<Text> {
  var screen = Screen { app: App.new(shop), session: ui.Session.new((180, 80)) }
  screen.press("")
  var seen: List<Text> = [screen.text]
  screen.press("ck")
  while screen.text != seen[seen.size - 1] {
    seen.push(screen.text)
    screen.press("j")
  }

  seen
}

test "the screen gives each step, and the pieces that it leaves, as the printed list does" (
  seed: u64,
) {
  shop = scattered_shop(seed)
  (shown, list) = (tour(shop)[2..].map(text => copy text), cut_list.of(shop.project, shop.units))
  printed = list.split_text("\n\n").filter(paragraph => paragraph.contains("Fence at"))
  expect shown.size == printed.size

  var pieces = List<Text>()
  for done, step in printed {
    [instruction, fenced, beyond] =
      step.lines()[..3].map(line => copy line[4..]) else panic("a step has three lines")
    for line in [instruction, fenced, beyond] { expect shown[done].contains(line) }

    // The list of cuts comes first, and has the step's kind, piece and fence setting.
    (fence, some(action)) =
      instruction.trim_prefix("Fence at ").cut_text(". ") else panic("it has two sentences")
    [kind, _, number, ..] = action.words().list() else panic("it names a piece")
    rows = left_rows(shown[done]).filter(row => not row.is_empty())
    expect rows[done] == "{done + 1} {kind} {number} {fence}"

    // Below it is every piece that's left, with the newest first.
    pieces.retain(piece => not piece.starts_with("piece {number},"))
    pieces.push(fenced.trim_prefix("At the fence: "))
    if beyond != "Beyond: only sawdust" { pieces.push(beyond.trim_prefix("Beyond: ")) }
    expect rows[printed.size..] == pieces.reversed()
  }

  expect shown[shown.size - 1].contains(list.lines().last() else panic("the areas come last"))
}

test "a cut sheet's screens don't change with the saw" (seed: u64, later: Saw) {
  var shop = scattered_shop(seed)
  shop.finish_sheet(0)
  before = tour(shop)
  shop.project.saw = later
  expect tour(shop) == before
}
