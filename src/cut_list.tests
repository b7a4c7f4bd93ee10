import ./measure { inch }
import ./planner { Saw }
import ./project { Board, Design }
import ./sample_shops { scattered_shop }
import ./woodworker

fn stool() -> Project {
  var project = Project.new("Stool", Saw { kerf: inch / 8, min_leftover: 6 * inch })
  project.add_sheet(Board { material: "birch", length: 48 * inch, width: 8 * inch })
  project.add_parts(
    Design { name: "leg", length: 16 * inch, width: 7 * inch, grain: :length, material: "birch" },
    3,
  )
  for part in 0..2 { _ = project.place(part, 0) }
  project
}

test "the list has the picture, every step, the areas and the parts that were left out" {
  expect of(stool(), :inches) == """
    Stool

    To buy:
      1 sheet of birch, 48" × 8"

    Sheet 1 of 1: birch 48" × 8"
    Blade 1/8". The grain runs from left to right.
    ┌───────────────────────┬───────────────────────┬───────────────────────┐
    │                       │                       │                       │
    │         A leg         │         B leg         │      3 leftover       │
    │       16" × 7"        │       16" × 7"        │     15 3/4" × 8"      │
    │                       │                       │                       │
    ├───────────────────────┴───────────────────────┤                       │
    └───────────────────────────────────────────────┴───────────────────────┘

    1.  Fence at 32 1/8". Crosscut piece 1 (48" × 8"), left edge to the fence.
        At the fence: piece 2, 32 1/8" × 8", with A B
        Beyond: leftover 3, 15 3/4" × 8"
        Pieces still to cut: 2

    2.  Fence at 7". Rip piece 2 (32 1/8" × 8"), top edge to the fence.
        At the fence: piece 4, 32 1/8" × 7", with A B
        Beyond: scrap, 32 1/8" × 7/8"
        Pieces still to cut: 4

    3.  Fence at 16". Crosscut piece 4 (32 1/8" × 7"), left edge to the fence.
        At the fence: part A leg, 16" × 7"
        Beyond: part B leg, 16" × 7"

    parts 224 + leftovers 126 + scrap 28 7/64 + sawdust 5 57/64 = 384 sq in

    Not on any sheet:
      C leg, 16" × 7", birch

    """
}

test "a sheet that can't be cut has no steps" {
  var project = stool()
  _ = project.place(2, 0)
  text = of(project, :inches)
  expect text.contains("Can't be cut: A and C overlap.") and not text.contains("Fence")
}

test "each sheet has its own steps, or all of its own knots" {
  var project = stool()
  first_sheet = of(project, :inches).split_text("\n\n")[3..7].join("\n\n")
  project.add_sheet(Board { material: "oak", length: 20 * inch, width: 7 * inch })
  project.redesign(2, Design { ..project.parts[2].design, material: "oak" })
  _ = project.place(2, 1)
  project.add_sheet(Board { material: "ash", length: 2 * inch, width: 2 * inch })
  project.add_parts(
    Design { name: "cleat", length: 2 * inch, width: 2 * inch, grain: :any, material: "ash" },
    4,
  )
  for part in 3..7 { _ = project.place(part, 2) }

  text = of(project, :inches)
  [_, birch, oak, ash] = text.split_text("\nSheet ") else panic("there are three sheets")
  expect birch.contains(first_sheet)
  expect oak.count("Fence") == 1 and oak.contains(`Fence at 16". Crosscut piece 1 (20" × 7")`)
  expect ash
    == `3 of 3: ash 2" × 2"` + "\nCan't be cut: D and E overlap.\nCan't be cut: F and G overlap.\n"
}

test "there's a line to buy for each material and size, in the order and spelling of its first sheet" {
  var project = Project.new("Desk", Saw { kerf: inch / 8, min_leftover: 6 * inch })
  for sheet, (material, length, width, state) in [
    ("OAK", 96, 48, "empty"),
    ("BIRCH", 96, 48, "cut"),
    ("ash", 96, 48, "leftover"),
    ("Birch", 96, 48, "new"),
    ("oak", 96, 48, "new"),
    ("birch", 48, 96, "new"),
    ("birch", 96, 24, "new"),
    ("birch", 96, 48, "new"),
    ("birch", 60, 48, "new"),
  ] {
    board = Board { material, length: length * inch, width: width * inch }
    project.add_sheet(board, if state == "leftover" { :rack } else { :bought })
    project.add_parts(Design { name: "top", length: inch, width: inch, grain: :any, material }, 1)
    if state != "empty" { _ = project.place(sheet, sheet) }
    if state == "cut" { project.mark_cut(sheet) }
  }

  expect of(project, :inches).split_text("\n\n")[1] == """
    To buy:
      2 sheets of Birch, 96" × 48"
      1 sheet of oak, 96" × 48"
      1 sheet of birch, 48" × 96"
      1 sheet of birch, 96" × 24"
      1 sheet of birch, 60" × 48"
    """
}

test "a name can't send commands to a terminal or a printer" {
  var project = stool()
  project.name = "\x1b[2J"
  project.add_sheet(Board { material: "\x1b[2J", length: inch, width: inch })
  project.add_parts(
    Design { name: "pad", length: 1, width: 1, grain: :any, material: "\x1b[2J" },
    2,
  )
  _ = project.place(3, 1)
  expect not of(project, :inches).contains("\x1b")
}

test "following the printed words gives every part, and the leftovers for the rack" (seed: u64) {
  var shop = scattered_shop(seed)
  parts = copy shop.project.parts
  outcome = woodworker.follow(of(shop.project, shop.units), parts)
  expect outcome.labels.sorted() == parts.map(part => part.label).sorted()

  shop.finish_sheet(0)
  expect outcome.leftovers.sorted()
    == shop.rack.map(board => (Int(board.length), Int(board.width))).sorted()
}

test "the scattered shops use every edge, and leave every kind of piece" {
  lists = List.filled_by(20, seed => of(scattered_shop(u64(seed)).project, :inches)).join("")
  for words in [
    "top edge", "bottom edge", "left edge", "right edge", ": leftover", ": scrap", "only sawdust",
    "mm",
  ] {
    expect lists.count(words) >= 5
  }
}

test "a cut sheet's list doesn't change with the saw" (seed: u64, later: Saw) {
  var shop = scattered_shop(seed)
  uncut = of(shop.project, shop.units)
  shop.finish_sheet(0)
  shop.project.saw = later
  to_buy = uncut.split_text("\n\n")[1]
  expect to_buy.starts_with("To buy:")
  expect of(shop.project, shop.units)
    == uncut.replace("{to_buy}\n\nSheet 1 of 1", "Sheet 1 of 1 (cut)")
}
