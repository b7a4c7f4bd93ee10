import random
import ./layouts { Kerf, can_be_cut }
import ./measure { inch, millimeter }
import ./planner { Saw }
import ./project { Grain, Sheet, Spot }

const materials: List<Text> = ["birch", "Birch", "oak", "OAK", "ash"]

// There are few sizes, so that areas often tie. One is too long for any sheet.
fn some_design(edit rng: random.Rng) -> Design {
  Design {
    name: "side",
    length: if rng.below(12) == 0 { 97 * inch } else { 2 + 2 * rng.below(6) },
    width: 2 + 2 * rng.below(5),
    grain: Grain.all[rng.below(3)],
    material: materials[rng.below(materials.size)],
  }
}

// A shop that has been worked in for a while. Its sheets are a few ticks across, and may be cut,
// blocked, empty, from the rack or copied from one that was.
fn used_shop(seed: u64, kerf: Kerf) -> Shop {
  var rng = random.new(seed), shop = Shop.new()
  shop.units = if rng.below(2) == 0 { :inches } else { :millimeters }
  shop.project.saw = Saw { kerf, min_leftover: 3 }
  for _ in 0..rng.below(9) {
    if shop.rack.size > 0 and rng.below(4) == 0 {
      shop.use_leftover(rng.below(shop.rack.size))
    } else {
      shop.project.add_sheet(Board {
        material: materials[rng.below(4)],
        length: 10 + 4 * rng.below(3),
        width: 10 + 4 * rng.below(2),
      })
    }

    sheet = shop.project.sheets.size - 1
    for _ in 0..rng.below(4) {
      material = shop.project.sheets[sheet].board.material
      shop.project.add_parts(Design { ..some_design(edit rng), material }, 1)
      _ = shop.project.place(shop.project.parts.size - 1, sheet) catch _ { continue }
    }

    if rng.below(2) == 0 {
      shop.finish_sheet(sheet) catch _ {}
    }

    if rng.below(8) == 0 { shop.start_project("next") }
  }

  for _ in 0..rng.below(8) {
    shop.project.add_parts(some_design(edit rng), 1 + rng.below(3))
  }

  if rng.below(4) == 0 { shop.copy_project(0, "again") }
  shop
}

fn is_same(first: Str, second: Str) -> Bool { first.upper_ascii() == second.upper_ascii() }

// Presses Enter, and keeps the result only if the sheet can then be cut.
fn entered(take shop: Shop, part: Size, sheet: Size) -> Shop? {
  _ = shop.project.place(part, sheet) catch _ { return none }
  if shop.project.plan(sheet) is :cuts(_) { shop } else { none }
}

// Tries each home for a part by hand: the project's sheets, then the leftovers from the smallest
// up, and then a new sheet.
fn housed(shop: Shop, part: Size) -> Shop? {
  (material, last) = (shop.project.parts[part].design.material, shop.project.sheets.size)
  for sheet in 0..last {
    if entered(shop, part, sheet) is some(done) { return done }
  }

  for (_, at) in List
      .filled_by(shop.rack.size, at => { (shop.rack[at].length * shop.rack[at].width, at) })
      .sorted() {
    var tried = copy shop
    tried.use_leftover(at)
    if entered(tried, part, last) is some(done) { return done }
  }

  var board = if shop.units is :inches {
    Board { material, length: 96 * inch, width: 48 * inch }
  } else {
    Board { material, length: 2440 * millimeter, width: 1220 * millimeter }
  }

  for sheet in shop.project.sheets {
    if sheet.origin() is :rack | :replacement { continue }
    if is_same(sheet.board.material, material) { board = sheet.board }
  }

  var tried = copy shop
  tried.project.add_sheet(board)
  entered(tried, part, last)
}

fn filled_by_hand(take shop: Shop) -> (Shop, Filled) {
  had = shop.project.sheets.size
  var queue = List<(Int, Size)>(), placed = List<Size>()
  for at, part in shop.project.parts {
    if part.spot is none { queue.push((-part.design.length * part.design.width, at)) }
  }

  for (_, part) in queue.sorted() {
    shop = housed(shop, part) else continue
    placed.push(part)
  }

  gained = shop.project.sheets[had..]
  leftovers_taken = gained.count(sheet => sheet.origin() is :rack)
  sheets_added = gained.count(sheet => sheet.origin() is :bought)
  (shop, Filled { placed, leftovers_taken, sheets_added })
}

test "filling does what trying each sheet, each leftover and a new sheet by hand does" (
  seed: u64,
  kerf: Kerf,
) {
  var shop = used_shop(seed, kerf)
  expected = filled_by_hand(shop)
  filled = fill(edit shop)
  expect (shop, filled) == expected
}

test "the used shops have parts for every kind of home, and parts that have none" {
  var kinds = Map<Text, Int>()
  for seed in 0..300 {
    before = used_shop(u64(seed), 1)
    var shop = copy before
    filled = fill(edit shop)
    expect (shop, filled) == filled_by_hand(before)
    for at, part in shop.project.parts {
      if before.project.parts[at].spot is not none { continue }
      kinds.increment(match part.spot {
        none => "none"
        some(spot) if spot.sheet < before.project.sheets.size => "its own"
        some(spot) if shop.project.sheets[spot.sheet].origin() is :rack => "leftover"
        some(spot) if shop.project.sheets[spot.sheet].board.length < inch => "like another"
        else => "usual"
      })
    }
  }

  expect kinds.size == 5 and kinds.all((_, count) => count >= 50)
}

test "filling again changes nothing" (seed: u64, kerf: Kerf) {
  var shop = used_shop(seed, kerf)
  _ = fill(edit shop)
  once = copy shop
  expect fill(edit shop) == Filled {} and shop == once
}
