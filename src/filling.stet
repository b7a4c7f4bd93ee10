// Lays out all of a project's unplaced parts, and takes leftovers and adds sheets as they need
// them.
import ./knots { has_no_knot }
import ./project { Board, Design, Part, Project, Sheet, can_take, usual_board }
import ./shop { Shop, in_stock }

// Every part that had a place is where it was.
pub spec fn moves_no_part(before: Project, after: Project) -> Bool {
  after.parts.size == before.parts.size
    and before.sheets.is_prefix_of(after.sheets)
    and every at, part in before.parts {
      after.parts[at]
        == if part.spot is none { Part { ..part, spot: after.parts[at].spot } } else { part }
    }
}

// Every sheet that has gained a part is uncut, and can be cut.
pub spec fn blocks_no_sheet(before: Project, after: Project) -> Bool {
  every at, part in after.parts {
    if part.spot is some(spot) and before.parts.get(at) != part {
      not after.sheets[spot.sheet].is_cut()
        and has_no_knot(after.outlines(spot.sheet), after.saw.kerf)
    }
  }
}

// Every sheet that was added holds a part.
pub spec fn wastes_no_sheet(before: Project, after: Project) -> Bool {
  every sheet in before.sheets.size..after.sheets.size {
    any part in after.parts { part.is_on(sheet) }
  }
}

// What filling did. It has the parts in the order that they were placed.
pub data Filled { placed: List<Size> = [], leftovers_taken: Size = 0, sheets_added: Size = 0 }

// The counts are what the rack has lost, and what else the project has gained.
spec fn is_counted(filled: Filled, before: Shop, after: Shop) -> Bool {
  after.rack.size == before.rack.size - filled.leftovers_taken
    and after.project.sheets.size
      == before.project.sheets.size + filled.leftovers_taken + filled.sheets_added
}

pub fn fill(edit shop: Shop) -> Filled {
  spec was = old shop
  claim moves_no_part(was.project, shop.project)
  claim blocks_no_sheet(was.project, shop.project)
  claim wastes_no_sheet(was.project, shop.project)
  claim every board: Board { in_stock(shop, board) == in_stock(was, board) }
  claim shop.shelved == was.shelved

  // It tries every unplaced part, and returns just the ones that now have a place.
  claim every at, part in was.project.parts {
    if part.spot is none { find_home(_, at) called }
  }

  claim every at, part in was.project.parts {
    result.placed.has(at) == (part.spot is none and shop.project.parts[at].spot is not none)
  }

  claim is_counted(result, was, shop)

  var filled = Filled {}
  queue = largest_first(shop.project)
  for part in queue {
    invariant blocks_no_sheet(was.project, shop.project)

    home = find_home(edit shop, part) else continue
    filled.placed.push(part)
    match home {
      :own_sheet => {}
      :leftover => filled.leftovers_taken += 1
      :new_sheet => filled.sheets_added += 1
    }
  }

  filled
}

// Returns the parts that have no place. Those with the same area keep the list's order.
fn largest_first(project: Project) -> List<Size> {
  claim every at in result { at < project.parts.size and project.parts[at].spot is none }
  claim every at, part in project.parts {
    if part.spot is none { result.has(at) }
  }

  claim every later in 0..result.size {
    every earlier in 0..later {
      (first, second) = (project.parts[result[earlier]].design, project.parts[result[later]].design)
      first.area() > second.area()
        or (first.area() == second.area() and result[earlier] < result[later])
    }
  }

  var unplaced = List<Size>()
  for at, part in project.parts {
    invariant every later in 0..unplaced.size {
      unplaced[later] < at and every earlier in 0..later { unplaced[earlier] < unplaced[later] }
    }

    if part.spot is none { unplaced.push(at) }
  }

  unplaced.sorted_by(at => -project.parts[at].design.area())
}

type Home = own_sheet | leftover | new_sheet

// Puts a part on a sheet that the project has, or else on a leftover, or else on a new sheet.
// Returns none, and changes nothing, if it's too big for them all.
fn find_home(edit shop: Shop, part: Size) -> Home? {
  require part < shop.project.parts.size and shop.project.parts[part].spot is none

  spec was = old shop
  spec wanted = was.project.parts[part].design
  claim if result is none { shop == was }
  claim shop.project.parts == was.project.parts.with_item_at(part, Part {
    ..was.project.parts[part],
    spot: shop.project.parts[part].spot,
  })

  claim shop.project.saw == was.project.saw and shop.shelved == was.shelved
  claim every board: Board { in_stock(shop, board) == in_stock(was, board) }
  claim (result is not none) == (shop.project.parts[part].spot is not none)
  claim if shop.project.parts[part].spot is some(spot) {
    not shop.project.sheets[spot.sheet].is_cut()
      and has_no_knot(shop.project.outlines(spot.sheet), shop.project.saw.kerf)
  }

  // **It passes over no sheet that could take the part.**
  claim every sheet in 0..was.project.sheets.size {
    if can_take(was.project, part, sheet) {
      shop.project.parts[part].spot is some(spot) and spot.sheet <= sheet
    }
  }

  // **Only then does it take a leftover, and only with none that would do does it buy a sheet.**
  claim if shop.project.parts[part].spot is some(spot) and spot.sheet < was.project.sheets.size {
    result == :own_sheet and shop.project.sheets == was.project.sheets and shop.rack == was.rack
  } else if smallest_leftover(was.rack, wanted) is some(at) {
    result == :leftover
      and shop.project.parts[part].is_on(was.project.sheets.size)
      and shop.project.sheets == was.project.sheets + [Sheet.new(was.rack[at], :rack)]
      and shop.rack == was.rack.without(at)
  } else if board_to_buy(was, wanted.material).can_hold(wanted) {
    result == :new_sheet
      and shop.project.parts[part].is_on(was.project.sheets.size)
      and shop.project.sheets
        == was.project.sheets + [Sheet.new(board_to_buy(was, wanted.material), :bought)]
      and shop.rack == was.rack
  } else {
    result is none
  }

  count = shop.project.sheets.size
  for sheet in 0..count {
    if shop.project.place_for_cutting(part, sheet) { return :own_sheet }
  }

  design = shop.project.parts[part].design
  home: Home = if smallest_leftover(shop.rack, design) is some(at) {
    shop.use_leftover(at)
    :leftover
  } else {
    board = board_to_buy(shop, design.material)
    if not board.can_hold(design) { return none }
    shop.project.add_sheet(board)
    :new_sheet
  }

  if shop.project.place_for_cutting(part, count) { home } else { none }
}

// Returns the position of the smallest board that can hold the part, and the earliest on a tie.
fn smallest_leftover(rack: [Board], design: Design) -> Size? {
  claim if result is some(best) { best < rack.size and rack[best].can_hold(design) }
  claim every at, board in rack {
    if board.can_hold(design) {
      result is some(best)
        and (rack[best].area() < board.area() or (rack[best].area() == board.area() and best <= at))
    }
  }

  var best: Size? = none
  for at, board in rack {
    if not board.can_hold(design) { continue }
    if best is some(known) and rack[known].area() <= board.area() { continue }
    best = at
  }

  best
}

fn board_to_buy(shop: Shop, material: Str) -> Board {
  shop.project.sheets.last_where(
    sheet => sheet.is_stock_size() and sheet.board.is_made_of(material)
  )?.board else usual_board(shop.units, material)
}
