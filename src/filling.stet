// Lays out all of a project's unplaced parts, and takes leftovers and adds sheets as they need
// them.
import ./project { Board, Design, Project, usual_board }
import ./shop { Shop }

// Returns the parts that it placed, in the order that it placed them.
pub fn fill(edit shop: Shop) -> List<Size> {
  var placed = List<Size>()
  for part in largest_first(shop.project) {
    if find_home(edit shop, part) { placed.push(part) }
  }

  placed
}

// Returns the parts that have no place. Those with the same area keep the list's order.
fn largest_first(project: Project) -> List<Size> {
  var unplaced = List<Size>()
  for at, part in project.parts {
    if part.spot is none { unplaced.push(at) }
  }

  unplaced.sorted_by(at => -project.parts[at].design.area())
}

// Puts a part on a sheet that the project has, or else on a leftover, or else on a new sheet.
// Returns false, and changes nothing, if it's too big for them all.
fn find_home(edit shop: Shop, part: Size) -> Bool {
  count = shop.project.sheets.size
  for sheet in 0..count {
    if shop.project.place_for_cutting(part, sheet) { return true }
  }

  design = shop.project.parts[part].design
  if smallest_leftover(shop.rack, design) is some(at) {
    shop.use_leftover(at)
  } else {
    board = board_to_buy(shop, design.material)
    if not board.can_hold(design) { return false }
    shop.project.add_sheet(board)
  }

  shop.project.place_for_cutting(part, count)
}

// Returns the position of the smallest board that can hold the part, and the earliest on a tie.
fn smallest_leftover(rack: [Board], design: Design) -> Size? {
  var best: Size? = none
  for at, board in rack {
    if not board.can_hold(design) { continue }
    if best is some(known) and rack[known].area() <= board.area() { continue }
    best = at
  }

  best
}

fn board_to_buy(shop: Shop, material: Str) -> Board {
  shop.project.sheets.last_where(
    sheet => not sheet.is_from_rack and sheet.board.is_made_of(material)
  )?.board else usual_board(shop.units, material)
}
