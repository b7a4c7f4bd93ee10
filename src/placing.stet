// Finds the first place for a new part at which its whole sheet can still be cut.
//
// The search goes along rows from the top left. Whatever blocks the saw at one place also blocks it
// in a whole zone of them, so the search skips to the far side of that zone.
import ./bench { Outline, are_distinct }
import ./geometry { Axis, Position, Rect }
import ./knots { Knot }
import ./measure { Length }

// The part that needs a place, with its size along the grain and across it.
pub data Newcomer { part: Size, length: Length, width: Length }

fn Newcomer.at(self, x: Position, y: Position) -> Outline {
  Outline { part: @part, rect: Rect.at(x, y, @length, @width) }
}

// Places for the newcomer's top left corner. They stop short of `right` and `bottom`.
data Zone { left: Int, right: Int, top: Int, bottom: Int }

fn Zone.has(self, x: Int, y: Int) -> Bool { @left <= x < @right and @top <= y < @bottom }

// Returns the highest place at which the sheet can be cut, and of those the leftmost.
pub fn first_place(sheet: Rect, others: [Outline], newcomer: Newcomer, kerf: Length) -> Rect? {
  proved require are_distinct(others) and every other in others { other.part != newcomer.part }

  if knots.find(others, kerf) is not none { return none }
  var blocked = others.map(other => zone_too_close(other.rect, newcomer, kerf))
  var y: Int = sheet.y.start
  while y + newcomer.width <= sheet.y.end {
    var x: Int = sheet.x.start, next_y: Int = sheet.y.end
    while x + newcomer.length <= sheet.x.end {
      if blocked.first_where(zone => zone.has(x, y)) is some(zone) {
        (x, next_y) = (zone.right, min(next_y, zone.bottom))
        continue
      }

      tried = newcomer.at(x, y)
      knot = knots.find(others + [tried], kerf) else return tried.rect
      blocked.push(zone_of_knot(knot, tried, kerf))
    }

    y = next_y
  }

  none
}

// Where the newcomer would be less than a blade's width from another part.
fn zone_too_close(other: Rect, newcomer: Newcomer, kerf: Length) -> Zone {
  Zone {
    left: other.x.start - kerf - newcomer.length + 1,
    right: other.x.end + kerf,
    top: other.y.start - kerf - newcomer.width + 1,
    bottom: other.y.end + kerf,
  }
}

// Where the newcomer would stay in a knot, as it moves right and down from the place that was
// tried.
fn zone_of_knot(knot: Knot, tried: Outline, kerf: Length) -> Zone {
  rest = knot.filter(part => part != tried)
  Zone {
    left: tried.rect.x.start,
    right: first_opening(rest, :x, kerf) + kerf,
    top: tried.rect.y.start,
    bottom: first_opening(rest, :y, kerf) + kerf,
  }
}

// Returns the first place where a blade can start, miss all of the parts, and have some behind it.
fn first_opening(parts: [Outline], axis: Axis, kerf: Length) -> Position {
  knots.first_gap(parts, axis, kerf)
    else parts.map(part => part.rect.span(axis).end).max()
    else panic("a knot has more than one part")
}
