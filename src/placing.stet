// Finds the first place for a new part at which its whole sheet can still be cut.
//
// The search goes along rows from the top left. Whatever blocks the saw at one place also blocks it
// in a whole zone of them, so the search skips to the far side of that zone.
import ./bench { Outline, are_distinct }
import ./geometry { Axis, Position, Rect }
import ./knots { Knot, divides, has_no_knot, is_knot, is_knot_among }
import ./measure { Length }

// The part that needs a place, with its size along the grain and across it.
pub data Newcomer { part: Size, length: Length, width: Length }

fn Newcomer.at(self, x: Position, y: Position) -> Outline {
  Outline { part: @part, rect: Rect.at(x, y, @length, @width) }
}

pub spec fn is_place_for(place: Outline, newcomer: Newcomer) -> Bool {
  place.part == newcomer.part
    and place.rect.x.end == place.rect.x.start + newcomer.length
    and place.rect.y.end == place.rect.y.start + newcomer.width
}

// With a part at this place as well, the whole sheet can be cut.
pub spec fn can_join(place: Outline, others: [Outline], kerf: Int) -> Bool {
  has_no_knot(others + [place], kerf)
}

// The first is higher, or as high and farther left.
spec fn comes_before(first: Rect, second: Rect) -> Bool {
  first.y.start < second.y.start
    or (first.y.start == second.y.start and first.x.start < second.x.start)
}

spec fn is_new(part: Int, others: [Outline]) -> Bool {
  are_distinct(others) and every other in others { other.part != part }
}

// Places for the newcomer's top left corner. They stop short of `right` and `bottom`.
data Zone { left: Int, right: Int, top: Int, bottom: Int }

fn Zone.has(self, x: Int, y: Int) -> Bool { @left <= x < @right and @top <= y < @bottom }

spec fn is_blocked(zone: Zone, others: [Outline], newcomer: Newcomer, kerf: Int) -> Bool {
  every place: Outline {
    if is_place_for(place, newcomer) and zone.has(place.rect.x.start, place.rect.y.start) {
      not can_join(place, others, kerf)
    }
  }
}

// `others` are the parts that are already on the sheet.
pub fn first_place(sheet: Rect, others: [Outline], newcomer: Newcomer, kerf: Length) -> Outline? {
  proved require is_new(newcomer.part, others)

  // **The sheet can be cut with the part there, and at no place that's higher, or as high and
  // farther left.** If there's no result, no place on the sheet would do.
  claim if result is some(found) {
    is_place_for(found, newcomer) and sheet.holds(found.rect) and can_join(found, others, kerf)
  }

  claim every place: Outline {
    if is_place_for(place, newcomer) and sheet.holds(place.rect) and can_join(place, others, kerf) {
      result is some(found) and not comes_before(place.rect, found.rect)
    }
  }

  claim terminates

  // Another part never undoes a knot.
  if knots.find(others, kerf) is not none { return none }

  var blocked = others.map(other => zone_too_close(other.rect, newcomer, kerf))
  prove every zone in blocked { is_blocked(zone, others, newcomer, kerf) } by {
    too_close_is_blocked(others, newcomer, kerf)
  }

  var y: Int = sheet.y.start
  while y + newcomer.width <= sheet.y.end {
    invariant every zone in blocked { is_blocked(zone, others, newcomer, kerf) }
    invariant every place: Outline {
      if is_place_for(place, newcomer) and sheet.holds(place.rect) and place.rect.y.start < y {
        not can_join(place, others, kerf)
      }
    }

    decreases sheet.y.end - y

    var x: Int = sheet.x.start, next_y: Int = sheet.y.end
    while x + newcomer.length <= sheet.x.end {
      invariant y < next_y
      invariant every zone in blocked { is_blocked(zone, others, newcomer, kerf) }
      invariant every place: Outline {
        if is_place_for(place, newcomer)
            and sheet.holds(place.rect)
            and place.rect.x.start < x
            and y <= place.rect.y.start < next_y {
          not can_join(place, others, kerf)
        }
      }

      decreases sheet.x.end - x

      zone = if blocked.first_where(known => known.has(x, y)) is some(known) {
        copy known
      } else {
        tried = newcomer.at(x, y)
        knot = knots.find(others + [tried], kerf) else return tried
        found = zone_of_knot(knot, tried, kerf)
        proof knot_blocks_zone(knot, tried, found, others, newcomer, kerf)
        blocked.push(found)
        found
      }

      (x, next_y) = (zone.right, min(next_y, zone.bottom))
    }

    y = next_y
  }

  none
}

// Where the newcomer would be less than a blade's width from another part.
fn zone_too_close(other: Rect, newcomer: Newcomer, kerf: Length) -> Zone {
  Zone {
    left: other.x.start - kerf - newcomer.length + 1,
    right: other.x.end + kerf,
    top: other.y.start - kerf - newcomer.width + 1,
    bottom: other.y.end + kerf,
  }
}

proof fn too_close_is_blocked(others: [Outline], newcomer: Newcomer, kerf: Length) {
  require is_new(newcomer.part, others)

  claim every other in others {
    is_blocked(zone_too_close(other.rect, newcomer, kerf), others, newcomer, kerf)
  }

  prove every other in others {
    every place: Outline {
      if place.part == newcomer.part and not other.rect.clears(place.rect, kerf) {
        is_knot_among([other, place], others + [place], kerf)
      }
    }
  }
}

// Where the newcomer would stay in a knot, as it moves right and down from the place that was
// tried.
fn zone_of_knot(knot: Knot, tried: Outline, kerf: Length) -> Zone {
  claim is_zone_of(result, knot.filter(part => part != tried), tried, kerf)

  rest = knot.filter(part => part != tried)
  Zone {
    left: tried.rect.x.start,
    right: first_opening(rest, :x, kerf) + kerf,
    top: tried.rect.y.start,
    bottom: first_opening(rest, :y, kerf) + kerf,
  }
}

spec fn is_zone_of(zone: Zone, rest: [Outline], tried: Outline, kerf: Int) -> Bool {
  (zone.left, zone.top) == (tried.rect.x.start, tried.rect.y.start)
    and is_first_opening(rest, :x, zone.right - kerf, kerf)
    and is_first_opening(rest, :y, zone.bottom - kerf, kerf)
}

spec fn is_first_opening(parts: [Outline], axis: Axis, at: Int, kerf: Int) -> Bool {
  is_opening(parts, axis, at, kerf) and every other: Int {
    if is_opening(parts, axis, other, kerf) { at <= other }
  }
}

// A blade that starts at `at` misses all of the parts, and has some behind it.
spec fn is_opening(parts: [Outline], axis: Axis, at: Int, kerf: Int) -> Bool {
  (every part in parts {
    part.rect.span(axis).end <= at or at + kerf <= part.rect.span(axis).start
  }) and any part in parts { part.rect.span(axis).end <= at }
}

fn first_opening(parts: [Outline], axis: Axis, kerf: Length) -> Position {
  claim is_first_opening(parts, axis, result, kerf)

  knots.first_gap(parts, axis, kerf)
    else parts.map(part => part.rect.span(axis).end).max()
    else panic("a knot has more than one part")
}

proof fn knot_blocks_zone(
  knot: [Outline],
  tried: Outline,
  zone: Zone,
  others: [Outline],
  newcomer: Newcomer,
  kerf: Length,
) {
  require is_new(newcomer.part, others) and is_place_for(tried, newcomer)
  require has_no_knot(others, kerf) and is_knot_among(knot, others + [tried], kerf)
  require is_zone_of(zone, knot.filter(part => part != tried), tried, kerf)

  claim zone.has(tried.rect.x.start, tried.rect.y.start)
    and is_blocked(zone, others, newcomer, kerf)

  rest = knot.filter(part => part != tried)

  // The others have no knot by themselves.
  prove not is_knot_among(knot, others, kerf)

  // So this one needs the newcomer.
  prove knot.has(tried)
  prove every part in rest { others.has(part) }
  prove are_distinct(rest) and rest.size > 0
  prove not divides(knot, :x, zone.right - kerf, kerf)
    and not divides(knot, :y, zone.bottom - kerf, kerf)
  prove every place: Outline {
    if is_place_for(place, newcomer) and zone.has(place.rect.x.start, place.rect.y.start) {
      is_knot_among(rest + [place], others + [place], kerf)
    }
  } by {
    stays_undivided(knot, tried, place, :x, zone.right - kerf, kerf)
    stays_undivided(knot, tried, place, :y, zone.bottom - kerf, kerf)
  }
}

// Until a part of a knot has moved past the first opening among the rest, any cut that divided them
// would have divided the knot.
proof fn stays_undivided(
  knot: [Outline],
  tried: Outline,
  moved: Outline,
  axis: Axis,
  opening: Int,
  kerf: Length,
) {
  spec rest = knot.filter(part => part != tried)

  require knot.has(tried) and is_first_opening(rest, axis, opening, kerf)
  require tried.rect.span(axis).end <= moved.rect.span(axis).end
    and moved.rect.span(axis).start < opening + kerf

  claim every at: Int {
    if divides(rest + [moved], axis, at, kerf) { divides(knot, axis, at, kerf) }
  }
}
