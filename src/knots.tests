import ./geometry { Rect }
import ./layouts { Kerf, can_be_cut, outlines, pinwheel, scatter }

fn knots_in(parts: [Outline], kerf: Length) -> List<Knot> {
  find_all(find(parts, kerf) else return [], parts, kerf)
}

fn blamed(rects: [Rect], kerf: Length) -> List<List<Size>> {
  knots_in(outlines(rects), kerf).map(knot => knot.map(part => part.part).sorted()).sorted()
}

test "a pinwheel is a knot, and the part in its middle isn't to blame" {
  expect blamed(pinwheel(0, 0) + [Rect.at(3, 3, 2, 2)], 1) == [[0, 1, 2, 3]]
}

test "each knot is reported by itself" {
  rects = pinwheel(0, 0) + [Rect.at(0, 20, 5, 5)] + pinwheel(9, 4)
  expect blamed(rects, 1) == [[0, 1, 2, 3], [5, 6, 7, 8]]
}

test "two parts need a whole blade's width between them" {
  rects = [Rect.at(0, 0, 5, 5), Rect.at(8, 0, 5, 5)]
  expect blamed(rects, 3).is_empty() and blamed(rects, 4) == [[0, 1]]
}

test "parts that touch at a corner, or lie on top of each other, are a knot" {
  other = each(Rect.at(5, 5, 5, 5), Rect.at(0, 0, 5, 5), Rect.at(1, 1, 1, 1))
  expect blamed([Rect.at(0, 0, 5, 5), other], 1) == [[0, 1]]
}

test "every part of a knot is to blame, and the others can be cut" (seed: u64, kerf: Kerf) {
  parts = scatter(seed, kerf)
  knots = knots_in(parts, kerf)
  expect knots.is_empty() == can_be_cut(parts, kerf)
  expect can_be_cut(parts.filter(part => not knots.any(knot => knot.has(part))), kerf)
  for knot in knots {
    expect not can_be_cut(knot, kerf)
    for part in knot { expect can_be_cut(knot.filter(other => other != part), kerf) }
  }
}

test "the scattered layouts include every kind" {
  sizes = List.filled_by(200, seed => knots_in(scatter(u64(seed), 1), 1).first()?.size else 0)
  expect sizes.count(size => size == 0) >= 10
  expect sizes.count(size => size == 2) >= 10
  expect sizes.count(size => size >= 4) >= 10
}
