// Small layouts for the tests of the search, and a slow model that says which can be cut.
import random
import ./bench { Outline }
import ./geometry { Axis, Rect }

pub const small_sheet = Rect.at(0, 0, 18, 14)

pub type Kerf = Int where 1 <= it <= 2

pub fn outlines(rects: [Rect]) -> List<Outline> {
  List.filled_by(rects.size, part => Outline { part, rect: rects[part] })
}

// Four parts that chase each other round a hole, one tick apart.
pub fn pinwheel(x: Int, y: Int) -> List<Rect> {
  [
    Rect.at(x, y, 5, 2),
    Rect.at(x + 6, y, 2, 5),
    Rect.at(x + 3, y + 6, 5, 2),
    Rect.at(x, y + 3, 2, 5),
  ]
}

// Scatters parts on the small sheet. A third of the layouts may have parts that are too close, and
// the rest are packed tightly enough that many have a knot.
pub fn scatter(seed: u64, kerf: Kerf) -> List<Outline> {
  var rng = random.new(seed), rects = List<Rect>()
  is_careless = rng.below(3) == 0
  for _ in 0..rng.below(if is_careless { 6 } else { 120 }) {
    (length, width) = (1 + rng.below(9), 1 + rng.below(7))
    rect = Rect.at(rng.below(19 - length), rng.below(15 - width), length, width)
    if is_careless or rects.all(other => other.clears(rect, kerf)) { rects.push(rect) }
  }

  outlines(rects)
}

// Tries every cut on the small sheet, and backtracks.
pub fn can_be_cut(parts: [Outline], kerf: Kerf) -> Bool {
  if parts.size < 2 { return true }
  var tried = Set<List<Size>>()
  for axis in Axis.all {
    for at in 0..18 {
      near = parts.filter(part => part.rect.span(axis).end <= at)
      far = parts.filter(part => part.rect.span(axis).start >= at + kerf)
      if near.is_empty() or far.is_empty() or near.size + far.size < parts.size { continue }
      key = near.map(part => part.part)
      if tried.has(key) { continue }
      tried.add(key)
      if can_be_cut(near, kerf) and can_be_cut(far, kerf) { return true }
    }
  }

  false
}
