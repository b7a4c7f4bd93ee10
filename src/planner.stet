// Searches for an order of cuts that frees every part, and accounts for the wood that's left.
import ./bench { Bench, Cut, Edge, Outline, Piece, are_distinct, area, area_of_parts }
import ./geometry { Axis, Rect }
import ./knots { Knot, are_to_blame, is_knot, is_knot_among }
import ./measure { Length }

pub data Saw {
  // The width of the blade's cut.
  kerf: Length,
  // A leftover is worth keeping if both of its sides are at least this long.
  min_leftover: Length,
}

// Which cut to make first when there's a choice. A rip runs along the grain.
pub table Order   | title: Str        | axes: [Axis; 2] {
  leftovers_first | "leftovers first" | [:y, :x]
  rips_first      | "rips first"      | [:y, :x]
  crosscuts_first | "crosscuts first" | [:x, :y]
}

pub fn Order.next(self) -> Order { Order.all[(Int(self) + 1) % Order.all.size] }

pub type Plan = cuts(Bench) | blocked(List<Knot>)

pub fn plan(sheet: Rect, parts: [Outline], saw: Saw, order: Order) -> Plan {
  proved require are_distinct(parts)
  proved require every part in parts { sheet.holds(part.rect) }

  // The cuts are for this sheet, blade and parts, so all of Bench's claims are about them.
  claim if result is :cuts(done) {
    done.sheet == sheet and done.kerf == saw.kerf and done.parts == parts
  }

  // **Every part ends up as a piece of exactly its own size.**
  claim if result is :cuts(done) {
    every part in parts {
      any piece in done.pieces { piece.rect == part.rect and piece.parts == [part] }
    }
  }

  claim if result is :cuts(done) {
    every piece in done.pieces { is_finished(piece) }
  }

  // **The parts, the pieces with no part in them and the sawdust add up exactly to the sheet.**
  claim if result is :cuts(done) {
    area_of_parts(parts)
        + done.pieces.sum(piece => if piece.parts.is_empty() { area(piece.rect) } else { 0 })
        + done.steps.sum(step => area(step.blade))
      == area(sheet)
  }

  // **A layout is refused only for parts that no straight cut can divide.**
  claim if result is :blocked(found) { are_to_blame(found, parts, saw.kerf) }

  var bench = Bench.new(sheet, saw.kerf, parts)

  // Going on with the newest piece keeps cuts with the same fence setting together.
  while bench.pieces.find_last_where(piece => not is_finished(piece)) is some(at) {
    invariant bench.sheet == sheet and bench.kerf == saw.kerf and bench.parts == parts

    // Each cut turns some wood into sawdust.
    decreases bench.pieces.sum(piece => area(piece.rect))

    piece = bench.pieces[at]
    cut = next_cut(piece, saw, order)
      else return :blocked(knots.find_all(piece.parts, parts, saw.kerf))

    // So the test that `Bench.cut` makes of its argument can't fail.
    prove piece.allows(cut, saw.kerf)

    // allow(slow-guard): checking the cut costs no more than making it.
    bench.cut(at, cut)
  }

  proof finished_pieces_add_up(bench.pieces)
  :cuts(bench)
}

pub fn is_finished(piece: Piece) -> Bool {
  piece.parts.is_empty() or (piece.parts.size == 1 and piece.parts[0].rect == piece.rect)
}

proof fn finished_pieces_add_up(pieces: [Piece]) {
  require every piece in pieces { is_finished(piece) }

  claim pieces.sum(piece => area(piece.rect))
    == pieces.sum(piece => area_of_parts(piece.parts))
      + pieces.sum(piece => if piece.parts.is_empty() { area(piece.rect) } else { 0 })
}

fn next_cut(piece: Piece, saw: Saw, order: Order) -> Cut? {
  proved require not is_finished(piece) and are_distinct(piece.parts)
  proved require every part in piece.parts { piece.rect.holds(part.rect) }

  claim match result {
    some(cut) => piece.allows(cut, saw.kerf)
    none => is_knot(piece.parts, saw.kerf)
  }

  if order is :leftovers_first and largest_leftover(piece, saw) is some(cut) { return cut }
  cut_on(piece, order.axes[0], saw.kerf) else cut_on(piece, order.axes[1], saw.kerf)
}

// Returns a cut that divides the parts along the axis, or else one that trims them.
fn cut_on(piece: Piece, axis: Axis, kerf: Length) -> Cut? {
  (near, far) = if axis is :y { (Edge.top, Edge.bottom) } else { (Edge.left, Edge.right) }
  if knots.first_gap(piece.parts, axis, kerf) is some(at) {
    return Cut { edge: near, fence: at - piece.rect.span(axis).start }
  }

  trim(piece, near) else trim(piece, far)
}

// Returns the cut that takes off the bare wood opposite this edge, if there is any. The parts stay
// on the fence's side of the blade, where their size doesn't depend on the blade's true width.
fn trim(piece: Piece, edge: Edge) -> Cut? {
  farthest = try piece.parts.max_by(part => reach(piece.rect, edge, part.rect))
  fence = reach(piece.rect, edge, farthest.rect)
  if fence < piece.rect.span(edge.axis).size() { Cut { edge, fence } } else { none }
}

// The distance from a piece's edge to the far side of a part.
fn reach(piece: Rect, edge: Edge, part: Rect) -> Int {
  (outer, inner) = (piece.span(edge.axis), part.span(edge.axis))
  if edge.is_at_start { inner.end - outer.start } else { outer.end - inner.start }
}

// Returns the trimming cut that frees the largest leftover that's worth keeping.
fn largest_leftover(piece: Piece, saw: Saw) -> Cut? {
  var best: Cut? = none, best_area = 0
  for edge in Edge.all {
    cut = trim(piece, edge) else continue
    depth = piece.rect.span(edge.axis).size() - cut.fence - saw.kerf
    breadth = piece.rect.span(edge.axis.other()).size()
    if saw.is_worth_keeping(depth, breadth) and depth * breadth > best_area {
      (best, best_area) = (cut, depth * breadth)
    }
  }

  best
}

fn Saw.is_worth_keeping(self, length: Int, width: Int) -> Bool {
  min(length, width) >= @min_leftover
}

// What a piece is good for.
pub type Fate = to_cut | part(Outline) | leftover | scrap

pub spec fn is_useful(piece: Piece, saw: Saw) -> Bool {
  piece.parts.size == 0
    and piece.rect.x.end - piece.rect.x.start >= saw.min_leftover
    and piece.rect.y.end - piece.rect.y.start >= saw.min_leftover
}

pub fn fate(piece: Piece, saw: Saw) -> Fate {
  // **A piece is called a part only if it's exactly that part, and scrap only if it has none.**
  claim if result is :part(part) { piece.parts == [part] and piece.rect == part.rect }
  claim (result is :leftover | :scrap) == piece.parts.is_empty()
  claim (result is :leftover) == is_useful(piece, saw)

  if not is_finished(piece) { return :to_cut }
  if piece.parts.first() is some(part) { return :part(part) }
  if saw.is_worth_keeping(piece.rect.x.size(), piece.rect.y.size()) { :leftover } else { :scrap }
}

// Where a sheet's area has gone.
pub data Tally {
  to_cut: Size = 0,
  parts: Size = 0,
  leftovers: Size = 0,
  scrap: Size = 0,
  sawdust: Size,
}

pub fn tally(bench: Bench, saw: Saw) -> Tally {
  // **The totals that are shown add up exactly to the sheet.**
  claim result.to_cut + result.parts + result.leftovers + result.scrap + result.sawdust
    == area(bench.sheet)
  claim if every piece in bench.pieces { is_finished(piece) } {
    result.to_cut == 0 and result.parts == area_of_parts(bench.parts)
  }

  claim result.leftovers
    == bench.pieces.sum(piece => if is_useful(piece, saw) { area(piece.rect) } else { 0 })
  claim result.sawdust == bench.steps.sum(step => area(step.blade))

  var total = Tally { sawdust: bench.steps.sum(step => step.blade.area()) }
  for at, piece in bench.pieces {
    invariant if every piece in bench.pieces { is_finished(piece) } {
      total.to_cut == 0
        and total.parts == bench.pieces[..at].sum(piece => area_of_parts(piece.parts))
    }

    invariant total.to_cut + total.parts + total.leftovers + total.scrap
      == bench.pieces[..at].sum(piece => area(piece.rect))

    match fate(piece, saw) {
      :to_cut => total.to_cut += piece.rect.area()
      :part(_) => total.parts += piece.rect.area()
      :leftover => total.leftovers += piece.rect.area()
      :scrap => total.scrap += piece.rect.area()
    }
  }

  total
}

// **A knot really can't be cut.** Any cut that misses the parts of a piece leaves all of a knot on
// one side of the blade, so no sequence of cuts ever frees them.
pub proof fn no_cut_undoes_a_knot(piece: Piece, knot: [Outline], cut: Cut, kerf: Length) {
  require every part in piece.parts { piece.rect.holds(part.rect) }
  require is_knot_among(knot, piece.parts, kerf) and piece.allows(cut, kerf)

  claim (every part in knot { reach(piece.rect, cut.edge, part.rect) <= cut.fence })
    or every part in knot { reach(piece.rect, cut.edge, part.rect) > cut.fence + kerf }

  span = piece.rect.span(cut.edge.axis)
  at = if cut.edge.is_at_start { span.start + cut.fence } else { span.end - cut.fence - kerf }
  prove not knots.divides(knot, cut.edge.axis, at, kerf)
}
