// One sheet as it's sawn into pieces. The only way to change a Bench is to make a cut, so its
// claims hold after every step of every plan.
import ./geometry { Axis, Rect, Span }
import ./measure { Length }

// Where a part lies on its sheet. `part` is its position in the project's list.
pub data Outline { part: Size, rect: Rect }

// The edge of a piece that rides against the fence. `axis` is the one that the fence measures
// along.
pub table Edge | axis: Axis | is_at_start: Bool {
  top          | :y         | true
  bottom       | :y         | false
  left         | :x         | true
  right        | :x         | false
}

// What the woodworker is told to do. `fence` is the distance from the fence to the blade.
pub data Cut { edge: Edge, fence: Length }

// A loose piece of wood, and the parts that are still in it. The whole sheet is number 1.
pub data Piece { number: Size, rect: Rect, parts: List<Outline> }

pub data Step {
  piece: Piece,
  cut: Cut,
  // The wood that becomes sawdust.
  blade: Rect,
  // The piece between the fence and the blade.
  fenced: Piece,
  // The piece beyond the blade, unless the blade only shaved an edge.
  beyond: Piece?,
}

pub fn Step.results(self) -> List<Piece> {
  if @beyond is some(beyond) { [@fenced, beyond] } else { [@fenced] }
}

pub type Bench {
  pub readonly sheet: Rect,
  pub readonly kerf: Length,
  pub readonly parts: List<Outline>,
  pub readonly pieces: List<Piece>,
  pub readonly steps: List<Step>,
}
  // **Every cut crosses its whole piece without touching a part.**
  claim every step in @steps { crosses(step.blade, step.piece.rect) }
  claim every step in @steps {
    every part in @parts { not share_wood(step.blade, part.rect) }
  }
  // Each step's pieces are the ones that its fence setting really makes.
  claim every step in @steps { follows_fence(step, @kerf) }
  claim every step in @steps { shares_out_parts(step) }
  // **The pieces and the sawdust add up exactly to the sheet.**
  claim @pieces.sum(piece => area(piece.rect)) + @steps.sum(step => area(step.blade))
    == area(@sheet)
  // Every part is in a piece, and no piece has a part that isn't on the sheet.
  claim every part in @parts {
    any piece in @pieces { piece.parts.has(part) }
  }
  claim @pieces.sum(piece => area_of_parts(piece.parts)) == area_of_parts(@parts)
  claim every piece in @pieces { lists_its_parts(piece, @parts) }
  claim are_distinct(@parts) and every piece in @pieces { are_distinct(piece.parts) }
  // **Each step cuts a piece that the steps before it left,** and the pieces are what they all
  // leave.
  claim every at, step in @steps { left_by(@steps[..at], @sheet, @parts).has(step.piece) }
  claim @pieces == left_by(@steps, @sheet, @parts)
  // **A number names one piece, and is never used again.** They count up from the whole sheet's.
  claim every at, step in @steps { is_numbered_from(step, highest_number(@steps[..at]) + 1) }
  claim numbers_rise(@pieces)
  claim @pieces.last() is some(newest) and newest.number == highest_number(@steps)

// The pieces that are left by following the steps, which name them by number.
pub spec fn left_by(steps: [Step], sheet: Rect, parts: List<Outline>) -> [Piece] {
  step = steps.last() else return [Piece { number: 1, rect: sheet, parts }]
  left_by(steps[..steps.size - 1], sheet, parts).filter(piece => piece.number != step.piece.number)
    + step.results()
}

spec fn numbers_rise(pieces: [Piece]) -> Bool {
  every i in 0..pieces.size {
    every j in 0..i { pieces[j].number < pieces[i].number }
  }
}

spec fn is_numbered_from(step: Step, number: Int) -> Bool {
  step.fenced.number == number and if step.beyond is some(beyond) { beyond.number == number + 1 }
}

spec fn highest_number(steps: [Step]) -> Int {
  step = steps.last() else return 1
  (step.beyond else step.fenced).number
}

pub spec fn area(rect: Rect) -> Int { (rect.x.end - rect.x.start) * (rect.y.end - rect.y.start) }

pub spec fn area_of_parts(parts: [Outline]) -> Int { parts.sum(part => area(part.rect)) }

pub spec fn are_distinct(parts: [Outline]) -> Bool {
  every i in 0..parts.size {
    every j in 0..i { parts[j].part != parts[i].part }
  }
}

pub spec fn share_wood(a: Rect, b: Rect) -> Bool {
  max(a.x.start, b.x.start) < min(a.x.end, b.x.end)
    and max(a.y.start, b.y.start) < min(a.y.end, b.y.end)
}

spec fn crosses(blade: Rect, piece: Rect) -> Bool {
  piece.holds(blade) and (blade.x == piece.x or blade.y == piece.y)
}

// The fenced piece, the blade and the piece beyond lie side by side, in that order from the fence,
// and fill the piece that was cut. The blade takes its full width unless the piece ends first.
spec fn follows_fence(step: Step, kerf: Int) -> Bool {
  (piece, edge, fence) = (step.piece.rect, step.cut.edge, step.cut.fence)
  size = piece.span(edge.axis).size()
  is_band(step.fenced.rect, piece, edge, 0, fence)
    and is_band(step.blade, piece, edge, fence, min(fence + kerf, size))
    and match step.beyond {
      some(beyond) => is_band(beyond.rect, piece, edge, fence + kerf, size)
      none => size <= fence + kerf
    }
}

// Each part goes with the piece that it lies in.
spec fn shares_out_parts(step: Step) -> Bool {
  (parts, near) = (step.piece.parts, step.fenced.rect)
  step.fenced.parts == parts.filter(part => near.holds(part.rect)) and match step.beyond {
    some(beyond) => beyond.parts == parts.filter(part => not near.holds(part.rect))
    none => step.fenced.parts == parts
  }
}

// `band` is all of `piece` that's between `near` and `far` from that edge.
spec fn is_band(band: Rect, piece: Rect, edge: Edge, near: Int, far: Int) -> Bool {
  (x, y) = (piece.x, piece.y)
  match edge {
    :top => band.x == x and band.y.start == y.start + near and band.y.end == y.start + far
    :bottom => band.x == x and band.y.end == y.end - near and band.y.start == y.end - far
    :left => band.y == y and band.x.start == x.start + near and band.x.end == x.start + far
    :right => band.y == y and band.x.end == x.end - near and band.x.start == x.end - far
  }
}

spec fn lists_its_parts(piece: Piece, all: [Outline]) -> Bool {
  (every part in piece.parts { piece.rect.holds(part.rect) and all.has(part) })
    and every part in all {
      piece.parts.has(part) or not share_wood(piece.rect, part.rect)
    }
}

pub fn Bench.new(sheet: Rect, kerf: Length, parts: [Outline]) -> Bench {
  require parts.all(part => sheet.holds(part.rect))
  proved require are_distinct(parts)

  claim result.sheet == sheet and result.kerf == kerf and result.parts == parts

  whole = Piece { number: 1, rect: sheet, parts }
  Bench { sheet, kerf, parts, pieces: [whole], steps: [] }
}

// Returns whether the blade would pass through this piece and miss its parts.
pub fn Piece.allows(self, cut: Cut, kerf: Length) -> Bool {
  cut.fence < @rect.span(cut.edge.axis).size()
    and @parts.all(part => part.rect.clears(blade_of(@rect, cut, kerf), 0))
}

fn blade_of(piece: Rect, cut: Cut, kerf: Length) -> Rect {
  band(piece, cut.edge, cut.fence, min(cut.fence + kerf, piece.span(cut.edge.axis).size()))
}

// Returns the strip of a piece that's between `near` and `far` from an edge.
fn band(piece: Rect, edge: Edge, near: Size, far: Size) -> Rect {
  require near < far <= piece.span(edge.axis).size()

  whole = piece.span(edge.axis)
  span = if edge.is_at_start {
    Span { start: whole.start + near, end: whole.start + far }
  } else {
    Span { start: whole.end - far, end: whole.end - near }
  }

  piece.with_span(edge.axis, span)
}

// Cuts a piece, and numbers what it falls into from `number` on.
fn saw(piece: Piece, cut: Cut, kerf: Length, number: Size) -> Step {
  require piece.allows(cut, kerf)
  proved require every part in piece.parts { piece.rect.holds(part.rect) }

  claim result.piece == piece and result.cut == cut and follows_fence(result, kerf)
  claim every part in piece.parts { not share_wood(result.blade, part.rect) }
  claim shares_out_parts(result)
  claim if result.beyond is some(beyond) {
    area_of_parts(result.fenced.parts) + area_of_parts(beyond.parts) == area_of_parts(piece.parts)
  }

  size = piece.rect.span(cut.edge.axis).size()
  near = band(piece.rect, cut.edge, 0, cut.fence)
  fenced = Piece { number, rect: near, parts: piece.parts.filter(part => near.holds(part.rect)) }
  beyond: Piece? = if cut.fence + kerf < size {
    Piece {
      number: number + 1,
      rect: band(piece.rect, cut.edge, cut.fence + kerf, size),
      parts: piece.parts.filter(part => not near.holds(part.rect)),
    }
  } else {
    none
  }

  Step { piece, cut, blade: blade_of(piece.rect, cut, kerf), fenced, beyond }
}

// Takes the piece at that position off the bench, cuts it, and puts what's left at the end.
pub fn Bench.cut(edit self, at: Size, cut: Cut) {
  require at < @pieces.size and @pieces[at].allows(cut, @kerf)

  claim @sheet == old @sheet and @kerf == old @kerf and @parts == old @parts
  claim @steps.last() is some(step)
    and @steps == old @steps + [step]
    and step.piece == (old @pieces)[at]
    and step.cut == cut
    and @pieces == (old @pieces).without(at) + step.results()

  proof number_picks_one(@pieces, at)

  // The newest piece is always last, and has the highest number.
  step = saw(@pieces[at], cut, @kerf, @pieces[@pieces.size - 1].number + 1)
  proof results_list_their_parts(step, @kerf, @parts)
  @pieces.remove(at)
  @pieces.append(step.results())
  @steps.push(step)
}

// Returns the bench as it was after its first `count` cuts.
pub fn Bench.after(self, count: Size) -> Bench {
  require count <= @steps.size

  // **The pieces that are shown after a cut are the ones that the steps so far leave.**
  claim result.sheet == @sheet and result.kerf == @kerf and result.parts == @parts
  claim result.steps == @steps[..count]

  var earlier = Bench.new(@sheet, @kerf, @parts)
  for done, step in @steps[..count] {
    invariant earlier.steps == @steps[..done]

    // So the search below always finds it.
    prove earlier.pieces.has(step.piece)

    at = earlier.pieces.find_last_where(piece => piece.number == step.piece.number)
      else panic("each step cuts a piece that the steps before it left")

    prove earlier.pieces[at] == step.piece

    // allow(slow-guard): checking the cut costs no more than making it.
    earlier.cut(at, step.cut)
    proof same_cut_same_step(earlier.steps[done], step, @kerf)
  }

  earlier
}

proof fn results_list_their_parts(step: Step, kerf: Int, all: [Outline]) {
  require kerf > 0 and follows_fence(step, kerf) and shares_out_parts(step)
  require lists_its_parts(step.piece, all) and are_distinct(step.piece.parts)
  require every part in step.piece.parts { not share_wood(step.blade, part.rect) }

  claim lists_its_parts(step.fenced, all) and are_distinct(step.fenced.parts)
  claim if step.beyond is some(beyond) {
    lists_its_parts(beyond, all) and are_distinct(beyond.parts)
  }
}

proof fn number_picks_one(pieces: [Piece], at: Int) {
  require numbers_rise(pieces) and 0 <= at < pieces.size

  claim pieces.filter(piece => piece.number != pieces[at].number) == pieces.without(at)
}

proof fn same_cut_same_step(a: Step, b: Step, kerf: Int) {
  require a.piece == b.piece and a.cut == b.cut
  require follows_fence(a, kerf) and shares_out_parts(a) and is_numbered_from(a, b.fenced.number)
  require follows_fence(b, kerf) and shares_out_parts(b) and is_numbered_from(b, b.fenced.number)

  claim a == b
}
