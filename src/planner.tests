import ./layouts { Kerf, can_be_cut, outlines, pinwheel, scatter, small_sheet }

const sheet = Rect.at(0, 0, 96, 48)
const thin_blade = Saw { kerf: 1, min_leftover: 6 }

fn cut_up(rects: [Rect], order: Order) -> Bench {
  require rects.all(rect => sheet.holds(rect))

  :cuts(done) = plan(sheet, outlines(rects), thin_blade, order) else panic("it can be cut")
  done
}

fn settings(done: Bench) -> Text {
  done.steps.map(step => "{step.cut.edge.name} {step.cut.fence}").join(", ")
}

const two_shelves = [Rect.at(0, 0, 30, 10), Rect.at(0, 11, 30, 10)]

test "the order decides which cut comes first" {
  expect settings(cut_up(two_shelves, :leftovers_first)) == "left 30, top 21, top 10"
  expect settings(cut_up(two_shelves, :rips_first)) == "top 10, top 10, left 30, left 30"
  expect settings(cut_up(two_shelves, :crosscuts_first)) == "left 30, top 10, top 10"
}

test "an empty sheet, or a part that fills it, needs no cuts" {
  expect cut_up([], each(Order.all)).steps.is_empty()
  expect cut_up([sheet], :leftovers_first).steps.is_empty()
}

test "a part in the middle is trimmed on all four sides" {
  done = cut_up([Rect.at(1, 2, 90, 40)], :rips_first)
  expect settings(done) == "top 42, bottom 40, left 91, right 90"
}

test "a leftover is kept only if both sides are long enough" {
  expect tally(cut_up([Rect.at(0, 0, 90, 41)], :leftovers_first), thin_blade)
    == Tally { parts: 90 * 41, leftovers: 96 * 6, scrap: 5 * 41, sawdust: 96 + 41 }
}

test "a pinwheel blocks the saw" {
  expect plan(sheet, outlines(pinwheel(4, 4)), thin_blade, each(Order.all)) is :blocked([knot])
    and knot.size == 4
}

type Square = (Int, Int)

fn squares(rect: Rect) -> Set<Square> {
  var all = Set<Square>()
  for x in rect.x.start..rect.x.end {
    for y in rect.y.start..rect.y.end { all.add((x, y)) }
  }

  all
}

// How far a square is from the top, bottom, left or right of the sheet.
fn depth(square: Square, edge: Edge) -> Int {
  match edge {
    :top => square.1
    :bottom => -square.1
    :left => square.0
    :right => -square.0
  }
}

// Follows the instructions as a woodworker would, on wood that's made of unit squares.
test "following the fence settings frees every part" (seed: u64, kerf: Kerf, order: Order) {
  (parts, saw) = (scatter(seed, kerf), Saw { kerf, min_leftover: 3 })
  found = plan(small_sheet, parts, saw, order)
  expect (found is :cuts(_)) == can_be_cut(parts, kerf)
  :cuts(done) = found else return

  var pile = Map<Int, Set<Square>>(), sawdust = 0
  pile[1] = squares(small_sheet)
  for count, step in done.steps {
    wood = (pile.swap_remove(step.piece.number) else panic("that piece is on the pile")).keys()
    edge = step.cut.edge
    blade =
      (wood.map(square => depth(square, edge)).min() else panic("it has wood")) + step.cut.fence
    pile[step.fenced.number] = Set.of(wood.filter(square => depth(square, edge) < blade))
    rest = wood.filter(square => depth(square, edge) >= blade + kerf)
    if step.beyond is some(beyond) { pile[beyond.number] = Set.of(rest) }
    sawdust += wood.count(square => blade <= depth(square, edge) < blade + kerf)
    expect rest.is_empty() == (step.beyond is none)

    shown = done.after(count + 1).pieces
    expect pile == Map.of(shown, piece => (Int(piece.number), squares(piece.rect)))
  }

  pieces = pile.values()
  for part in parts { expect pieces.has(squares(part.rect)) }
  total = tally(done, saw)
  expect total.sawdust == sawdust and total.to_cut == 0
  expect total.parts == parts.sum(part => squares(part.rect).size)
}
