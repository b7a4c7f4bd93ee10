const part = Outline { part: 0, rect: Rect.at(10, 10, 30, 20) }

// A sheet of 100 by 50 with one part on it, and a blade that's 2 wide.
fn small_bench() -> Bench { Bench.new(Rect.at(0, 0, 100, 50), 2, [part]) }

test "a cut leaves the fence's width on one side, and loses a blade's width" {
  var bench = small_bench()
  bench.cut(0, Cut { edge: :top, fence: 30 })
  expect bench.pieces == [
    Piece { number: 2, rect: Rect.at(0, 0, 100, 30), parts: [part] },
    Piece { number: 3, rect: Rect.at(0, 32, 100, 18), parts: [] },
  ]
  expect bench.steps[0].blade == Rect.at(0, 30, 100, 2)
}

test "the fence can be on the far edge" {
  var bench = small_bench()
  bench.cut(0, Cut { edge: :right, fence: 90 })
  expect bench.pieces.map(piece => piece.rect) == [Rect.at(10, 0, 90, 50), Rect.at(0, 0, 8, 50)]
}

test "a blade that hangs over the edge leaves only sawdust beyond it" {
  var bench = small_bench()
  fence = each(48, 49)
  bench.cut(0, Cut { edge: :top, fence })
  expect bench.pieces.size == 1 and bench.steps[0].blade == Rect.at(0, fence, 100, 50 - fence)
}

test "a cut that would touch a part or miss the piece isn't allowed" {
  piece = small_bench().pieces[0]
  for fence in 1..60 {
    expect piece.allows(Cut { edge: :top, fence }, 2) == (fence <= 8 or 30 <= fence < 50)
  }
}

test "the bench can be seen as it was after each cut" {
  var bench = small_bench()
  var seen: List<Bench> = [bench]
  bench.cut(0, Cut { edge: :top, fence: 30 })
  seen.push(bench)
  bench.cut(0, Cut { edge: :left, fence: 40 })
  seen.push(bench)
  for count, earlier in seen { expect bench.after(count) == earlier }
  expect bench.pieces.map(piece => piece.number) == [3, 4, 5]
}
