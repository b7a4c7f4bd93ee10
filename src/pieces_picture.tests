import ./sample_shops { scattered_shop }

test "the picture labels each piece as the steps name it, and marks the latest cut" (seed: u64) {
  project = scattered_shop(seed).project
  shown = ShownSheet { project, at: 0, units: :inches }
  :cuts(finished) = project.plan(0) else panic("it can be cut")
  for done, step in finished.steps {
    bench = finished.after(done + 1)
    picture = of(bench, shown)
    expect picture.step == step and picture.shapes.size == bench.pieces.size
    for piece in bench.pieces {
      drawn = picture.shapes.first_where(drawn => drawn.rect == piece.rect) else panic("it's drawn")

      // The words begin as in "piece 4," or "part A side,", or with "scrap,", which has no label.
      words = wording.piece(piece, shown)
      expect drawn.label == (words.cut(',').0.words().get(1) else "")
      expect words.contains(drawn.size)
    }
  }
}
