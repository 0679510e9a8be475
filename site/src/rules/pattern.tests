import ./fixtures { Sample }

fn are_apart(a: Bounds, b: Bounds) -> Bool {
  a.high.x < b.low.x or b.high.x < a.low.x or a.high.y < b.low.y or b.high.y < a.low.y
}

test "no two pieces overlap" (sample: Sample) {
  all = Pattern(sample.cradle(), sample.card()).all()
  for i, placed in all {
    expect all[..i].all(other => are_apart(placed.bounds(), other.bounds()))
  }
}

test "every corner of every piece is on just one sheet" (sample: Sample, paper: Paper) {
  pattern = Pattern(sample.cradle(), sample.card())
  areas = pattern.tiles(paper).map(tile => tile.area(paper))
  for placed in pattern.all() {
    for corner in placed.piece.outline {
      Point { x, y } = corner.plus(placed.shift)
      expect areas.count(
        it => F64(it.left) <= x < F64(it.right) and F64(it.top) <= y < F64(it.bottom)
      ) == 1
    }
  }
}
