fn squares(count: Int, side: Size) -> List<Extent> {
  List.filled(count, Extent { width: side, height: side })
}

test "pieces may come right up to the margins and the spacing" {
  // There's 10 + 100 + 5 + 100 + 10 each way.
  expect pack(squares(4, 100), Board(225, 225)).size == 1
  expect pack(squares(4, 100), Board(225, 224)).size == 2
  expect pack(squares(4, 100), Board(224, 224)).size == 4
}

test "a piece is turned to fill a gap" {
  [nest] = pack(
    [Extent { width: 200, height: 180 }, Extent { width: 180, height: 75 }],
    Board(300, 200),
  ) else panic("they share a board")
  expect nest.spots.map(it => it.is_turned) == [false, true]
}

type Length = Int where 1 <= it <= 180

test "no piece goes on a later board if it would fit beside those of an earlier one" (
  sizes: List<(Length, Length)>,
) {
  extents = sizes.map(it => Extent { width: it.0, height: it.1 })
  nests = pack(extents, Board(400, 200))
  expect nests.sum(it => it.spots.size) == extents.size
  for i, nest in nests {
    spare = 390 - 5 - (nest.spots.map(it => it.area.right).max() else 0)
    expect nests[i + 1..].all(later => later.spots.all(it => extents[it.piece].short() > spare))
  }
}
