test "the sides may come in either order" (one: BoardSide, other: BoardSide) {
  board = TypedBoard { length: "{one}", width: " {other} mm" }.board() else panic("both are good")
  expect [board.short, board.long] == [one, other].sorted()
}

test "a side is a whole number from 200 to 3000" {
  expect read_side("200") == 200 and read_side("3000") == 3000
  expect read_side(each("199", "3001", "600.5", "1,016", "", "mm", "-600", "wide")) is none
}

test "the smallest board has room for each piece, turned if need be, and is one that she can enter" {
  extents = [Extent { width: 100, height: 350 }, Extent { width: 300, height: 200 }]
  expect smallest_board(extents) == Board(370, 220)
  expect smallest_board([Extent { width: 250, height: 40 }]) == Board(270, 200)
}
