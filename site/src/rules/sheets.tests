fn corner_piece(right: Int, bottom: Int) -> Area { Area { left: 0, top: 0, right, bottom } }

test "a piece that just fits takes one sheet, and a millimetre more takes another" {
  expect tiles([corner_piece(172, 249)], :a4).size == 1
  expect tiles([corner_piece(173, 249)], :a4).size == 2
  expect tiles([corner_piece(173, 250)], :a4).size == 4
}

test "a sheet that would be blank is left out, and nothing joins to it" {
  all = tiles([corner_piece(300, 10), corner_piece(10, 300)], :a4)
  expect all.map(tile => (tile.column, tile.row)) == [(0, 0), (1, 0), (0, 1)]
  expect joins(all[1], all, :a4)
    == [Join { edge: :left, neighbor: 1, marks: [(172, 25), (172, 224)] }]
}

test "two sheets that join name each other, and have the same marks" (paper: Paper) {
  all = tiles([corner_piece(900, 900)], paper)
  for i, tile in all {
    expect joins(tile, all, paper).size >= 2
    for join in joins(tile, all, paper) {
      answers = joins(all[join.neighbor - 1], all, paper)
      expect answers.any(it => it.neighbor == i + 1 and it.marks == join.marks)
    }
  }
}
