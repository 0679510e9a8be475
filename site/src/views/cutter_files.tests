import ../rules/board { Board }
import ../rules/exhibit { Exhibit }
import ../rules/fixtures { octavo_at, spoiled, usual_board }
import ../words/cutting { hinge_advice, layer_advice }

test "the list's text has the boards, each number's title, the parted strips and what's left out" {
  exhibits = [
    octavo_at([100], title: "Psalter"),
    Exhibit { ..octavo_at([100], title: "Wide", id: 4), angle: 121 },
    Exhibit { ..octavo_at([100], title: "", id: 7), card: 0.6 },
  ]

  files = files_for(CuttingList(exhibits, Board(578, 400)))
  expect files.map(it => it.name) == [
    "cutting-list.txt", "0.6mm-board-1.svg", "0.6mm-board-2.svg", "2mm-board-1.svg",
    "2mm-board-2.svg",
  ]
  expect files[0].content == """
    Cutting list, for boards of 578 × 400 mm
    Boards needed: 2 of 0.6 mm and 2 of 2 mm.

    {layer_advice}

    2 boards of 0.6 mm card, scored 0.4 mm deep
      0.6mm-board-1.svg
      0.6mm-board-2.svg

    2 boards of 2 mm card, scored 1.8 mm deep
      2mm-board-1.svg
      2mm-board-2.svg

    2 cradles in 12 pieces
      Entry 1: Psalter
        Cradle A, at 120° in 2 mm card, has 6 pieces.
      Entry 7: Untitled book
        Cradle A, at 120° in 0.6 mm card, has 6 pieces.

    {hinge_advice}
      Entry 1: Psalter, Cradle A
      Entry 7: Untitled book, Cradle A

    Left out
      Entry 4: Wide
        Too wide to print.

    """
  expect not files[1..].any(it => it.content.contains("Entry 4"))
}

test "the text calls a replacement that, and names one that's left out" {
  var exhibit = spoiled(Exhibit { ..octavo_at([20, 100]), has_one_cradle: false })
  exhibit.openings = [100]

  files = files_for(CuttingList([exhibit], usual_board))
  expect files[0].content.ends_with("""
    1 cradle in 4 pieces
      Entry 1: Octavo
        Replacement for Cradle B, at 120° in 2 mm card, has 4 pieces.

    Left out
      Entry 1: Octavo
        The replacement for Cradle A is left out, since that cradle has no opening and can’t be printed.

    """)
  expect files.size == 2 and not files[1].content.contains("Cradle A")
}
