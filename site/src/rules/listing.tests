import ./board { BoardSide }
import ./book { Angle, Book, Opening }
import ./cradle { Card }
import ./fixtures { Sample, octavo, octavo_at, spoiled, usual_board, within }
import ./marking { mark_as_cut }
import ./volume { Volume, unmeasured }

const plain = octavo_at([100])

fn reason_for(exhibit: Exhibit, board: Board) -> Reason? {
  if standing(exhibit, board) is :left_out(reason) { reason } else { none }
}

test "each book that's left out has its reason" {
  expect reason_for(plain, usual_board) is none
  expect reason_for(Exhibit { ..plain, volume: unmeasured }, usual_board) == Reason.not_designed
  expect reason_for(Exhibit { ..plain, openings: [] }, usual_board) == Reason.not_designed
  expect reason_for(Exhibit { ..plain, angle: 121 }, usual_board) == Reason.too_wide
  expect reason_for(Exhibit { ..plain, openings: [20, 180] }, usual_board) == Reason.will_not_last

  var changed = plain
  mark_as_cut(edit changed)
  expect reason_for(changed, usual_board) == Reason.nothing_to_cut
  changed.unfinished[:limit] = "92.5"
  expect reason_for(changed, usual_board) == Reason.unfinished
}

test "the octavo needs 370 by 220" {
  expect reason_for(plain, Board(370, 220)) is none
  expect reason_for(plain, each(Board(369, 220), Board(370, 219)))
    == Reason.too_large(Board(370, 220))
}

test "if one of a book's cradles is too large, none is listed" {
  // The cradle for the first leaf leans, so its ribs are taller than the level one's.
  squat = Exhibit { ..plain, volume: Volume(Book { ..octavo, height: 100.0, width: 330.0 }) }
  expect reason_for(squat, Board(724, 210)) is none
  both = Exhibit { ..squat, openings: [100, 0], has_one_cradle: false }
  expect Listing(both, usual_board).kits().size == 2
  expect reason_for(both, Board(724, 210)) is some(:too_large(_))
}

test "a book is listed on just those boards that are as large as the one that it's said to need" (
  sample: Sample,
  other: Opening,
  sides: (BoardSide, BoardSide),
) {
  exhibit = Exhibit {
    ..plain,
    volume: Volume(sample.book),
    openings: [sample.cradle().cut_for, within(sample.book, other)],
    card: sample.card(),
    has_one_cradle: false,
  }

  needs = match reason_for(exhibit, Board(200, 200)) {
    some(:too_large(board)) => board
    some(reason) => panic("{reason} doesn't apply")
    none => Board(200, 200)
  }

  boards = [
    needs,
    Board(sides.0, sides.1),
    Board(max(needs.long - 1, 200), needs.short),
    Board(3000, max(needs.short - 1, 200)),
  ]
  for board in boards {
    is_enough = board.long >= needs.long and board.short >= needs.short
    expected: Reason? = if is_enough { none } else { Reason.too_large(needs) }
    expect reason_for(exhibit, board) == expected
  }
}

test "a replacement comes after a new cradle with an earlier letter" {
  var exhibit = spoiled(Exhibit { ..plain, openings: [20, 100], has_one_cradle: false })
  exhibit.volume.unmark(exhibit.volume.cut_cradles()[0])
  expect Listing(exhibit, usual_board)
      .kits()
      .map(it => (it.job.cradle.name(), it.job.cradle.is_cut))
    == [("Cradle A", false), ("Cradle B", true)]
}

test "a replacement waits with a book that's left out" {
  (exhibit, reason) = each(
    (
      Exhibit { ..spoiled(plain), unfinished: Map.of([0], _ => (:limit, "92.5")) },
      Reason.unfinished,
    ),
    (Exhibit { ..spoiled(plain), openings: [100, 20], angle: 121 }, Reason.too_wide),
    (Exhibit { ..spoiled(plain), openings: [] }, Reason.not_designed),
  )
  expect reason_for(exhibit, usual_board) == reason
  expect Listing(exhibit, usual_board).passed_over() == exhibit.volume.cut_cradles()
}

test "replacements have the very pieces and labels of the originals, whatever Card and angle say" (
  sample: Sample,
  other: Opening,
  sides: (BoardSide, BoardSide),
  card: Card,
  angle: Angle?,
) {
  first = Exhibit {
    ..plain,
    volume: Volume(sample.book),
    openings: [sample.cradle().cut_for, within(sample.book, other)],
    card: sample.card(),
    has_one_cradle: false,
  }

  board = each(Board(sides.0, sides.1), Board(3000, 3000))
  again = Exhibit { ..spoiled(first), card, angle }
  expect Listing(again, board).kits().map(it => it.cutouts)
    == Listing(first, board).kits().map(it => it.cutouts)
  expect reason_for(again, board) == reason_for(first, board)
}
