import ./fixtures { octavo_at, usual_board }
import ./samples { samples }

fn octavos(count: Int) -> List<Exhibit> { List.filled_by(count, i => octavo_at([100], id: i + 1)) }

fn boards_for(exhibits: [Exhibit]) -> List<(F64, Int)> {
  CuttingList(exhibits, usual_board).batches.map(it => (F64(it.card), Int(it.nests.size)))
}

test "the samples take few boards, thinnest first" {
  expect boards_for(samples) == [(0.6, 1), (1.0, 1), (1.5, 2), (2.5, 8)]
  expect boards_for(samples.map(it => Exhibit { ..it, has_one_cradle: false }))
    == [(0.6, 1), (1.0, 1), (1.5, 4), (2.5, 8)]
}

test "books share a board only if their card is the same" {
  var two = octavos(2)
  expect boards_for(two[..1]) == [(2.0, 1)] and boards_for(two) == [(2.0, 1)]
  two[1].card = 1.0
  expect boards_for(two) == [(1.0, 1), (2.0, 1)]
}

test "thirty octavos take at most twelve boards" {
  [batch] = CuttingList(octavos(30), usual_board).batches else panic("they have one thickness")
  expect batch.nests.size <= 12 and batch.nests.sum(it => it.spots.size) == 120
}
