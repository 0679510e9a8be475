import ./board { BoardSide }
import ./book { Opening }
import ./cutting_list { CuttingList }
import ./design { outcome_of }
import ./exhibit { Exhibit }
import ./fixtures { Sample, is_near, usual_board, within }
import ./geometry { Bounds, bounds_of }
import ./marking { mark_as_cut }
import ./pattern { Pattern }
import ./volume { Volume }

// What's on a board within one outline.
data Found { card: F64, outline: List<Point>, face: List<Line>, back: List<Line>, tags: List<Text> }

fn covers(bounds: Bounds, at: Point) -> Bool {
  bounds.low.x - 1e-6 <= at.x <= bounds.high.x + 1e-6
    and bounds.low.y - 1e-6 <= at.y <= bounds.high.y + 1e-6
}

fn gap_between(a: Bounds, b: Bounds) -> F64 {
  max(max(b.low.x - a.high.x, a.low.x - b.high.x), max(b.low.y - a.high.y, a.low.y - b.high.y))
}

// Reads the pieces back from the plots alone, and checks where they are.
fn pieces_on(list: CuttingList) -> List<Found> {
  var found = List<Found>()
  usable = Bounds {
    low: point(10.0, 10.0),
    high: point(F64(list.board.long - 10), F64(list.board.short - 10)),
  }

  for batch in list.batches {
    for index in 0..batch.nests.size {
      plot = Plot(batch, index)
      for i, outline in plot.outlines {
        bounds = bounds_of(outline)
        expect outline.all(it => covers(usable, it))
        expect plot.outlines[..i].all(it => gap_between(bounds, bounds_of(it)) >= 5.0 - 1e-6)
        found.push(Found {
          card: batch.card,
          outline,
          face: plot.face_scores.filter(it => covers(bounds, it.from)),
          back: plot.back_scores.filter(it => covers(bounds, it.from)),
          tags: plot.lettering
            .filter(it => it.text.starts_with("Entry") and covers(bounds, it.at))
            .map(it => it.text.replace(" · Front", "").replace(" · Back", "")),
        })
      }
    }
  }

  found
}

// Each point, as it's seen from the outline's first edge. A turn or a shift leaves that the same,
// and a mirror or a scale doesn't.
fn shape_of(outline: [Point], face: [Line], back: [Line]) -> List<F64> {
  heading = outline[0].heading_to(outline[1])
  points = outline + (face + back).flat_map(it => [it.from, it.to])
  [F64(face.size)] + points.flat_map(it => [
    outline[0].distance_along(heading, it),
    outline[0].distance_along(heading + 90.0, it),
  ])
}

fn Found.is_copy_of(self, piece: Piece) -> Bool {
  face = piece.scores.filter(it => it.bend > 0.0).map(it => it.line)
  back = piece.scores.filter(it => it.bend < 0.0).map(it => it.line)
  (mine, wanted) = (shape_of(@outline, @face, @back), shape_of(piece.outline, face, back))
  mine.size == wanted.size
    and List.filled_by(mine.size, i => is_near(mine[i], wanted[i])).all(it => it)
}

fn fits(piece: Piece, board: Board) -> Bool {
  (a, b) = (piece.bounds().width() + 20.0 - 1e-6, piece.bounds().height() + 20.0 - 1e-6)
  max(a, b) <= F64(board.long) and min(a, b) <= F64(board.short)
}

data Entered { sample: Sample, other: Opening, has_one_cradle: Bool, is_thin: Bool, is_cut: Bool }

fn Entered.exhibit(self, id: Int) -> Exhibit {
  var exhibit = Exhibit {
    id,
    title: "",
    volume: Volume(@sample.book),
    openings: [@sample.cradle().cut_for],
    card: if @is_thin { 0.2 } else { @sample.card() },
    angle: if @has_one_cradle { some(@sample.angle) } else { none },
    has_one_cradle: @has_one_cradle,
  }

  if @is_cut { mark_as_cut(edit exhibit) }
  exhibit.add_openings([within(@sample.book, @other)])
  exhibit
}

test "the boards have each piece of each cradle that should be listed, once, and nothing else" (
  show: [Entered; 5],
  sides: (BoardSide, BoardSide),
) {
  set_time_limit(120s)
  board = each(Board(sides.0, sides.1), usual_board, Board(3000, 3000))
  exhibits = List.filled_by(show.size, i => show[i].exhibit(i + 1))
  var found = pieces_on(CuttingList(exhibits, board))

  for exhibit in exhibits {
    :designed(design) = outcome_of(exhibit) else continue
    if design.verdict() is :needs_more | :past_limit { continue }

    var wanted = List<(Text, Piece)>()
    for cradle in design.schedule.cradles {
      if cradle.is_cut { continue }
      var all = Pattern(cradle.shape, cradle.card).all().map(it => it.piece)
      if not fits(all[0], board) {
        parted = pieces.parted_deck(cradle.shape.section(cradle.card), cradle.shape.depth())
        all = [parted.front, parted.middle, parted.back] + all[1..]
      }

      wanted += all.map(it => ("Entry {exhibit.id} · {cradle.name()}", it))
    }

    if not wanted.all(it => fits(it.1, board)) { continue }
    for (tag, piece) in wanted {
      at = found.find_where(
        it => it.tags == [tag] and it.card == exhibit.card and it.is_copy_of(piece)
      )
      _ = found.remove(at else panic("a piece of {tag} is missing"))
    }
  }

  expect found.is_empty()
}
