// All that the cutter does to one board, in millimetres from its top left corner, seen from the
// card's face. Both the board's drawing and its file are made from this.
import ./board { Board, margin }
import ./cutting_list { Batch }
import ./geometry { Point, point }
import ./packing { Spot }
import ./pieces { Line, Piece, hatching }

const ruler_length = 100

// A pen draws each stroke by itself, so they're sparser than on paper.
const hatch_spacing = 12.0

// It's centered on `at`, and turned clockwise by `turn` degrees.
pub data Lettering { text: Text, at: Point, size: F64, turn: Int }

pub data Plot {
  board: Board,
  outlines: List<List<Point>> = [],
  face_scores: List<Line> = [],
  back_scores: List<Line> = [],
  pen_lines: List<Line> = [],
  ruler: List<Line>,
  lettering: List<Lettering>,
}

pub fn Plot.new(batch: Batch, index: Int) -> Plot {
  nest = batch.nests[index]

  // A board that has been drawn on should still say which it is.
  note = "← 100 mm · {batch.card} mm card, board {index + 1}"
  at = point(F64(margin + ruler_length) + 42.0, F64(margin) / 2.0)
  var plot = Plot {
    board: nest.board,
    ruler: ruler(),
    lettering: [Lettering { text: note, at, size: 3.5, turn: 0 }],
  }

  for spot in nest.spots { plot.add(batch.cutouts[spot.piece].piece, spot) }
  plot
}

// It's in the top margin, with a tick for each centimetre.
fn ruler() -> List<Line> {
  (left, y) = (F64(margin), 6.5)
  var lines: List<Line> = [Line { from: point(left, y), to: point(left + F64(ruler_length), y) }]
  for mark in 0..=ruler_length by 10 {
    (x, length) = (left + F64(mark), if mark % 50 == 0 { 3.5 } else { 2.0 })
    lines.push(Line { from: point(x, y), to: point(x, y - length) })
  }

  lines
}

fn Plot.add(edit self, piece: Piece, spot: Spot) {
  move = Move(piece, spot)
  @outlines.push(piece.outline.map(it => move.point(it)))
  for score in piece.scores {
    edit scores = if score.bend > 0.0 { @face_scores } else { @back_scores }
    scores.push(move.line(score.line))
  }

  for line in piece.guides + piece.glue.flat_map(it => hatching(it, hatch_spacing)) {
    @pen_lines.push(move.line(line))
  }

  for label in piece.labels {
    turn = (if label.is_upright { 0 } else { -90 }) + (if spot.is_turned { 90 } else { 0 })
    @lettering.push(Lettering {
      text: label.text,
      at: move.point(label.at),
      size: label.size,
      turn,
    })
  }
}

// Takes a piece to its spot, by a quarter turn clockwise if need be, and then a shift.
data Move { is_turned: Bool, shift: Point }

fn Move.new(piece: Piece, spot: Spot) -> Move {
  bounds = piece.bounds()
  corner = if spot.is_turned { point(-bounds.high.y, bounds.low.x) } else { bounds.low }
  shift = point(F64(spot.area.left) - corner.x, F64(spot.area.top) - corner.y)
  Move { is_turned: spot.is_turned, shift }
}

fn Move.point(self, at: Point) -> Point {
  (if @is_turned { point(-at.y, at.x) } else { at }).plus(@shift)
}

fn Move.line(self, line: Line) -> Line { Line { from: @point(line.from), to: @point(line.to) } }
