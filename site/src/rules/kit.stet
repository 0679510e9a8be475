// A cradle's pieces as the cutter makes them. Like sheets of paper, they come only from a PrintJob.
import ./board { Board, Extent }
import ./cradle { Card }
import ./exhibit { entry_name }
import ./pieces { Label, Piece }
import ./print_job { PrintJob }
import ./rounding { millimetres_to_cut }

// A pen would be slow over letters that were any larger.
const largest_label = 7.0

// A letter of the labels' typeface takes no more than this share of its size.
pub const letter_width = 0.62

// Other files can't make one, so each is a piece of a cradle that has been approved.
pub type Cutout { pub readonly piece: Piece, pub readonly card: Card, pub readonly extent: Extent }

// The strip comes first, whole or in three, and then the base and the ribs.
pub type Kit {
  pub readonly job: PrintJob,
  pub readonly is_parted: Bool,
  pub readonly cutouts: List<Cutout>,
}
  claim every cutout in @cutouts { cutout.card == @job.cradle.card }
  claim @cutouts.size == (if @is_parted { 3 } else { 1 }) + 1 + @job.pattern.ribs.size

// `id` is that of the cradle's book.
pub fn Kit.new(id: Int, job: PrintJob, is_parted: Bool) -> Kit {
  claim identical(result.job, job) and result.is_parted == is_parted

  (cradle, pattern) = (job.cradle, job.pattern)
  tag = "{entry_name(id)} · {cradle.name()}"
  strips: List<Piece> = if is_parted {
    parted = pieces.parted_deck(cradle.shape.section(cradle.card), cradle.shape.depth())
    [
      tagged(parted.front, "{tag} · Front"),
      tagged(parted.middle, tag),
      tagged(parted.back, "{tag} · Back"),
    ]
  } else {
    [tagged(pattern.deck.piece, tag)]
  }

  all = strips + [tagged(pattern.base.piece, tag)] + pattern.ribs.map(it => tagged(it.piece, tag))
  cutouts = all.map(piece => Cutout { piece, card: cradle.card, extent: extent_of(piece) })
  Kit { job, is_parted, cutouts }
}

// The strip is parted only if it has to be.
pub fn Kit.for_board(id: Int, job: PrintJob, board: Board) -> Kit {
  claim identical(result.job, job)

  Kit(id, job, not board.takes(extent_of(job.pattern.deck.piece)))
}

fn extent_of(piece: Piece) -> Extent {
  bounds = piece.bounds()
  Extent { width: millimetres_to_cut(bounds.width()), height: millimetres_to_cut(bounds.height()) }
}

// The main label makes room for the tag, so that the two are sure to be on the piece.
fn tagged(take piece: Piece, tag: Str) -> Piece {
  label = copy piece.labels[piece.main_label]
  room = pieces.label_length * label.size
  size =
    min(min(0.7 * label.size, 0.8 * room / (letter_width * F64(tag.char_count()))), largest_label)
  down = if label.is_upright { 90.0 } else { 0.0 }
  piece.labels[piece.main_label] = Label { ..label, at: label.at.toward(down, 0.6 * size), size }
  piece.labels.push(Label { ..label, text: tag, at: label.at.toward(down, -0.6 * size), size })
  for edit it in piece.labels { it.size = min(it.size, largest_label) }
  piece
}
