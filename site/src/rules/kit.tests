import ./board { smallest_board }
import ./book { Book }
import ./design { outcome_of }
import ./exhibit { Exhibit }
import ./fixtures { Sample, extremes, is_near, octavo }
import ./geometry { Point, point }
import ./print_job { approve }
import ./volume { Volume }

fn job_for(sample: Sample) -> PrintJob {
  exhibit = Exhibit {
    id: 1,
    title: "",
    volume: Volume(Book { ..sample.book, limit: 180 }),
    openings: [sample.cradle().cut_for],
    card: sample.card(),
    angle: sample.angle,
  }

  :designed(design) = outcome_of(exhibit) else panic("a sample can be designed")
  approve(design.schedule, 0) else panic("it's within its limit")
}

const level = Sample { book: octavo, angle: 120, cut_for: 100, thickness: 2.0 }

fn sizes_of(kit: Kit) -> List<Text> {
  kit.cutouts.map(
    it => "{it.piece.bounds().width().to_fixed(1)} × {it.piece.bounds().height().to_fixed(1)}"
  )
}

fn scores_of(piece: Piece) -> List<(Text, F64)> {
  piece.scores.map(it => (it.line.from.x.to_fixed(1), it.bend))
}

test "the strip is whole on a board that just takes it" {
  kit = Kit.for_board(1, job_for(level), each(Board(579, 400), Board(400, 579)))
  expect not kit.is_parted
  expect sizes_of(kit) == ["558.5 × 200.0", "315.8 × 200.0", "323.8 × 97.3", "323.8 × 97.3"]
}

test "on a board that's a millimetre shorter, it's parted at the top of each wall" {
  kit = Kit.for_board(1, job_for(level), Board(578, 400))
  expect kit.is_parted and kit.cutouts.size == 6
  expect sizes_of(kit)[..3] == ["104.3 × 200.0", "350.0 × 200.0", "104.3 × 200.0"]
  expect scores_of(kit.cutouts[0].piece) == [("15.0", 90.0)]
  expect scores_of(kit.cutouts[1].piece) == [("150.0", -30.0), ("200.0", -30.0)]
  expect scores_of(kit.cutouts[2].piece) == [("89.3", 90.0)]
  expect kit.cutouts[..3].map(it => it.piece.glue.size) == [1, 0, 1]
  expect kit.cutouts[1].extent == Extent { width: 350, height: 200 }
}

test "laid end to end, the three pieces are the whole strip, with cuts for two of its scores" (
  sample: Sample,
) {
  job = job_for(sample)
  whole = job.pattern.deck.piece
  var folds = List<(F64, F64?)>(), start = 0.0
  for i, cutout in Kit(1, job, true).cutouts[..3] {
    if i > 0 { folds.push((start, none)) }
    for score in cutout.piece.scores { folds.push((start + score.line.from.x, score.bend)) }
    start += cutout.piece.bounds().width()
    expect is_near(cutout.piece.bounds().height(), whole.bounds().height())
  }

  expect is_near(start, whole.bounds().width()) and folds.size == whole.scores.size
  for i, (x, bend) in folds {
    expect is_near(x, whole.scores[i].line.from.x)
    expect if i == 1 or i == folds.size - 2 { bend is none } else { bend == whole.scores[i].bend }
  }
}

// A ray from a point inside an outline crosses it an odd number of times.
fn is_inside(at: Point, outline: [Point]) -> Bool {
  var crossings = 0
  for i, from in outline {
    to = outline[(i + 1) % outline.size]
    if (from.y > at.y) == (to.y > at.y) { continue }
    if from.part_way_to(to, (at.y - from.y) / (to.y - from.y)).x > at.x { crossings += 1 }
  }

  crossings % 2 == 1
}

fn expect_tags_on_pieces(sample: Sample) {
  for is_parted in [false, true] {
    kit = Kit(1234, job_for(sample), is_parted)
    if is_parted { _ = smallest_board(kit.cutouts.map(it => it.extent)) }
    for cutout in kit.cutouts {
      [tag] = cutout.piece.labels.filter(it => it.text.starts_with("Entry 1234 · Cradle A")) else {
        panic("each piece has one tag")
      }

      (along, across) = (tag.size * letter_width * F64(tag.text.char_count()) / 2.0, tag.size / 2.0)
      (x, y) = if tag.is_upright { (along, across) } else { (across, along) }
      for step in -10..=10 {
        for side in [-y, y] {
          expect is_inside(tag.at.plus(point(x * F64(step) / 10.0, side)), cutout.piece.outline)
        }
      }
    }
  }
}

test "every piece has its book's number and its cradle's name, within its outline" (
  sample: Sample,
) {
  expect_tags_on_pieces(sample)
}

test "so do the smallest and the largest, and some board takes them once parted" {
  for sample in extremes() { expect_tags_on_pieces(sample) }
}
