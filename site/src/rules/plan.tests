import ./fixtures { extremes, octavo, within }

fn run_of(openings: [Opening], limit: Angle = 120) -> Run {
  Run { book: Book { ..octavo, limit }, openings, tolerance: 3.0 }
}

fn cuts(plan: Plan) -> List<Opening> { plan.turns.map(turn => turn.cradle.cut_for) }

test "one opening gets a cradle of its own, at the limit" {
  plan = run_of([40]).choices(none).single
  expect plan.angle == 120 and cuts(plan) == [40] and plan.lasts()
}

test "close openings share a cradle between them, which leaves room for the droop" {
  choices = run_of([105, 95, 104]).choices(none)
  expect choices.single.angle == 119 and cuts(choices.single) == [100, 100, 100]
  expect choices.single.lasts() and choices.fitted == choices.single
}

test "distant openings need a second cradle, and a run can go back to the first" {
  choices = run_of([150, 40, 50, 150]).choices(none)
  expect choices.single.is_safe() and not choices.single.lasts()

  // Early in a book the front cover lifts faster than the back, so the best cut is short of 45.
  expect cuts(choices.fitted) == [150, 44, 44, 150] and choices.fitted.lasts()
  expect choices.fitted.cradles().map(cradle => cradle.cut_for) == [150, 44]
}

test "a chosen angle is kept, even one that isn't safe" {
  plan = run_of([95, 105]).choices(each(120, 150)).fitted
  expect plan.angle >= 120 and not plan.is_safe()
}

test "where no single cradle is safe, several can be" {
  choices = run_of([0, 200], limit: 30).choices(none)
  expect not choices.single.is_safe() and choices.fitted.lasts()
}

test "where a droop is too much even at the narrowest angle, only close openings share a cradle" {
  brick = Book { ..octavo, width: 70.0, block: 95.0, cover: 2.5, leaves: 280, limit: 31 }
  run = Run { book: brick, openings: [256, 157, 178, 231], tolerance: 4.0 }
  expect run.choices(30).fitted.cradles().size == 1 and not run.choices(30).fitted.is_safe()

  plan = run.choices(none).fitted
  groups =
    plan.cradles().map(cradle => plan.turns.filter(it => it.cradle == cradle).map(it => it.opening))
  expect groups == [[256, 231], [157, 178]] and plan.lasts()
}

test "narrowing the angle can save a cradle" {
  run = run_of([85, 115])
  angle = run.widest_angle_for_one_cradle() else panic("some angle will do")
  expect run.choices(angle).single.lasts() and not run.choices(angle + 1).single.lasts()
}

test "an angle that's too narrow to read at isn't offered" {
  run = run_of([50, 150])
  expect run.choices(40).single.lasts() and run.widest_angle_for_one_cradle() is none
}

fn generated_run(book: Book, places: [Opening], tolerance: Tolerance) -> Run {
  Run { book, openings: places.map(it => within(book, it)), tolerance }
}

test "the angle that's found is the widest that's safe" (
  book: Book,
  places: [Opening; 3],
  tolerance: Tolerance,
) {
  run = generated_run(book, places, tolerance)
  found = run.choices(none)
  expect found.fitted.lasts() and (found.single.is_safe() or found.single.angle == narrowest_angle)
  for angle in narrowest_angle..=180 {
    chosen = run.choices(angle)
    if chosen.single.is_safe() { expect angle <= found.single.angle }
    if chosen.fitted.is_safe() and not found.single.lasts() { expect angle <= found.fitted.angle }
  }
}

test "when one cradle won't last, she's offered more" (
  book: Book,
  places: [Opening; 3],
  tolerance: Tolerance,
) {
  found = generated_run(book, places, tolerance).choices(none)
  if not found.single.lasts() { expect found.fitted.cradles().size > 1 }
}

fn worst_gap(cradle: Cradle, openings: [Opening]) -> F64 {
  var worst = 0.0
  for opening in openings { worst = max(worst, fit(cradle, opening).gap) }
  worst
}

// Tries a cradle at every leaf of the book.
fn least_worst_gap(run: Run, angle: Angle, openings: [Opening]) -> F64 {
  var least = F64.infinity()
  for cut_for in 0..=run.book.leaves {
    least = min(least, worst_gap(Cradle { book: run.book, angle, cut_for }, openings))
  }

  least
}

test "no cut beats the single cradle" (book: Book, places: [Opening; 3], angle: Angle) {
  run = generated_run(book, places, 3.0)
  cradle = run.choices(angle).single.turns[0].cradle
  expect worst_gap(cradle, run.openings) == least_worst_gap(run, angle, run.openings)
}

test "a fitted plan has as few cradles as a slow search finds" (
  book: Book,
  places: [Opening; 5],
  angle: Angle,
  tolerance: Tolerance,
) {
  run = generated_run(book, places, tolerance)
  var needed = 1, group = List<Opening>()
  for opening in run.openings.sorted() {
    group.push(opening)
    if least_worst_gap(run, angle, group) > tolerance {
      needed += 1
      group = [opening]
    }
  }

  plan = run.choices(angle).fitted
  expect plan.cradles().size == needed
  expect plan.turns.all(turn => turn.fit().gap <= tolerance)
}

// These two tests try what `gaps_are_orderly` assumes. One has every cut and opening of a short
// book.
test "the gaps are orderly at the ends of every range" {
  sample = each(
    extremes().filter(it => it.cut_for == 0 and it.thickness == 3.0 and it.book.height == 40.0)
  )
  expect_orderly_gaps(Book { ..sample.book, leaves: 40 }, sample.angle, List.filled_by(41, i => i))

  // In the longest book, a leaf makes so little difference that rounding could upset the order.
  places: List<Opening> = [0, 1, 2, 3, 2499, 2500, 2501, 4997, 4998, 4999, 5000]
  expect_orderly_gaps(Book { ..sample.book, leaves: 5000 }, sample.angle, places)
}

test "and they are in any book" (book: Book, angle: Angle, places: [Opening; 6]) {
  with_neighbors = places.flat_map(it => [within(book, it), min(within(book, it) + 1, book.leaves)])
  expect_orderly_gaps(book, angle, with_neighbors.sorted().map(it => Opening(it)))
}

// This compares the gaps themselves, so it covers every tolerance.
fn expect_orderly_gaps(book: Book, angle: Angle, places: [Opening]) {
  var gaps = List<(F64, F64)>()
  for i, cut_for in places {
    cradle = Cradle { book, angle, cut_for }
    for j, opening in places {
      gap = fit(cradle, opening).gap
      step = (j - i).clamp(-1, 1)
      expect fit(cradle, places[j - step]).gap <= gap
      expect fit(Cradle { ..cradle, cut_for: places[i + step] }, opening).gap <= gap
      gaps.push((exact_gap(cradle, opening), gap))
    }
  }

  gaps.sort_with((one, other) => one.0 < other.0)
  for i in 1..gaps.size {
    (smaller, larger) = (gaps[i - 1], gaps[i])
    expect if smaller.0 == larger.0 { smaller.1 == larger.1 } else { smaller.1 <= larger.1 }
  }
}

// If a slip made `gaps_are_orderly` false, the claims that assume it would say nothing. So this
// tries its very words, which only a short book is quick enough for.
fn short_run(book: Book, angle: Angle, tolerance: Tolerance) -> Run {
  tested claim result.gaps_are_orderly(angle)

  Run { book: Book { ..book, leaves: 2, limit: angle }, openings: [0], tolerance }
}
