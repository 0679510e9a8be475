import ./book { Angle, Book }
import ./cradle { Cradle, thickest_card }
import ./design { outcome_of }
import ./exhibit { Exhibit }
import ./fixtures { octavo, octavo_at, within }
import ./marking { mark_as_cut }
import ./print_job { approve }
import ./volume { Volume }

fn schedule_of(exhibit: Exhibit) -> Schedule {
  :designed(design) = outcome_of(exhibit) else panic("it has a design")
  design.schedule
}

fn letters(exhibit: Exhibit) -> List<Letter> {
  schedule_of(exhibit).bookings.map(it => it.cradle.letter)
}

fn cut_at(letter: Letter, angle: Angle, cut_for: Opening) -> NamedCradle {
  NamedCradle { letter, shape: Cradle { book: octavo, angle, cut_for }, card: 2.0, is_cut: true }
}

test "gaps that show alike go to the earlier letter, even if its own is a hair larger" {
  // A leaf lifts a joint 0.27 mm at 110°, and 0.23 mm at 100°. Both show as 0.3.
  var exhibit = octavo_at([100, 101, 102])
  exhibit.volume.mark(cut_at(1, 100, 102))
  exhibit.volume.mark(cut_at(0, 110, 100))
  expect letters(exhibit) == [0, 0, 1]
}

test "new cradles take the letters between those that are cut, in the order that they're needed" {
  var exhibit = octavo_at([180, 100, 20, 60])
  exhibit.volume.mark(cut_at(1, 110, 100))
  exhibit.volume.mark(cut_at(3, 110, 140))
  expect letters(exhibit) == [0, 1, 2, 4]
}

test "a cradle that was cut though a cover hangs keeps only the openings that it suits" {
  var exhibit = octavo_at([80, 100, 120])
  expect letters(exhibit) == [0, 0, 0]
  mark_as_cut(edit exhibit)
  expect letters(exhibit) == [1, 0, 2]
}

test "card that's too thick only matters if something is left to cut" {
  pamphlet = Book { ..octavo, block: 1.0, cover: 0.5 }
  var exhibit = Exhibit { ..octavo_at([100]), volume: Volume(pamphlet), card: 1.0 }
  mark_as_cut(edit exhibit)
  exhibit.card = 2.0
  expect letters(exhibit) == [0]
  exhibit.add_openings([20])
  expect outcome_of(exhibit) == :blocked(:card_too_thick(1.0))
}

// An opening that's near one of hers is the likeliest to share a cradle.
type Step =
  | add(Opening)
  | add_near(u8)
  | drop_first
  | limit(Angle)
  | tolerance(Tolerance)
  | card(Card)
  | angle(Angle?)
  | mark
  | unmark(u8)

// The owner's rule, worked slowly from the cradles as they were printed.
fn expected_bookings(exhibit: Exhibit, book: Book, printed: [NamedCradle]) -> List<Booking> {
  var holders = Map<Opening, NamedCradle>()
  for cradle in printed.sorted_by(it => it.letter) {
    shape = Cradle { ..cradle.shape, book: Book { ..cradle.shape.book, limit: book.limit } }
    for opening in exhibit.openings {
      figures = fit(shape, opening)
      if figures.tenths_open > 10 * book.limit or figures.gap > exhibit.tolerance { continue }
      if holders.get(opening) is some(held) and fit(held.shape, opening).gap <= figures.gap {
        continue
      }

      holders[opening] = NamedCradle { ..cradle, shape, is_cut: true }
    }
  }

  openings = exhibit.openings.filter(it => not holders.has(it))
  alone = Exhibit {
    ..exhibit,
    volume: Volume(book),
    openings,
    has_one_cradle: exhibit.has_one_cradle and printed.is_empty(),
  }

  free = List
    .filled_by(printed.size + openings.size, i => Letter(i))
    .filter(letter => printed.all(it => it.letter != letter))
  if outcome_of(alone) is :designed(design) {
    for it in design.schedule.bookings {
      holders[it.opening] = NamedCradle { ..it.cradle, letter: free[it.cradle.letter] }
    }
  }

  exhibit.openings.map(opening => Booking {
    opening,
    cradle: holders.get(opening) else panic("each is held"),
  })
}

test "through any changes, the openings go where the owner's rule puts them" (
  first: Book,
  steps: [Step; 14],
) {
  var book = first, printed = List<NamedCradle>()
  var exhibit = Exhibit {
    ..octavo_at([1]),
    volume: Volume(book),
    card: 0.5,
    has_one_cradle: each(true, false),
  }

  for step in steps {
    match step {
      :add(opening) => exhibit.add_openings([within(book, opening)])
      :add_near(leaves) =>
        exhibit.add_openings([min(exhibit.openings[0] + Int(leaves) % 8, book.leaves)])
      :drop_first => if exhibit.openings.size > 1 { _ = exhibit.openings.remove(0) }
      :limit(limit) => {
        book.limit = limit
        exhibit.volume.set_limit(limit)
      }
      :tolerance(tolerance) => exhibit.tolerance = tolerance
      :card(card) => exhibit.card = min(card, thickest_card(book))
      :angle(angle) => exhibit.angle = angle
      :mark => {
        before = schedule_of(exhibit)
        jobs = List.filled_by(before.bookings.size, at => approve(before, at))
        if jobs.all(it => it is not none) { printed += before.uncut() }
        mark_as_cut(edit exhibit)
      }
      :unmark(pick) => if not printed.is_empty() {
        exhibit.volume.unmark(printed.remove(Int(pick) % printed.size))
      }
    }

    :designed(design) = outcome_of(exhibit) else panic("it has a design")
    expected = expected_bookings(exhibit, book, printed)
    expect design.schedule.bookings == expected and exhibit.volume.cut.size == printed.size
    if not printed.is_empty() or not exhibit.has_one_cradle {
      expect design.needed() == Set.of(expected.map(it => it.cradle.letter)).size
    }
  }
}
