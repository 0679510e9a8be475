import json
import ./fixtures { octavo, octavo_at }
import ./samples { samples }

const plain = Exhibit { ..octavo_at([100]), card: 1.5 }

fn verdict_on(exhibit: Exhibit) -> Verdict? {
  if exhibit.outcome() is :designed(design) { design.verdict() } else { none }
}

test "each kind of run gets its verdict" {
  expect verdict_on(plain) == :one_lasts
  expect verdict_on(Exhibit { ..plain, angle: 121 }) == :past_limit
  expect verdict_on(Exhibit { ..plain, openings: [20, 180] }) == :needs_more
  expect verdict_on(Exhibit { ..plain, openings: [20, 180], has_one_cradle: false })
    == :several_last
}

test "entries that don't go together block the design" {
  expect Exhibit { ..plain, openings: [] }.outcome() == :blocked(:no_openings)
  expect Exhibit { ..plain, openings: [200, 201] }.outcome() == :blocked(:past_last_leaf(201, 200))

  pamphlet = Book { ..octavo, block: 1.0, cover: 0.5 }
  expect Exhibit { ..plain, volume: Volume(pamphlet) }.outcome() == :blocked(:card_too_thick(1.0))
  expect verdict_on(Exhibit { ..plain, volume: Volume(pamphlet), card: 1.0 }) == :one_lasts
}

test "the first sample has a decision to make, and the rest are ready to cut" {
  expected: List<Verdict> = [:needs_more, :one_lasts, :several_last, :one_lasts, :several_last]
  expect samples.filter_map(verdict_on) == expected
}

test "a list is read as the pages that she meant, or else it's refused for its commas" (
  numbering: Numbering,
  places: [Opening; 3],
) {
  exhibit = Exhibit { ..plain, numbering, volume: Volume(Book { ..octavo, leaves: 5000 }) }
  meant = places.map(it => Opening(max(it, 1)))
  (separator, marks_thousands) = (each(", ", ","), each(false, true))
  pages = meant.map(opening => {
    (number, side) = if numbering == :pages { (2 * opening, "") } else { (Int(opening), "v") }
    if marks_thousands { "{number.with_commas()}{side}" } else { "{number}{side}" }
  })

  found = exhibit.parse_openings(pages.join(separator)) catch _ {
    expect pages.any(it => it.has(',')) or (separator == "," and pages.any(it => it.size == 1))
    return
  }

  expect found == meant
}

test "books whose titles differ anywhere have different short names" (before: u8, after: u8) {
  letter = each("a", "λ")
  names = [1, 2].map(id => {
    title = "{letter.repeat(Int(before))}{id}{letter.repeat(Int(after))}"
    Exhibit { ..plain, id, title }.short_name()
  })

  expect names[0] != names[1] and names[0].char_count() <= 56
}

fn with_entry(exhibit: Exhibit, measure: Measure, text: Str) -> Exhibit {
  measure.entered(exhibit, text) else panic("{text} is in range")
}

// Sizes are worked in ten-thousandths of a millimetre, which are exact, and typed as decimals.
fn decimal(size: Int) -> Text { "{size / 10_000}.{(size % 10_000).zero_pad(4)}" }

type Thousandths = Int where 0 <= it <= 1500

test "whatever sizes she types, half the spine and the advice are taken, and nothing thicker" (
  more_block: Thousandths,
  more_cover: Thousandths,
) {
  step = each(10, 100, 1000)
  (block, cover) = (10_000 + 10 * more_block / step * step, 1000 + 10 * more_cover / step * step)
  half = block / 2 + cover
  pamphlet = with_entry(with_entry(plain, :block, decimal(block)), :cover, decimal(cover))
  :blocked(:card_too_thick(most)) = with_entry(pamphlet, :card, decimal(half + 1)).outcome() else {
    panic("card that's over half the spine was taken")
  }

  for card in [decimal(half), "{most}"] {
    var exhibit = with_entry(pamphlet, :card, card)
    exhibit.mark_as_cut()
    expect exhibit.volume.cut.size == 1
    expect json.try_decode<Exhibit>(json.encode(exhibit)) == exhibit
  }

  expect decimal(half / 10 * 10).to_float() == most
}
