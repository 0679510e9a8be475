import json
import ./design { outcome_of }
import ./fixtures { octavo_at }
import ./marking { mark_as_cut }
import ./samples { samples }

test "each field takes just the range that it says" {
  measure = each(Measure.all)
  (low, some(high)) = measure.range.cut_text(" to ") else panic("a range has two ends")
  step = if measure.is_whole() { 1.0 } else { 0.01 }
  for (end, beyond) in [(low, -step), (high, step)] {
    outside = (end.to_float() else panic("it's a number")) + beyond
    expect entered(samples[0], measure, end) is not none
    expect entered(samples[0], measure, "{outside}") is none
  }
}

test "a unit or a decimal comma is understood, but the wrong unit isn't" {
  expect entered(samples[0], :limit, " 90° ")?.volume.limit == 90
  expect entered(samples[0], :block, "12,5 mm")?.volume.block == 12.5
  expect entered(samples[0], :block, each("4 cm", "", "NaN")) is none
  expect entered(samples[0], :leaves, "2,000") is none
}

test "a cut cradle locks the book's five sizes, and nothing else" {
  var exhibit = copy samples[1]
  mark_as_cut(edit exhibit)
  open = Measure.all.filter(it => entered(exhibit, it, it.range.cut(' ').0) is not none)
  expect open == [:limit, :tolerance, :card, :angle]
}

fn with_typed(exhibit: Exhibit, measure: Measure, text: Str) -> Exhibit {
  entered(exhibit, measure, text) else panic("{text} is in range")
}

// Sizes are worked in ten-thousandths of a millimetre, which are exact, and typed as decimals.
fn decimal(size: Int) -> Text { "{size / 10_000}.{(size % 10_000).zero_pad(4)}" }

type Thousandths = Int where 0 <= it <= 1500

test "whatever sizes she types, half the spine and the advice are taken, and nothing thicker" (
  more_block: Thousandths,
  more_cover: Thousandths,
) {
  step = each(10, 100, 1000)
  (block, cover) = (10_000 + 10 * more_block / step * step, 1000 + 10 * more_cover / step * step)
  half = block / 2 + cover
  pamphlet =
    with_typed(with_typed(octavo_at([100]), :block, decimal(block)), :cover, decimal(cover))
  :blocked(:card_too_thick(most)) = outcome_of(
    with_typed(pamphlet, :card, decimal(half + 1))
  ) else {
    panic("card that's over half the spine was taken")
  }

  for card in [decimal(half), "{most}"] {
    var exhibit = with_typed(pamphlet, :card, card)
    mark_as_cut(edit exhibit)
    expect exhibit.volume.cut.size == 1
    expect json.try_decode<Exhibit>(json.encode(exhibit)) == exhibit
  }

  expect decimal(half / 10 * 10).to_float() == most
}
