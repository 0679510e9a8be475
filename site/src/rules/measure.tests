import ./samples { samples }

test "each field takes just the range that it says" {
  measure = each(Measure.all)
  (low, some(high)) = measure.range.cut_text(" to ") else panic("a range has two ends")
  step = if measure.is_whole() { 1.0 } else { 0.01 }
  for (end, beyond) in [(low, -step), (high, step)] {
    outside = (end.to_float() else panic("it's a number")) + beyond
    expect measure.entered(samples[0], end) is not none
    expect measure.entered(samples[0], "{outside}") is none
  }
}

test "a unit or a decimal comma is understood, but the wrong unit isn't" {
  expect Measure.limit.entered(samples[0], " 90° ")?.volume.limit == 90
  expect Measure.block.entered(samples[0], "12,5 mm")?.volume.block == 12.5
  expect Measure.block.entered(samples[0], each("4 cm", "", "NaN")) is none
  expect Measure.leaves.entered(samples[0], "2,000") is none
}

test "a cut cradle locks the book's five sizes, and nothing else" {
  var exhibit = copy samples[1]
  exhibit.mark_as_cut()
  open = Measure.all.filter(it => it.entered(exhibit, it.range.cut(' ').0) is not none)
  expect open == [:limit, :tolerance, :card, :angle]
}
