fn exhibition_of(picks: [u8]) -> Exhibition {
  var exhibition = Exhibition { exhibits: [], next_id: 1 }
  for pick in picks { _ = exhibition.add(samples[Int(pick) % samples.size]) }
  exhibition
}

fn copies(exhibition: Exhibition, sample: Exhibit) -> Int {
  exhibition.exhibits.count(it => it == Exhibit { ..sample, id: it.id })
}

test "a file leaves her books alone, and she ends with as many copies of each as either had" (
  hers: [u8; 4],
  saved: [u8; 6],
) {
  (before, file) = (exhibition_of(hers), exhibition_of(saved))
  var after = copy before
  added = after.take_in(file.exhibits)

  expect after.exhibits[..hers.size] == before.exhibits and after.exhibits.size == hers.size + added
  expect Set.of(after.exhibits.map(it => it.id)).size == after.exhibits.size
  for sample in samples {
    expect copies(after, sample) == max(copies(before, sample), copies(file, sample))
  }
}
