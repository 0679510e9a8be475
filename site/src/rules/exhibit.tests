import ./fixtures { octavo_at }

test "books whose titles differ anywhere have different short names" (before: u8, after: u8) {
  letter = each("a", "λ")
  names = [1, 2].map(id => {
    title = "{letter.repeat(Int(before))}{id}{letter.repeat(Int(after))}"
    octavo_at([100], title: title, id: id).short_name()
  })

  expect names[0] != names[1] and names[0].char_count() <= 56
}
