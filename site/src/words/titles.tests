import ../rules/fixtures { octavo_at }

test "books whose titles differ anywhere are told apart as they're removed" (
  before: u8,
  after: u8,
) {
  letter = each("a", "λ")
  names = [1, 2].map(id => {
    title = "{letter.repeat(Int(before))}{id}{letter.repeat(Int(after))}"
    removal_notice(octavo_at([100], title: title, id: id)).replace("Removed ", "")
  })

  expect names[0] != names[1] and names[0].char_count() <= 56
}
