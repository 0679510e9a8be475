test "either page of an opening names it" {
  expect Numbering.pages.parse(each("56", "57", "56-57", " PP. 56 – 57 "), 200) == 28
  expect Numbering.folios.parse(each("28v", "29r", "29", "f. 28 V", "28v-29r"), 200) == 28
}

test "a page that the book lacks is refused, and so are pages that don't face each other" {
  expect Numbering.pages.parse(each("", "0", "-4", "401", "57-58", "56-", "28v", "x"), 200) is none
  expect Numbering.folios.parse(each("0r", "0v", "201r", "28r-28v", "v"), 200) is none
  expect Numbering.folios.parse("9223372036854775807v", 200) is none
}

test "the first and last openings show one page each" {
  openings: List<Opening> = [0, 28, 200]
  expect openings.map(it => Numbering.pages.write(it, 200)) == ["p. 1", "pp. 56–57", "p. 400"]
  expect openings.map(it => Numbering.folios.write(it, 200)) == ["f. 1r", "ff. 28v–29r", "f. 200v"]
}

test "what's written reads back" (numbering: Numbering, turned: Opening, leaves: Leaves) {
  opening = min(turned, leaves)
  expect numbering.parse(numbering.write(opening, leaves), leaves) == opening
}

test "a list is read as the pages that she meant, or else it's refused for its commas" (
  numbering: Numbering,
  places: [Opening; 3],
) {
  meant = places.map(it => Opening(max(it, 1)))
  (separator, marks_thousands) = (each(", ", ","), each(false, true))
  pages = meant.map(opening => {
    (number, side) = if numbering == :pages { (2 * opening, "") } else { (Int(opening), "v") }
    if marks_thousands { "{number.with_commas()}{side}" } else { "{number}{side}" }
  })

  found = numbering.parse_list(pages.join(separator), 5000) catch _ {
    expect pages.any(it => it.has(',')) or (separator == "," and pages.any(it => it.size == 1))
    return
  }

  expect found == meant
}
