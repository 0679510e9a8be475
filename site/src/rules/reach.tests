import ./book { Book, Opening, narrowest_angle }
import ./fixtures { within }

test "a cradle's reach is just the openings that it supports" (
  book: Book,
  cut: Opening,
  margin: u8,
  tolerance: Tolerance,
) {
  angle = max(book.limit - Int(margin % 20), narrowest_angle)
  cradle = Cradle { book, angle, cut_for: within(book, cut) }
  span = reach(cradle, tolerance) else panic("it's within the limit")
  for opening in 0..=book.leaves {
    expect span.has(opening) == (support(cradle, opening, tolerance) == :supported)
  }
}
