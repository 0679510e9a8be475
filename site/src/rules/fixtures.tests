// Books and cradles that the tests share.
import ./board { Board }
import ./book { Angle, Book, Opening }
import ./cradle { Card, Cradle, thickest_card }
import ./exhibit { Exhibit }
import ./geometry { Point }
import ./marking { mark_as_cut }
import ./volume { Volume }

// Its numbers are round, so that answers can be worked out by hand. The spine is 50 mm across.
pub const octavo = Book {
  height: 206.0,
  width: 153.0,
  block: 40.0,
  cover: 5.0,
  leaves: 200,
  limit: 120,
}

// The Octavo as it's planned in the tickets, in 2 mm card.
pub fn octavo_at(
  openings: [Opening],
  limit: Angle = 120,
  title: Str = "Octavo",
  id: Int = 1,
) -> Exhibit {
  Exhibit { id, title, volume: Volume(Book { ..octavo, limit }), openings, card: 2.0 }
}

// The same, but taller and wider.
pub fn quarto_at(openings: [Opening], id: Int = 2) -> Exhibit {
  volume = Volume(Book { ..octavo, height: 260.0, width: 200.0 })
  Exhibit { ..octavo_at(openings, title: "Quarto", id: id), volume }
}

// Marks all of a book's cradles as cut, and asks for a replacement for each.
pub fn spoiled(take exhibit: Exhibit) -> Exhibit {
  mark_as_cut(edit exhibit)
  for id, cradle in exhibit.volume.cut_cradles() { exhibit.volume.cut_again(cradle, id) }
  exhibit
}

pub const usual_board = Board(1016, 813)

pub fn is_near(a: F64, b: F64) -> Bool { (a - b).abs() < 0.001 }

pub fn is_at(at: Point, x: F64, y: F64) -> Bool { is_near(at.x, x) and is_near(at.y, y) }

// Brings a generated opening inside the book.
pub fn within(book: Book, opening: Opening) -> Opening { opening % (book.leaves + 1) }

// A generated cradle and its card, in every combination that the page accepts.
pub data Sample { book: Book, angle: Angle, cut_for: Opening, thickness: Card }

pub fn Sample.cradle(self) -> Cradle {
  Cradle { book: @book, angle: @angle, cut_for: within(@book, @cut_for) }
}

pub fn Sample.card(self) -> Card { min(@thickness, thickest_card(@book)) }

// Each measurement at both ends of its range, in every combination.
pub fn extremes() -> List<Sample> {
  var samples = List<Sample>()
  for (height, width) in [(40.0, 30.0), (40.0, 700.0), (1000.0, 30.0), (1000.0, 700.0)] {
    for (block, cover) in [(1.0, 0.1), (1.0, 25.0), (250.0, 0.1), (250.0, 25.0)] {
      book = Book { height, width, block, cover, leaves: 200, limit: 180 }
      for angle in [30, 90, 180] {
        for cut_for in [0, 100, 200] {
          for thickness in [0.2, 3.0] { samples.push(Sample { book, angle, cut_for, thickness }) }
        }
      }
    }
  }

  samples
}
