// All that the curator has entered about one book of the show. Three types describe a book.
// - A Book (book.stet) is its five sizes and its limit, all present. The geometry takes just that.
// - A Volume (volume.stet) is the real object: those six numbers, any of which may be missing, and
//   the cradles that have been cut for it.
// - An Exhibit is a Volume with its title, its openings and her choices for new cradles.
import json { Json }
import ./book { Angle, Leaves, Opening, most_leaves }
import ./cradle { Card }
import ./measure { Measure }
import ./numbering { Numbering }
import ./resting { Tolerance }
import ./volume { Volume }

// `id` is what the page calls the book's entry number. With no `angle`, the widest safe one is
// found. `has_one_cradle` is true until she accepts more.
pub data Exhibit {
  key id: Int,
  title: Text,
  volume: Volume,
  numbering: Numbering = :pages,
  openings: List<Opening> = [],
  card: Card = 1.5,
  tolerance: Tolerance = 3.0,
  angle: Angle? = none,
  has_one_cradle: Bool = true,
  // Text that's in a field but hasn't been taken. It's saved with the book, since a limit that
  // quietly went back to its old value could harm it.
  unfinished: Map<Measure, Text> = Map(),
}

// The first release saved a Book here, and a Volume reads one, so the saved name stays.
pub Exhibit is Json { volume as "book" }

// These are here, and not in the words folder, since the rules put them in records and on pieces.
pub fn entry_name(id: Int) -> Text { "Entry {id}" }

pub const untitled = "Untitled book"

pub fn Exhibit.name(self) -> Str {
  if @title.is_blank() { untitled } else { @title }
}

// She may plan openings before she has counted the leaves, and they're checked once she has.
pub fn Exhibit.last_leaf(self) -> Leaves { @volume.leaves else most_leaves }

pub fn Exhibit.write(self, opening: Opening) -> Text { @numbering.write(opening, @last_leaf()) }

// An opening that's already planned keeps its place in the run.
pub fn Exhibit.add_openings(edit self, openings: [Opening]) {
  for opening in openings {
    if not @openings.has(opening) { @openings.push(opening) }
  }
}

pub spec fn Exhibit.differs_only_in_requests(self, other: Exhibit) -> Bool {
  @volume.differs_only_in_requests(other.volume)
    and identical(Exhibit { ..self, volume: other.volume }, other)
}
