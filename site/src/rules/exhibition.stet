// All the books of a show, as they're saved. intake.stet adds a file's to them.
import json { Json }
import ./exhibit { Exhibit }
import ./samples { samples }
import ./sheets { Paper }

// A book whose id `was` one number in its file, and is `now` another.
pub data Renumbering { title: Text, was: Int, now: Int }

// `next_id` is above every id that has been given, even to a book that has gone. `renumberings` are
// those that she hasn't dismissed.
pub data Exhibition is Json {
  exhibits: List<Exhibit>,
  next_id: Int,
  paper: Paper = :a4,
  renumberings: List<Renumbering> = [],
}

pub fn Exhibition.of_samples() -> Exhibition {
  Exhibition { exhibits: samples, next_id: samples.size + 1 }
}

// Does nothing if the book has gone, as it may have in another tab.
pub fn Exhibition.change(edit self, id: Int, make_change: pure fn(edit Exhibit)) {
  if edit @exhibits.first_where(it => it.id == id) is some(found) { make_change(edit found) }
}

// The book gets an id of its own, which is returned.
pub fn Exhibition.add(edit self, exhibit: Exhibit) -> Int {
  claim @exhibits.last()?.id == result and old @next_id <= result < @next_id

  @exhibits.push(Exhibit { ..exhibit, id: @next_id })
  @next_id += 1
  @next_id - 1
}

pub data Removed { exhibit: Exhibit, position: Int }

pub fn Exhibition.remove(edit self, id: Int) -> Removed? {
  position = try @exhibits.find_where(it => it.id == id)
  Removed { exhibit: @exhibits.remove(position), position }
}

pub fn Exhibition.restore(edit self, removed: Removed) {
  if @exhibits.any(it => it.id == removed.exhibit.id) { return }
  @exhibits.insert(min(removed.position, @exhibits.size), removed.exhibit)
}

// Another tab may have added to them since she looked.
pub fn Exhibition.dismiss(edit self, seen: [Renumbering]) {
  @renumberings.retain(it => not seen.has(it))
}
