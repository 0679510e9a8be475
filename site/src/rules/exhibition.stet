// All the books of a show, as they're saved.
import json { Json }
import ./exhibit { Exhibit }
import ./samples { samples }
import ./sheets { Paper }

pub data Exhibition is Json { exhibits: List<Exhibit>, next_id: Int, paper: Paper = :a4 }

pub fn Exhibition.of_samples() -> Exhibition {
  Exhibition { exhibits: samples, next_id: samples.size + 1 }
}

// Does nothing if the book has gone, as it may have in another tab.
pub fn Exhibition.change(edit self, id: Int, make_change: pure fn(edit Exhibit)) {
  if edit @exhibits.first_where(it => it.id == id) is some(found) { make_change(edit found) }
}

// The book gets an id of its own, which is returned.
pub fn Exhibition.add(edit self, exhibit: Exhibit) -> Int {
  @exhibits.push(Exhibit { ..exhibit, id: @next_id })
  @next_id += 1
  @next_id - 1
}

pub data Removed { exhibit: Exhibit, position: Int }

pub fn Exhibition.remove(edit self, id: Int) -> Removed? {
  position = try @exhibits.find_where(it => it.id == id)
  Removed { exhibit: @exhibits.remove(position), position }
}

pub fn Exhibition.restore(edit self, removed: Removed) {
  if @exhibits.any(it => it.id == removed.exhibit.id) { return }
  @exhibits.insert(min(removed.position, @exhibits.size), removed.exhibit)
}

// Adds the books of a saved file, apart from any that are here already. Returns how many it added.
pub fn Exhibition.take_in(edit self, incoming: [Exhibit]) -> Int {
  // Two volumes may be entered alike, so each book that's here stands for only one of the file's.
  var unmatched = copy @exhibits, added = 0
  for exhibit in incoming {
    // A file that was edited by hand may list an opening twice.
    var tidy = Exhibit { ..exhibit, openings: [] }
    tidy.add_openings(exhibit.openings)
    if unmatched.find_where(it => Exhibit { ..it, id: tidy.id } == tidy) is some(position) {
      _ = unmatched.swap_remove(position)
    } else {
      _ = @add(tidy)
      added += 1
    }
  }

  added
}
