// All the books of a show, as they're saved.
import json { Json }
import ./exhibit { Exhibit }
import ./samples { samples }
import ./sheets { Paper }

pub data Exhibition is Json { exhibits: List<Exhibit>, next_id: Int, paper: Paper = :a4 }

pub fn Exhibition.of_samples() -> Exhibition {
  Exhibition { exhibits: samples, next_id: samples.size + 1 }
}

// Does nothing if the book has gone, as it may have in another tab.
pub fn Exhibition.change(edit self, id: Int, make_change: pure fn(edit Exhibit)) {
  if edit @exhibits.first_where(it => it.id == id) is some(found) { make_change(edit found) }
}
