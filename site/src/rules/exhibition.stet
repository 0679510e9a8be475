// All the books of a show, as they're saved.
import json { Json }
import unicode
import ./exhibit { Exhibit }
import ./samples { samples }
import ./sheets { Paper }

// A file can't use up the numbers that are short enough for a label.
const highest_kept_id = 9999

// A book that `was` one entry in its file, and is `now` another.
pub data Renumbering { title: Text, was: Int, now: Int }

// A book's id is its entry number. `next_id` is above every one that has been given, even to a book
// that has gone. `renumberings` are those that she hasn't dismissed.
pub data Exhibition is Json {
  exhibits: List<Exhibit>,
  next_id: Int,
  paper: Paper = :a4,
  renumberings: List<Renumbering> = [],
}

pub fn Exhibition.of_samples() -> Exhibition {
  Exhibition { exhibits: samples, next_id: samples.size + 1 }
}

// Does nothing if the book has gone, as it may have in another tab.
pub fn Exhibition.change(edit self, id: Int, make_change: pure fn(edit Exhibit)) {
  if edit @exhibits.first_where(it => it.id == id) is some(found) { make_change(edit found) }
}

// The book gets an id of its own, which is returned.
pub fn Exhibition.add(edit self, exhibit: Exhibit) -> Int {
  claim @exhibits.last()?.id == result and old @next_id <= result < @next_id

  @exhibits.push(Exhibit { ..exhibit, id: @next_id })
  @next_id += 1
  @next_id - 1
}

pub data Removed { exhibit: Exhibit, position: Int }

pub fn Exhibition.remove(edit self, id: Int) -> Removed? {
  position = try @exhibits.find_where(it => it.id == id)
  Removed { exhibit: @exhibits.remove(position), position }
}

pub fn Exhibition.restore(edit self, removed: Removed) {
  if @exhibits.any(it => it.id == removed.exhibit.id) { return }
  @exhibits.insert(min(removed.position, @exhibits.size), removed.exhibit)
}

// One of her books and one of a file's, which have the same title but aren't identical.
pub data Question { mine: Exhibit, theirs: Exhibit }

pub table Choice | label: Str {
  keep_mine      | "Keep mine"
  take_theirs    | "Take the file’s"
  keep_both      | "Keep both"
}

// It has both books as she saw them, so it lapses if another tab changes hers.
pub data Answer { question: Question, choice: Choice }

pub fn Question.answer(self, answers: [Answer]) -> read Answer? {
  answers.last_where(it => it.question == self)
}

pub type Arrival = unpaired(Exhibit) | paired(Question)

// The file's books, in order, apart from any that are here already.
pub fn Exhibition.arrivals(self, incoming: [Exhibit]) -> List<Arrival> {
  // Two volumes may be entered alike, so each book that's here stands for only one of the file's.
  var unmatched = copy @exhibits, differing = List<Exhibit>()
  for exhibit in incoming {
    // A file that was edited by hand may list an opening twice.
    var tidy = Exhibit { ..exhibit, openings: [] }
    tidy.add_openings(exhibit.openings)
    if unmatched.find_where(it => are_alike(it, tidy)) is some(position) {
      _ = unmatched.remove(position)
    } else {
      differing.push(tidy)
    }
  }

  var namesakes = Map<Text, Deque<Exhibit>>(), found = List<Arrival>()
  for mine in unmatched {
    title = unicode.name_key(mine.title)
    if not title.is_empty() { namesakes.get_or_insert(title, Deque()).push_back(mine) }
  }

  for theirs in differing {
    if edit namesakes.get(unicode.name_key(theirs.title)) is some(waiting)
        and waiting.pop_front() is some(mine) {
      found.push(:paired(Question { mine, theirs }))
    } else {
      found.push(:unpaired(theirs))
    }
  }

  found
}

fn are_alike(mine: Exhibit, theirs: Exhibit) -> Bool {
  mine.volume.is_like(theirs.volume)
    and Exhibit { ..mine, id: theirs.id, volume: theirs.volume } == theirs
}

pub fn Exhibition.questions(self, incoming: [Exhibit]) -> List<Question> {
  @arrivals(incoming).filter_map(it => if it is :paired(question) { some(question) } else { none })
}

pub data Tally { added: Int, replaced: Int }

// Takes in the books of a saved file. If a question is unanswered, it does nothing and returns
// none.
pub fn Exhibition.take_in(edit self, incoming: [Exhibit], answers: [Answer]) -> Tally? {
  claim (result is none) == any arrival in (old self).arrivals(incoming) {
    arrival is :paired(question) and question.answer(answers) is none
  }

  claim if result is none { identical(self, old self) }

  // Each of her books stays as it was, in its place, unless she chose a file's over that very one.
  claim @exhibits.size >= (old @exhibits).size
  claim every i, mine in old @exhibits {
    identical(@exhibits[i], mine) or any answer in answers {
      answer.choice == :take_theirs
        and answer.question.mine == mine
        and identical(@exhibits[i], Exhibit { ..answer.question.theirs, id: mine.id })
    }
  }

  // No book that's added has a number that was given before, or that another of them has.
  claim @next_id >= old @next_id
  claim every j in (old @exhibits).size..@exhibits.size {
    old @next_id <= @exhibits[j].id < @next_id
      and every i in (old @exhibits).size..j { @exhibits[i].id != @exhibits[j].id }
  }

  var added = List<Exhibit>(), taken = List<Question>()
  for arrival in @arrivals(incoming) {
    invariant every it in taken {
      any answer in answers {
        answer.choice == :take_theirs and identical(answer.question, it)
      }
    }

    match arrival {
      :unpaired(theirs) => added.push(theirs)
      :paired(question) => {
        answer = try question.answer(answers)
        match answer.choice {
          :keep_mine => {}
          :take_theirs => taken.push(answer.question)
          :keep_both => added.push(question.theirs)
        }
      }
    }
  }

  @take_from_file(taken)
  @add_from_file(added)
  Tally { added: added.size, replaced: taken.size }
}

fn Exhibition.take_from_file(edit self, taken: [Question]) {
  claim @exhibits.size == (old @exhibits).size and @next_id == old @next_id
  claim every i, mine in old @exhibits {
    identical(@exhibits[i], mine) or any it in taken {
      it.mine == mine and identical(@exhibits[i], Exhibit { ..it.theirs, id: mine.id })
    }
  }

  for question in taken { @note_number(question.theirs, question.mine.id) }
  @exhibits = @exhibits.map(mine => {
    if taken.first_where(it => it.mine == mine) is some(question) {
      Exhibit { ..question.theirs, id: mine.id }
    } else {
      mine
    }
  })
}

fn Exhibition.add_from_file(edit self, books: [Exhibit]) {
  spec start = (old @exhibits).size
  claim @exhibits.size == start + books.size and @next_id >= old @next_id
  claim every i, mine in old @exhibits { identical(@exhibits[i], mine) }
  claim every j in start..@exhibits.size {
    old @next_id <= @exhibits[j].id < @next_id
      and every i in start..j { @exhibits[i].id != @exhibits[j].id }
  }

  // The first book with a number keeps it, if it's new to this browser and not too long.
  claim every j, book in books {
    if old @next_id <= book.id <= 9999 and every i in 0..j { books[i].id != book.id } {
      identical(@exhibits[start + j], book)
    }
  }

  // No number changes without her being told.
  claim every j, book in books {
    @exhibits[start + j].id == book.id or @renumberings.has(Renumbering {
      title: book.name(),
      was: book.id,
      now: @exhibits[start + j].id,
    })
  }

  // The numbers that are kept are set aside first, so that the other books get later ones.
  unused = copy @next_id
  for book in books {
    if book.id <= highest_kept_id { @next_id = max(@next_id, book.id + 1) }
  }

  spec past_kept = @next_id
  prove every book in books { book.id > highest_kept_id or book.id < past_kept }
  for i, book in books {
    invariant @exhibits.size == start + i and @next_id >= past_kept

    // Each has its own number, or one that's past all those that are kept.
    invariant every j in start..start + i {
      @exhibits[j].id >= past_kept or @exhibits[j].id == books[j - start].id
    }

    if unused <= book.id <= highest_kept_id and books[..i].all(it => it.id != book.id) {
      @exhibits.push(book)
    } else {
      @note_number(book, @add(book))
    }
  }
}

fn Exhibition.note_number(edit self, theirs: Exhibit, now: Int) {
  if now != theirs.id {
    @renumberings.push(Renumbering { title: theirs.name(), was: theirs.id, now })
  }
}

// Another tab may have added to them since she looked.
pub fn Exhibition.dismiss(edit self, seen: [Renumbering]) {
  @renumberings.retain(it => not seen.has(it))
}
