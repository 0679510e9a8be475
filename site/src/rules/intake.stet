// Taking a file's books into her exhibition: pairing them with hers, and numbering those added.
import unicode
import ./exhibit { Exhibit }
import ./exhibition { Exhibition, Renumbering }

// A file can't use up the numbers that are short enough for a label.
const highest_kept_id = 9999

// One of her books and one of a file's, which have the same title but aren't identical.
pub data Question { mine: Exhibit, theirs: Exhibit }

pub table Choice | label: Str {
  keep_mine      | "Keep mine"
  take_theirs    | "Take the file’s"
  keep_both      | "Keep both"
}

// It has both books as she saw them, so it lapses if another tab changes hers.
pub data Answer { question: Question, choice: Choice }

pub fn Question.answer(self, answers: [Answer]) -> read Answer? {
  answers.last_where(it => it.question == self)
}

pub type Arrival = unpaired(Exhibit) | paired(Question)

// The file's books, in order, apart from any that are here already.
pub fn arrivals(hers: Exhibition, incoming: [Exhibit]) -> List<Arrival> {
  // Two volumes may be entered alike, so each book that's here stands for only one of the file's.
  var unmatched = copy hers.exhibits, differing = List<Exhibit>()
  for exhibit in incoming {
    // A file that was edited by hand may list an opening twice.
    var tidy = Exhibit { ..exhibit, openings: [] }
    tidy.add_openings(exhibit.openings)
    if unmatched.find_where(it => are_alike(it, tidy)) is some(position) {
      _ = unmatched.remove(position)
    } else {
      differing.push(tidy)
    }
  }

  var namesakes = Map<Text, Deque<Exhibit>>(), found = List<Arrival>()
  for mine in unmatched {
    title = unicode.name_key(mine.title)
    if not title.is_empty() { namesakes.get_or_insert(title, Deque()).push_back(mine) }
  }

  for theirs in differing {
    if edit namesakes.get(unicode.name_key(theirs.title)) is some(waiting)
        and waiting.pop_front() is some(mine) {
      found.push(:paired(Question { mine, theirs }))
    } else {
      found.push(:unpaired(theirs))
    }
  }

  found
}

fn are_alike(mine: Exhibit, theirs: Exhibit) -> Bool {
  mine.volume.is_like(theirs.volume)
    and Exhibit { ..mine, id: theirs.id, volume: theirs.volume } == theirs
}

pub fn questions(hers: Exhibition, incoming: [Exhibit]) -> List<Question> {
  arrivals(hers, incoming)
    .filter_map(it => if it is :paired(question) { some(question) } else { none })
}

pub data Tally { added: Int, replaced: Int }

// Takes in the books of a saved file. If a question is unanswered, it does nothing and returns
// none.
pub fn take_in(edit hers: Exhibition, incoming: [Exhibit], answers: [Answer]) -> Tally? {
  claim (result is none) == any arrival in arrivals(old hers, incoming) {
    arrival is :paired(question) and question.answer(answers) is none
  }

  claim if result is none { identical(hers, old hers) }

  // Each of her books stays as it was, in its place, unless she chose a file's over that very one.
  claim hers.exhibits.size >= (old hers.exhibits).size
  claim every i, mine in old hers.exhibits {
    identical(hers.exhibits[i], mine) or any answer in answers {
      answer.choice == :take_theirs
        and answer.question.mine == mine
        and identical(hers.exhibits[i], Exhibit { ..answer.question.theirs, id: mine.id })
    }
  }

  // No book that's added has a number that was given before, or that another of them has.
  claim hers.next_id >= old hers.next_id
  claim every j in (old hers.exhibits).size..hers.exhibits.size {
    old hers.next_id <= hers.exhibits[j].id < hers.next_id
      and every i in (old hers.exhibits).size..j { hers.exhibits[i].id != hers.exhibits[j].id }
  }

  var added = List<Exhibit>(), taken = List<Question>()
  for arrival in arrivals(hers, incoming) {
    invariant every it in taken {
      any answer in answers {
        answer.choice == :take_theirs and identical(answer.question, it)
      }
    }

    match arrival {
      :unpaired(theirs) => added.push(theirs)
      :paired(question) => {
        answer = try question.answer(answers)
        match answer.choice {
          :keep_mine => {}
          :take_theirs => taken.push(answer.question)
          :keep_both => added.push(question.theirs)
        }
      }
    }
  }

  take_theirs(edit hers, taken)
  add_theirs(edit hers, added)
  Tally { added: added.size, replaced: taken.size }
}

fn take_theirs(edit hers: Exhibition, taken: [Question]) {
  claim hers.exhibits.size == (old hers.exhibits).size and hers.next_id == old hers.next_id
  claim every i, mine in old hers.exhibits {
    identical(hers.exhibits[i], mine) or any it in taken {
      it.mine == mine and identical(hers.exhibits[i], Exhibit { ..it.theirs, id: mine.id })
    }
  }

  for question in taken { note_number(edit hers, question.theirs, question.mine.id) }
  hers.exhibits = hers.exhibits.map(mine => {
    if taken.first_where(it => it.mine == mine) is some(question) {
      Exhibit { ..question.theirs, id: mine.id }
    } else {
      mine
    }
  })
}

fn add_theirs(edit hers: Exhibition, books: [Exhibit]) {
  spec start = (old hers.exhibits).size
  claim hers.exhibits.size == start + books.size and hers.next_id >= old hers.next_id
  claim every i, mine in old hers.exhibits { identical(hers.exhibits[i], mine) }
  claim every j in start..hers.exhibits.size {
    old hers.next_id <= hers.exhibits[j].id < hers.next_id
      and every i in start..j { hers.exhibits[i].id != hers.exhibits[j].id }
  }

  // The first book with a number keeps it, if it's new to this browser and not too long.
  claim every j, book in books {
    if old hers.next_id <= book.id <= 9999 and every i in 0..j { books[i].id != book.id } {
      identical(hers.exhibits[start + j], book)
    }
  }

  // No number changes without her being told.
  claim every j, book in books {
    hers.exhibits[start + j].id == book.id or hers.renumberings.has(Renumbering {
      title: book.name(),
      was: book.id,
      now: hers.exhibits[start + j].id,
    })
  }

  // The numbers that are kept are set aside first, so that the other books get later ones.
  unused = copy hers.next_id
  for book in books {
    if book.id <= highest_kept_id { hers.next_id = max(hers.next_id, book.id + 1) }
  }

  spec past_kept = hers.next_id
  prove every book in books { book.id > highest_kept_id or book.id < past_kept }
  for i, book in books {
    invariant hers.exhibits.size == start + i and hers.next_id >= past_kept

    // Each has its own number, or one that's past all those that are kept.
    invariant every j in start..start + i {
      hers.exhibits[j].id >= past_kept or hers.exhibits[j].id == books[j - start].id
    }

    if unused <= book.id <= highest_kept_id and books[..i].all(it => it.id != book.id) {
      hers.exhibits.push(book)
    } else {
      now = hers.add(book)
      note_number(edit hers, book, now)
    }
  }
}

fn note_number(edit hers: Exhibition, theirs: Exhibit, now: Int) {
  if now != theirs.id {
    hers.renumberings.push(Renumbering { title: theirs.name(), was: theirs.id, now })
  }
}
