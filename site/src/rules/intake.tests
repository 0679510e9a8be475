import ./book { Angle }
import ./exhibition { Removed }
import ./marking { mark_as_cut }
import ./samples { samples }

fn exhibition_of(picks: [u8]) -> Exhibition {
  var exhibition = Exhibition { exhibits: [], next_id: 1 }
  for pick in picks { _ = exhibition.add(samples[Int(pick) % samples.size]) }
  exhibition
}

fn copies(exhibition: Exhibition, sample: Exhibit) -> Int {
  exhibition.exhibits.count(it => it == Exhibit { ..sample, id: it.id })
}

test "a file leaves her books alone, and she ends with as many copies of each as either had" (
  hers: [u8; 4],
  saved: [u8; 6],
) {
  (before, file) = (exhibition_of(hers), exhibition_of(saved))
  var after = copy before
  added = take_in(edit after, file.exhibits, [])?.added else panic("there's nothing to ask")

  expect after.exhibits[..hers.size] == before.exhibits and after.exhibits.size == hers.size + added
  expect Set.of(after.exhibits.map(it => it.id)).size == after.exhibits.size
  for sample in samples {
    expect copies(after, sample) == max(copies(before, sample), copies(file, sample))
  }
}

// Titles with the same number pair off, unless it's 0.
const titles: List<(Text, Int)> = [
  ("Works", 1),
  (" WORKS ", 1),
  ("Œuvres", 2),
  ("œuvres\u{a0}", 2),
  ("", 0),
  (" ", 0),
]

fn group_of(exhibit: Exhibit) -> Int {
  titles.first_where(it => it.0 == exhibit.title)?.1 else panic("it's one of them")
}

fn shelf_of(picks: [u8]) -> Exhibition {
  var exhibition = Exhibition { exhibits: [], next_id: 1 }
  for pick in picks {
    var exhibit = Exhibit { ..samples[0], title: titles[Int(pick) % 6].0 }
    exhibit.volume.set_limit(Angle(100 + Int(pick) / 6 % 3))
    _ = exhibition.add(exhibit)
  }

  exhibition
}

test "books pair off as the owner's rule says, and each pair ends as she chose" (
  hers: [u8; 6],
  saved: [u8; 6],
  choices: [Choice; 6],
) {
  (before, file) = (shelf_of(hers), shelf_of(saved).exhibits)
  var used = Set<Int>(), rest = List<Exhibit>()
  for theirs in file {
    twin = before.exhibits.first_where(
      it => not used.has(it.id) and it == Exhibit { ..theirs, id: it.id }
    )
    if twin is some(mine) { _ = used.add(mine.id) } else { rest.push(theirs) }
  }

  // Her browser has given all of the file's numbers, so no book keeps its own.
  var expected = copy before, answers = List<Answer>(), numbers = Map<Int, Int>()
  for i, theirs in rest {
    at = before.exhibits.find_where(
      it => not used.has(it.id) and group_of(it) == group_of(theirs) and group_of(it) != 0
    ) else {
      numbers[theirs.id] = expected.add(theirs)
      continue
    }

    mine = before.exhibits[at]
    _ = used.add(mine.id)
    answers.push(Answer { question: Question { mine, theirs }, choice: choices[i] })
    if choices[i] == :take_theirs { expected.exhibits[at] = Exhibit { ..theirs, id: mine.id } }
    if choices[i] == :keep_both { numbers[theirs.id] = expected.add(theirs) }
    if choices[i] == :take_theirs { numbers[theirs.id] = mine.id }
  }

  var after = copy before
  expect questions(after, file) == answers.map(it => it.question)
  if not answers.is_empty() {
    expect take_in(edit after, file, answers[1..]) is none and after == before
  }

  expect take_in(edit after, file, answers) is not none
  after.renumberings.sort_by(it => it.was)
  for theirs in file {
    if numbers.get(theirs.id) is some(now) and now != theirs.id {
      expected.renumberings.push(Renumbering { title: theirs.name(), was: theirs.id, now })
    }
  }

  expect after == expected
}

// The Micrographia has two cradles. Each request is a letter and an id.
fn asking_for(requests: [(Int, Int)]) -> Exhibit {
  var exhibit = samples[2]
  mark_as_cut(edit exhibit)
  for (letter, id) in requests {
    exhibit.volume.cut_again(exhibit.volume.cut_cradles()[letter], id)
  }

  exhibit
}

test "books differ in which replacements are wanted, and not in when she asked" {
  hers = Exhibition { exhibits: [asking_for([(0, 1), (1, 2)])], next_id: 9 }
  expect arrivals(hers, [asking_for([(1, 3), (0, 4)])]).is_empty()
  expect questions(hers, [asking_for([(each(0, 1), 1)])]).size == 1
  expect questions(hers, [asking_for([])]).size == 1
}

// Few enough to repeat, on both sides of what a browser has given and of what a file may keep.
const file_numbers: List<Int> = [-1, 0, 1, 2, 3, 4, 6, 9, 9998, 9999, 10_000, 10_001]

type Step = new_book | remove(u8) | undo | file([u8; 4])

test "through any steps, books are numbered by the owner's rule, and no number is given twice" (
  steps: [Step; 8],
) {
  var exhibition = Exhibition { exhibits: [], next_id: 1 }, removed = List<Removed>()
  var owners = Map<Int, Text>(), told = List<Renumbering>()
  for turn, step in steps {
    highest = owners.keys().max() else 0
    match step {
      :new_book => expect exhibition.add(Exhibit { ..samples[0], title: "{turn}" }) == highest + 1
      :remove(i) => if exhibition.exhibits.get(Int(i) % 4)?.id is some(id) {
        removed.push(exhibition.remove(id) else panic("it's there"))
      }
      :undo => if removed.pop() is some(it) { exhibition.restore(it) }
      :file(picks) => {
        theirs = picks.map(it => file_numbers[Int(it) % file_numbers.size])
        file = List.filled_by(4, i => Exhibit { ..samples[0], title: "{turn}.{i}", id: theirs[i] })
        var kept = Map<Int, Int>()
        for i, id in theirs {
          if highest < id < 10_000 and theirs.find(id) == i { kept[i] = id }
        }

        var last = kept.values().max() else highest, expected = copy exhibition.exhibits
        for i, book in file {
          if not kept.has(i) { last += 1 }
          now = kept.get(i) else last
          expected.push(Exhibit { ..book, id: now })
          if now != book.id {
            told.push(Renumbering { title: book.title, was: book.id, now })
          }
        }

        expect take_in(edit exhibition, file, []) is not none
        expect exhibition.exhibits.map(it => it.id) == expected.map(it => it.id)
        expect exhibition.exhibits == expected
      }
    }

    expect exhibition.renumberings == told
    for book in exhibition.exhibits {
      expect owners.get_or_insert(book.id, book.title) == book.title
    }
  }
}

test "a repeated number goes to the first book that's added, and Keep both adds like any other" {
  var hers = Exhibition.of_samples()
  changed = Exhibit { ..samples[1], id: 9, card: 3.0 }
  file: List<Exhibit> = [
    Exhibit { ..samples[0], id: 9 },
    changed,
    Exhibit { ..changed, title: "New" },
  ]
  _ = take_in(edit hers, file, [Answer { question: questions(hers, file)[0], choice: :keep_both }])
  expect hers.exhibits.map(it => it.id) == [1, 2, 3, 4, 5, 9, 10]
  expect hers.renumberings == [Renumbering { title: "New", was: 9, now: 10 }]
}

test "dismissing leaves a change of number that she hasn't seen" {
  var hers = Exhibition.of_samples()
  _ = take_in(edit hers, [Exhibit { ..samples[0], title: "One" }], [])
  seen = copy hers.renumberings
  _ = take_in(edit hers, [Exhibit { ..samples[0], title: "" }], [])
  hers.dismiss(seen)
  expect hers.renumberings == [Renumbering { title: "Untitled book", was: 1, now: 7 }]
}
