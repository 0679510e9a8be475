import json
import ./fixtures { octavo }

fn cradle_of(book: Book, letter: Letter, angle: Angle = 110) -> NamedCradle {
  NamedCradle { letter, shape: Cradle { book, angle, cut_for: 77 }, card: 0.75, is_cut: true }
}

fn with_cut(book: Book, letters: [Letter]) -> Volume {
  var volume = Volume(book)
  for letter in letters { volume.mark(cradle_of(book, letter)) }
  volume
}

test "the order in which cradles were cut doesn't tell two books apart" {
  expect with_cut(octavo, [2, 0, 1]) == with_cut(octavo, [0, 1, 2])
}

test "unmarking forgets only the cradle that she saw" {
  var volume = with_cut(octavo, [0, 1])
  volume.unmark(cradle_of(octavo, 1, angle: 90))
  volume.unmark(cradle_of(octavo, 0))
  expect volume.cut_cradles() == [cradle_of(octavo, 1)]
}

test "cut cradles are read back, unless they couldn't have been cut for that book" {
  volume = with_cut(Book { ..octavo, block: 1.0, cover: 0.5 }, [0, 1])
  saved = json.encode(volume)
  expect json.try_decode<Volume>(saved) == volume

  (good, bad) =
    each((`"letter":1`, `"letter":0`), ("77", "201"), ("0.75", "1.5"), (`"limit":120,`, ""))
  expect json.try_decode<Volume>(saved.replace(good, bad)) is none
}
