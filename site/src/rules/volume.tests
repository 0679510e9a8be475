import json
import ./fixtures { octavo }

fn cradle_of(book: Book, letter: Letter, angle: Angle = 110) -> NamedCradle {
  NamedCradle { letter, shape: Cradle { book, angle, cut_for: 77 }, card: 0.75, is_cut: true }
}

fn with_cut(book: Book, letters: [Letter]) -> Volume {
  var volume = Volume(book)
  for letter in letters { volume.mark(cradle_of(book, letter)) }
  volume
}

test "the order in which cradles were cut doesn't tell two books apart" {
  expect with_cut(octavo, [2, 0, 1]) == with_cut(octavo, [0, 1, 2])
}

test "unmarking forgets only the cradle that she saw" {
  var volume = with_cut(octavo, [0, 1])
  volume.unmark(cradle_of(octavo, 1, angle: 90))
  volume.unmark(cradle_of(octavo, 0))
  expect volume.cut_cradles() == [cradle_of(octavo, 1)]
}

test "cut cradles are read back, unless they couldn't have been cut for that book" {
  volume = with_cut(Book { ..octavo, block: 1.0, cover: 0.5 }, [0, 1])
  saved = json.encode(volume)
  expect json.try_decode<Volume>(saved) == volume

  (good, bad) =
    each((`"letter":1`, `"letter":0`), ("77", "201"), ("0.75", "1.5"), (`"limit":120,`, ""))
  expect json.try_decode<Volume>(saved.replace(good, bad)) is none
}

test "a request is only for the cradle that she saw, and asking twice makes just one" {
  var volume = with_cut(octavo, [0, 1])
  (first, stale) = (cradle_of(octavo, 0), cradle_of(octavo, 0, angle: 90))
  volume.cut_again(stale, 1)
  volume.cut_again(cradle_of(octavo, 2), 2)
  volume.cut_again(first, 3)
  volume.cut_again(first, 4)
  volume.cancel_replacement(stale)
  volume.unmark(stale)
  volume.unmark(cradle_of(octavo, 1))
  expect volume.requests == [Request { cradle: CutCradle(first), id: 3 }]
}

test "requests are read back, but only one for each cut cradle, and an older book has none" {
  cradle = `{"letter":0,"angle":110,"cut_for":77,"card":0.75}`
  older = json.encode(octavo).replace("}", `,"cut":[CRADLE]}`).replace("CRADLE", cradle)
  var volume = with_cut(octavo, [0])
  expect json.try_decode<Volume>(older) == volume

  volume.cut_again(cradle_of(octavo, 0), 5)
  saved = json.encode(volume)
  expect json.try_decode<Volume>(saved) == volume
  request = `{"cradle":CRADLE,"id":5}`.replace("CRADLE", cradle)
  bad = each(request.replace("110", "90"), "{request},{request.replace(":5", ":6")}")
  expect json.try_decode<Volume>(saved.replace(request, bad)) is none
}
