// The exhibition as a file, to keep safe or to take to the workshop's computer.
import browser
import json
import widgets/toasts
import ./bench
import ./rules/exhibit { Exhibit }
import ./rules/exhibition { Exhibition }

pub fn save_file() {
  Files.download(File([json.encode(bench.exhibits)], "book-cradles.json"))
}

pub fn rescue() {
  text = bench.saved_text() else return
  Files.download(File([text], "book-cradles-to-mend.json"))
}

// A rescued file has the whole exhibition, and any other has just its books.
fn books_in(text: Str) -> List<Exhibit>? {
  if json.try_decode<Exhibition>(text) is some(rescued) { return rescued.exhibits }
  json.try_decode<List<Exhibit>>(text)
}

pub action open_file(file: File) {
  queue if running

  text = await Files.read_text(file)
  if text is some(saved) and books_in(saved) is some(exhibits) {
    added = bench.take_in(exhibits)
    toasts.show(
      if added == 0 {
        "That file has no new books."
      } else {
        "Added {added.with_noun("book", "books")}."
      }
    )
  } else {
    toasts.show("That isn’t a file of books that this page can read.", kind: :error)
  }
}
