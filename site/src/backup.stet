// The exhibition as a file, to keep safe or to take to the workshop's computer.
import browser
import json
import widgets/toasts
import ./bench
import ./rules/exhibit { Exhibit }
import ./rules/exhibition { Exhibition }
import ./rules/intake { Answer }
import ./words/file_books { tally_line }

// The books of a file that's waiting for her answers.
var incoming: List<Exhibit>? = none
pub var answers: List<Answer> = []

pub live questions = @incoming.map(it => bench.questions(it))

pub fn save_file() {
  Files.download(File([json.encode(bench.exhibits)], "book-cradles.json"))
}

pub fn rescue() {
  text = bench.saved_text() else return
  Files.download(File([text], "book-cradles-to-mend.json"))
}

// A rescued file has the whole exhibition, and any other has just its books.
fn books_in(text: Str) -> List<Exhibit>? {
  if json.try_decode<Exhibition>(text) is some(rescued) { return rescued.exhibits }
  json.try_decode<List<Exhibit>>(text)
}

pub action open_file(file: File) {
  queue if running

  text = await Files.read_text(file)
  if text is some(saved) and books_in(saved) is some(exhibits) {
    (@incoming, @answers) = (exhibits, [])
    if bench.questions(exhibits).is_empty() { confirm() }

    // The next file is compared with the books as this one leaves them.
    await until @incoming is none
  } else {
    toasts.show("That isn’t a file of books that this page can read.", kind: :error)
  }
}

pub fn give(answer: Answer) { @answers.push(answer) }

pub fn confirm() {
  tally = bench.take_in(@incoming else return, @answers) else return
  @incoming = none
  toasts.show(tally_line(tally, was_asked: not @answers.is_empty()))
}

pub fn cancel() { @incoming = none }
