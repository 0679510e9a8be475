// What she's asked before the last ZIP is marked as cut, and what she's told afterwards.
import ../rules/cradle { cradle_name }
import ../rules/handover { Handover }
import ../rules/saved_marking { Finding, Report, TooWide }
import ./titles { numbered_title }

pub const not_stored =
  "This browser couldn’t store what’s in that ZIP, so it can’t mark those cradles after a reload."

pub const question = "Mark the saved cradles as cut?"

pub fn question_detail(asked: Handover) -> Text {
  replacements = asked.books.sum(it => it.requests.size)
  cradles = (asked.books.sum(it => it.cradles.size) + replacements).with_noun("cradle", "cradles")
  books = asked.books.size.with_noun("book", "books")
  detail = "The last ZIP that you saved has {cradles}, for {books}. "
    + "A book that has changed since then won’t be marked."
  if replacements == 0 { return detail }
  included = replacements.with_noun("replacement, whose request", "replacements, whose requests")
  "{detail} The ZIP includes {included} will end even so. Any later request will stay."
}

pub fn do_not_use(it: TooWide) -> Text {
  "Do not use {cradle_name(it.cradle.letter)} for {numbered_title(it.id, it.title)}. "
    + "It’s {it.cradle.angle}°, and the book’s limit is {it.limit}°."
}

pub fn summary_lines(report: Report) -> List<Text> {
  (marked, ended) = (report.findings.count(it => it.fate == :ready), report.ended)
  var lines = List<Text>()
  if marked > 0 {
    lines.push("Marked the cradles of {marked.with_noun("book", "books")} as cut.")
  }

  if ended > 0 {
    lines.push("{ended.with_noun("replacement is", "replacements are")} cut, and no longer wanted.")
  } else if report.findings.all(it => it.fate == :already_cut) {
    lines.push("Those cradles are all marked already.")
  } else if marked == 0 {
    lines.push("Nothing was marked.")
  }

  lines
}

pub const unmarked_advice =
  "Check before you use what was cut for these books, which weren’t marked:"

pub fn unmarked_lines(report: Report) -> List<Text> { report.findings.filter_map(why_unmarked) }

fn why_unmarked(finding: Finding) -> Text? {
  name = numbered_title(finding.id, finding.title)
  match finding.fate {
    :ready | :already_cut => none
    :changed => "{name} has changed since you saved."
    :unlisted => "{name} is no longer listed, as it or your board has changed since you saved."
    :removed => "{name} has been removed since you saved."
  }
}
