// What's said of a file's books: how one differs from hers, and what came of adding them.
import fields
import ../rules/exhibit { Exhibit }
import ../rules/form
import ../rules/intake { Tally }
import ../rules/measure { Measure }

pub data Difference { label: Text, mine: Text, theirs: Text }

pub Difference is fields.Fields

// The limit comes first, since it's what could harm the book.
pub fn differences(mine: Exhibit, theirs: Exhibit) -> List<Difference> {
  (here, there) = (facts(mine), facts(theirs))
  List
    .filled_by(here.size, i => Difference { label: here[i].0, mine: here[i].1, theirs: there[i].1 })
    .filter(it => it.mine != it.theirs)
}

fn facts(exhibit: Exhibit) -> List<(Text, Text)> {
  cradles = exhibit.volume.cut_cradles().map(it => {
    "{it.name()}, at {it.shape.angle}° in {it.card} mm card, shaped for {exhibit.write(it.shape.cut_for)}"
  })

  var all: List<(Text, Text)> = [
    fact_of(exhibit, :limit),
    ("Cut cradles", or_none(cradles.join("; "))),
    ("Replacement wanted", or_none(exhibit.volume.spoiled().map(it => it.name()).join(", "))),
  ]
  for measure in Measure.all {
    if measure != :limit { all.push(fact_of(exhibit, measure)) }
  }

  all.push(("Openings", or_none(exhibit.openings.map(it => exhibit.write(it)).join(", "))))
  all.push(("Counted in", exhibit.numbering.label))
  all.push(
    ("Cradles to plan", if exhibit.has_one_cradle { "Just one" } else { "As many as it needs" })
  )
  all.push(("Title", "“{exhibit.title}”"))
  all
}

fn or_none(list: Str) -> Text {
  if list.is_empty() { "None" } else { list }
}

fn fact_of(exhibit: Exhibit, measure: Measure) -> (Text, Text) {
  var text: Text = match form.taken(exhibit, measure) {
    some(number) if measure.is_whole() => "{number}{measure.unit}"
    some(number) => "{number} {measure.unit}"
    none if measure == :angle => "The widest that’s safe"
    none => "Not entered"
  }

  if exhibit.unfinished.get(measure) is some(typed) { text.add(", with “{typed}” unfinished") }
  ("{measure.label}", text)
}

pub fn tally_line(tally: Tally, was_asked: Bool) -> Text {
  (added, replaced) =
    (tally.added.with_noun("book", "books"), tally.replaced.with_noun("book", "books"))
  match (tally.added, tally.replaced) {
    (0, 0) if was_asked => "Kept your books as they were."
    (0, 0) => "That file has no new books."
    (_, 0) => "Added {added}."
    (0, _) => "Replaced {replaced}."
    else => "Replaced {replaced}, and added {added}."
  }
}
