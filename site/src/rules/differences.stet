// What differs between one of her books and a file's, in words.
import fields
import ./exhibit { Exhibit }
import ./form
import ./measure { Measure }

pub data Difference { label: Text, mine: Text, theirs: Text }

pub Difference is fields.Fields

// The limit comes first, since it's what could harm the book.
pub fn differences(mine: Exhibit, theirs: Exhibit) -> List<Difference> {
  (here, there) = (facts(mine), facts(theirs))
  List
    .filled_by(here.size, i => Difference { label: here[i].0, mine: here[i].1, theirs: there[i].1 })
    .filter(it => it.mine != it.theirs)
}

fn facts(exhibit: Exhibit) -> List<(Text, Text)> {
  cradles = exhibit.volume.cut_cradles().map(it => {
    "{it.name()}, at {it.shape.angle}° in {it.card} mm card, shaped for {exhibit.write(it.shape.cut_for)}"
  })

  var all: List<(Text, Text)> = [
    fact_of(exhibit, :limit),
    ("Cut cradles", or_none(cradles.join("; "))),
    ("Replacement wanted", or_none(exhibit.volume.spoiled().map(it => it.name()).join(", "))),
  ]
  for measure in Measure.all {
    if measure != :limit { all.push(fact_of(exhibit, measure)) }
  }

  all.push(("Openings", or_none(exhibit.openings.map(it => exhibit.write(it)).join(", "))))
  all.push(("Counted in", exhibit.numbering.label))
  all.push(
    ("Cradles to plan", if exhibit.has_one_cradle { "Just one" } else { "As many as it needs" })
  )
  all.push(("Title", "“{exhibit.title}”"))
  all
}

fn or_none(list: Str) -> Text {
  if list.is_empty() { "None" } else { list }
}

fn fact_of(exhibit: Exhibit, measure: Measure) -> (Text, Text) {
  var text: Text = match form.taken(exhibit, measure) {
    some(number) if measure.is_whole() => "{number}{measure.unit}"
    some(number) => "{number} {measure.unit}"
    none if measure == :angle => "The widest that’s safe"
    none => "Not entered"
  }

  if exhibit.unfinished.get(measure) is some(typed) { text.add(", with “{typed}” unfinished") }
  ("{measure.label}", text)
}
