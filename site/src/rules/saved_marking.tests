import ./cradle { Card, NamedCradle }
import ./design { outcome_of }
import ./fixtures { octavo_at, spoiled, usual_board }
import ./listing { Listing }
import ./pattern { Pattern }
import ./volume { Dimension }

// Its cradle is narrower than its limit, so a lower limit needn't change it.
fn narrow_octavo(id: Int) -> Exhibit { Exhibit { ..octavo_at([100], id: id), angle: 110 } }

fn saved_from(exhibits: [Exhibit]) -> Handover {
  Handover(exhibits.map(it => Listing(it, usual_board)))
}

// Saves one book, changes it, and marks it.
fn fate_after(make_change: pure fn(edit Exhibit), board: Board? = usual_board) -> Fate {
  var exhibits: List<Exhibit> = [narrow_octavo(1)]
  handover = saved_from(exhibits)
  make_change(edit exhibits[0])
  before = copy exhibits
  [finding] = mark_saved(handover, edit exhibits, board).findings else panic("one book was saved")
  expect (exhibits != before) == (finding.fate == :ready)
  finding.fate
}

test "a change that leaves the cradle the same doesn't stop it from being marked" {
  expect fate_after(it => it.title = "Renamed") == :ready
  expect fate_after(it => it.volume.set_limit(115)) == :ready
  expect fate_after(it => it.tolerance = 5.0) == :ready
  expect fate_after(it => it.openings = [99, 100, 101]) == :ready

  // The strip would now be parted, but it's the same cradle.
  expect fate_after(it => {}, board: Board(400, 400)) == :ready
}

test "a change to its angle, its shape or its card does" {
  size: Dimension = each(:height(207.0), :width(154.0), :block(41.0), :cover(5.5), :leaves(202))
  expect fate_after(it => it.volume.set_size(size)) == :changed
  expect fate_after(it => it.angle = 111) == :changed
  expect fate_after(it => it.card = 1.9) == :changed
  expect fate_after(it => it.openings = [101]) == :changed
  expect fate_after(it => (it.openings, it.has_one_cradle) = ([100, 0], false)) == :changed
}

test "a book that isn't listed now isn't marked" {
  expect fate_after(it => it.volume.set_limit(109)) == :unlisted
  expect fate_after(it => it.unfinished[:limit] = "92.5") == :unlisted
  expect fate_after(it => it.openings = [20, 180]) == :unlisted
  expect fate_after(it => {}, board: Board(300, 300)) == :unlisted
  expect fate_after(it => {}, board: none) == :unlisted
}

test "a book is already cut only if that was just as it was saved" {
  expect fate_after(it => {
    mark_as_cut(edit it)
    it.openings.push(0)
  }) == :already_cut

  expect fate_after(it => {
    it.volume.set_size(:height(207.0))
    mark_as_cut(edit it)
  }) == :unlisted
}

test "a twin that wasn't in the ZIP isn't marked in place of a book that has gone" {
  handover = saved_from([narrow_octavo(1)])
  var exhibits: List<Exhibit> = [narrow_octavo(2)]
  expect mark_saved(handover, edit exhibits, usual_board).findings
    == [Finding { id: 1, title: "Octavo", fate: :removed }]
  expect exhibits == [narrow_octavo(2)]
}

type Few = Int where 0 <= it <= 2

type Change = toggle_opening(Few) | limit(Few) | card(Few) | width(Few) | mark | unmark(Few)

fn changed(take exhibit: Exhibit, changes: [Change]) -> Exhibit {
  for change in changes {
    match change {
      :toggle_opening(i) if exhibit.openings.has(100 * i) =>
        exhibit.openings.retain(it => it != 100 * i)
      :toggle_opening(i) => exhibit.openings.push(100 * i)
      :limit(i) => exhibit.volume.set_limit(Angle(100 + 10 * i))
      :card(i) => exhibit.card = Card(F64(i + 1))
      :width(i) => if exhibit.volume.cut.is_empty() {
        exhibit.volume.set_size(:width(F64(153 + i)))
      }
      :mark => mark_as_cut(edit exhibit)
      :unmark(i) => if exhibit.volume.cut_cradles().get(i) is some(it) { exhibit.volume.unmark(it) }
    }
  }

  exhibit
}

// Each cradle as its letter, its card, and the very pieces that would be cut for it.
fn as_made(cradles: [NamedCradle]) -> List<(Int, F64, Pattern)> {
  cradles.map(it => (Int(it.letter), F64(it.card), Pattern(it.shape, it.card)))
}

fn listed_cradles(exhibit: Exhibit) -> List<NamedCradle> {
  Listing(exhibit, usual_board).kits().map(it => it.job.cradle)
}

test "whatever happens before and after she saves, just the pieces that were saved are marked" (
  before: [Change; 4],
  after: [Change; 2],
) {
  start = changed(Exhibit { ..narrow_octavo(1), has_one_cradle: false }, before)
  now = changed(start, after)
  saved = as_made(listed_cradles(start))
  var exhibits: List<Exhibit> = [now]
  findings = mark_saved(saved_from([start]), edit exhibits, usual_board).findings

  is_same = not saved.is_empty() and as_made(listed_cradles(now)) == saved
  (was_cut, is_cut) = (as_made(now.volume.cut_cradles()), as_made(exhibits[0].volume.cut_cradles()))
  expect is_cut.filter(it => not was_cut.has(it)) == (if is_same { saved } else { [] })
  expect findings.any(it => it.fate is :changed | :unlisted) == not saved.all(it => is_cut.has(it))
}

test "a saved request ends though its book is no longer listed, but a twin's doesn't" {
  var exhibits: List<Exhibit> = [
    spoiled(narrow_octavo(1)), spoiled(narrow_octavo(2)), spoiled(narrow_octavo(3)),
  ]
  handover = saved_from(exhibits[..2])
  exhibits[0].unfinished[:limit] = "92.5"
  exhibits[1].volume.set_limit(100)
  expect mark_saved(handover, edit exhibits, usual_board).ended == 2
  expect exhibits.map(it => it.volume.requests.size) == [0, 0, 1]
}

test "a request whose replacement was left out of the ZIP stays" {
  var exhibits: List<Exhibit> = [Exhibit { ..spoiled(narrow_octavo(1)), openings: [0] }]
  handover = saved_from(exhibits)
  report = mark_saved(handover, edit exhibits, usual_board)
  expect report.findings.map(it => it.fate) == [Fate.ready]
  expect report.ended == 0 and exhibits[0].volume.requests.size == 1
}

test "she's warned of a replacement whose original has been unmarked since" {
  var exhibits: List<Exhibit> = [spoiled(narrow_octavo(1))]
  handover = saved_from(exhibits)
  exhibits[0].volume.unmark(exhibits[0].volume.cut_cradles()[0])
  if each(true, false) {
    exhibits[0].angle = 100
    mark_as_cut(edit exhibits[0])
    exhibits[0].volume.cut_again(exhibits[0].volume.cut_cradles()[0], 8)
  }

  before = copy exhibits
  report = mark_saved(handover, edit exhibits, usual_board)
  expect report.findings.map(it => it.fate) == [Fate.changed]
  expect report.ended == 0 and exhibits == before
}

type Step = change(Change) | ask(Few) | cancel(Few) | save | mark_saved

// The owner's rule, worked without ids: each letter that's wanted says whether it's in the last
// ZIP.
test "through any steps, just the requests that were in the last ZIP end" (steps: [Step; 16]) {
  var exhibit = Exhibit { ..narrow_octavo(1), openings: [100, 0], has_one_cradle: false }
  mark_as_cut(edit exhibit)
  var handover = Handover {}, is_saved = Map<Int, Bool>()
  for id, step in steps[..] + [Step.mark_saved] {
    (cut, outcome) = (exhibit.volume.cut_cradles(), outcome_of(exhibit))
    match step {
      :change(change) => exhibit = changed(exhibit, [change])
      :ask(i) => if cut.get(i) is some(cradle) {
        exhibit.volume.cut_again(cradle, id)
        _ = is_saved.get_or_insert(cradle.letter, false)
      }
      :cancel(i) => if cut.get(i) is some(cradle) {
        exhibit.volume.cancel_replacement(cradle)
        _ = is_saved.swap_remove(cradle.letter)
      }
      :save => {
        handover = saved_from([exhibit])
        listed = listed_cradles(exhibit)
        expect listed.all(it => it.is_cut == is_saved.has(it.letter))
        expect listed.all(it => not it.is_cut or cut.has(it))
        for letter in is_saved.keys() { is_saved[letter] = listed.any(it => it.letter == letter) }
      }
      :mark_saved => {
        var exhibits: List<Exhibit> = [exhibit]

        // With no board nothing is marked, so the cradles have to stay just as they are.
        expect mark_saved(handover, edit exhibits, none).ended == is_saved.count((_, it) => it)
        exhibit = exhibits[0]
        is_saved.retain((_, it) => not it)
      }
    }

    if step is not :change(_) {
      expect exhibit.volume.cut_cradles() == cut and outcome_of(exhibit) == outcome
    }

    is_saved.retain((letter, _) => exhibit.volume.cut.any(it => it.letter == letter))
    expect exhibit.volume.spoiled().map(it => Int(it.letter)) == is_saved.keys().sorted()
  }
}

test "each saved cradle is judged by its own book's limit, however that book stands now" {
  var exhibits: List<Exhibit> = [
    spoiled(narrow_octavo(1)), narrow_octavo(2), narrow_octavo(3), spoiled(narrow_octavo(4)),
  ]
  exhibits[0].openings.push(0)
  exhibits[0].angle = 105
  handover = saved_from(exhibits)
  exhibits[0].volume.set_limit(104)
  exhibits[1].volume.set_limit(110)
  exhibits[2].volume.set_limit(109)
  exhibits[2].volume.set_size(:height(300.0))
  exhibits[2].unfinished[:limit] = "180"
  _ = exhibits.pop()

  found = mark_saved(handover, edit exhibits, usual_board).too_wide.map(it => {
    "{it.id}: {it.cradle.letter} is {it.cradle.angle} of {it.limit}"
  })

  expect found == ["1: 1 is 105 of 104", "1: 0 is 110 of 104", "3: 0 is 110 of 109"]
}
