import ./book { Angle }
import ./cradle { Card, NamedCradle }
import ./fixtures { octavo }
import ./pattern { Pattern }
import ./volume { Dimension, Volume }

const usual = Board(1016, 813)

fn octavo_numbered(id: Int) -> Exhibit {
  Exhibit { id, title: "Octavo", volume: Volume(octavo), openings: [100], card: 2.0, angle: 110 }
}

fn saved_from(exhibits: [Exhibit]) -> Handover { Handover(exhibits.map(it => Listing(it, usual))) }

// Saves one book, changes it, and marks it.
fn progress_after(make_change: pure fn(edit Exhibit), board: Board? = usual) -> Progress {
  var exhibits: List<Exhibit> = [octavo_numbered(1)]
  handover = saved_from(exhibits)
  make_change(edit exhibits[0])
  before = copy exhibits
  [finding] = handover.mark(edit exhibits, board) else panic("one book was saved")
  expect (exhibits != before) == (finding.progress == :ready)
  finding.progress
}

test "a change that leaves the cradle the same doesn't stop it from being marked" {
  expect progress_after(it => it.title = "Renamed") == :ready
  expect progress_after(it => it.volume.set_limit(115)) == :ready
  expect progress_after(it => it.tolerance = 5.0) == :ready
  expect progress_after(it => it.openings = [99, 100, 101]) == :ready

  // The strip would now be parted, but it's the same cradle.
  expect progress_after(it => {}, board: Board(400, 400)) == :ready
}

test "a change to its angle, its shape or its card does" {
  size: Dimension = each(:height(207.0), :width(154.0), :block(41.0), :cover(5.5), :leaves(202))
  expect progress_after(it => it.volume.set_size(size)) == :changed
  expect progress_after(it => it.angle = 111) == :changed
  expect progress_after(it => it.card = 1.9) == :changed
  expect progress_after(it => it.openings = [101]) == :changed
  expect progress_after(it => (it.openings, it.has_one_cradle) = ([100, 0], false)) == :changed
}

test "a book that isn't listed now isn't marked" {
  expect progress_after(it => it.volume.set_limit(109)) == :unlisted
  expect progress_after(it => it.unfinished[:limit] = "92.5") == :unlisted
  expect progress_after(it => it.openings = [20, 180]) == :unlisted
  expect progress_after(it => {}, board: Board(300, 300)) == :unlisted
  expect progress_after(it => {}, board: none) == :unlisted
}

test "a book is already cut only if that was just as it was saved" {
  expect progress_after(it => {
    it.mark_as_cut()
    it.openings.push(0)
  }) == :already_cut

  expect progress_after(it => {
    it.volume.set_size(:height(207.0))
    it.mark_as_cut()
  }) == :unlisted
}

test "a twin that wasn't in the ZIP isn't marked in place of a book that has gone" {
  handover = saved_from([octavo_numbered(1)])
  var exhibits: List<Exhibit> = [octavo_numbered(2)]
  expect handover.mark(edit exhibits, usual)
    == [Finding { entry: 1, title: "Octavo", progress: :removed }]
  expect exhibits == [octavo_numbered(2)]
}

type Few = Int where 0 <= it <= 2

type Change = toggle_opening(Few) | limit(Few) | card(Few) | width(Few) | mark | unmark(Few)

fn changed(take exhibit: Exhibit, changes: [Change]) -> Exhibit {
  for change in changes {
    match change {
      :toggle_opening(i) if exhibit.openings.has(100 * i) =>
        exhibit.openings.retain(it => it != 100 * i)
      :toggle_opening(i) => exhibit.openings.push(100 * i)
      :limit(i) => exhibit.volume.set_limit(Angle(100 + 10 * i))
      :card(i) => exhibit.card = Card(F64(i + 1))
      :width(i) => if exhibit.volume.cut.is_empty() {
        exhibit.volume.set_size(:width(F64(153 + i)))
      }
      :mark => exhibit.mark_as_cut()
      :unmark(i) => if exhibit.volume.cut_cradles().get(i) is some(it) { exhibit.volume.unmark(it) }
    }
  }

  exhibit
}

// Each cradle as its letter, its card, and the very pieces that would be cut for it.
fn as_made(cradles: [NamedCradle]) -> List<(Int, F64, Pattern)> {
  cradles.map(it => (Int(it.letter), F64(it.card), Pattern(it.shape, it.card)))
}

fn listed_cradles(exhibit: Exhibit) -> List<NamedCradle> {
  Listing(exhibit, usual).kits().map(it => it.job.cradle)
}

test "whatever happens before and after she saves, just the pieces that were saved are marked" (
  before: [Change; 4],
  after: [Change; 2],
) {
  start = changed(Exhibit { ..octavo_numbered(1), has_one_cradle: false }, before)
  now = changed(start, after)
  saved = as_made(listed_cradles(start))
  var exhibits: List<Exhibit> = [now]
  findings = saved_from([start]).mark(edit exhibits, usual)

  is_same = not saved.is_empty() and as_made(listed_cradles(now)) == saved
  (was_cut, is_cut) = (as_made(now.volume.cut_cradles()), as_made(exhibits[0].volume.cut_cradles()))
  expect is_cut.filter(it => not was_cut.has(it)) == (if is_same { saved } else { [] })
  expect findings.any(it => it.progress is :changed | :unlisted)
    == not saved.all(it => is_cut.has(it))
}
