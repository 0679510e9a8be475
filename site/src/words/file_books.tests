import ../rules/fixtures { octavo, octavo_at }
import ../rules/marking { mark_as_cut }
import ../rules/samples { blank }

const plain = Exhibit { ..octavo_at([100]), card: 1.5 }

fn rows(theirs: Exhibit) -> List<Text> {
  differences(plain, theirs).map(it => "{it.label}: {it.mine} / {it.theirs}")
}

test "the limit comes first, and then the cut cradles" {
  var theirs = Exhibit { ..plain, title: "octavo ", angle: 90 }
  theirs.volume.set_size(:height(206.25))
  theirs.volume.set_limit(100)
  mark_as_cut(edit theirs)
  theirs.unfinished[:limit] = "92.5"
  expect rows(theirs) == [
    "Widest angle: 120° / 100°, with “92.5” unfinished",
    "Cut cradles: None / Cradle A, at 90° in 1.5 mm card, shaped for pp. 200–201",
    "Height: 206 mm / 206.25 mm",
    "Cradle angle: The widest that’s safe / 90°",
    "Title: “Octavo” / “octavo ”",
  ]
  expect rows(blank)[0] == "Widest angle: 120° / Not entered"
}

test "a difference in any one part is shown, and only if there is one" (other: Exhibit) {
  theirs = each(
    Exhibit { ..plain, title: other.title },
    Exhibit { ..plain, volume: other.volume },
    Exhibit { ..plain, numbering: other.numbering },
    Exhibit { ..plain, openings: other.openings },
    Exhibit { ..plain, card: other.card },
    Exhibit { ..plain, tolerance: other.tolerance },
    Exhibit { ..plain, angle: other.angle },
    Exhibit { ..plain, has_one_cradle: other.has_one_cradle },
    Exhibit { ..plain, unfinished: other.unfinished },
  )
  expect rows(theirs).is_empty() == (theirs == plain)
}

test "each cradle that a replacement is wanted for is named" {
  var mine = Exhibit { ..plain, openings: [20, 100, 180], has_one_cradle: false }
  mark_as_cut(edit mine)
  var theirs = copy mine
  cradles = mine.volume.cut_cradles()
  mine.volume.cut_again(cradles[1], 1)
  for at in [2, 0] { theirs.volume.cut_again(cradles[at], at) }
  expect differences(mine, theirs)
    == [Difference { label: "Replacement wanted", mine: "Cradle B", theirs: "Cradle A, Cradle C" }]
}
