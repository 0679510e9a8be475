import ./book { Book }
import ./fixtures { octavo, octavo_at }
import ./samples { samples }
import ./volume { Volume }

const plain = Exhibit { ..octavo_at([100]), card: 1.5 }

fn verdict_on(exhibit: Exhibit) -> Verdict? {
  if outcome_of(exhibit) is :designed(design) { design.verdict() } else { none }
}

test "each kind of run gets its verdict" {
  expect verdict_on(plain) == :one_lasts
  expect verdict_on(Exhibit { ..plain, angle: 121 }) == :past_limit
  expect verdict_on(Exhibit { ..plain, openings: [20, 180] }) == :needs_more
  expect verdict_on(Exhibit { ..plain, openings: [20, 180], has_one_cradle: false })
    == :several_last
}

test "numbers that don't go together block the design" {
  expect outcome_of(Exhibit { ..plain, openings: [] }) == :blocked(:no_openings)
  expect outcome_of(Exhibit { ..plain, openings: [200, 201] })
    == :blocked(:past_last_leaf(201, 200))

  pamphlet = Book { ..octavo, block: 1.0, cover: 0.5 }
  expect outcome_of(Exhibit { ..plain, volume: Volume(pamphlet) }) == :blocked(:card_too_thick(1.0))
  expect verdict_on(Exhibit { ..plain, volume: Volume(pamphlet), card: 1.0 }) == :one_lasts
}

test "the first sample has a decision to make, and the rest are ready to cut" {
  expected: List<Verdict> = [:needs_more, :one_lasts, :several_last, :one_lasts, :several_last]
  expect samples.filter_map(verdict_on) == expected
}
