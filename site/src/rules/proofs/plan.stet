// The lemmas behind the planner's claims.
part of plan

proof fn nearer(run: Run, angle: Angle, cut: Opening, between: Opening, opening: Opening) {
  require run.gaps_are_orderly(angle), max(cut, opening) <= run.book.leaves
  claim if run.holds(angle, cut, opening) and min(cut, opening) <= between <= max(cut, opening) {
    run.holds(angle, between, opening) and run.holds(angle, cut, between)
  }
}

proof fn smaller(
  run: Run,
  angle: Angle,
  cut: Opening,
  opening: Opening,
  other_cut: Opening,
  other: Opening,
) {
  require run.gaps_are_orderly(angle),
    max(max(cut, opening), max(other_cut, other)) <= run.book.leaves
  claim if run.holds(angle, cut, opening) != run.holds(angle, other_cut, other) {
    run.holds(angle, cut, opening)
      == (run.gap(angle, cut, opening) <= run.gap(angle, other_cut, other))
  }
}

// `early` and the cut after it are on either side of the balance, and `best` is the better of them.
proof fn balanced_cut_holds(
  run: Run,
  angle: Angle,
  openings: [Opening],
  first: Opening,
  last: Opening,
  early: Opening,
  best: Opening,
) {
  require first <= early <= last <= run.book.leaves

  spec late = min(early + 1, last)

  require openings.has(first), openings.has(last), every it in openings { first <= it <= last }
  require early == first or run.gap(angle, early, first) <= run.gap(angle, early, last)
  require early == last or not (run.gap(angle, late, first) <= run.gap(angle, late, last))
  require best
    == if run.gap(angle, early, last) <= run.gap(angle, late, first) { early } else { late }

  claim every cut in 0..=run.book.leaves {
    if run.gaps_are_orderly(angle) and run.holds_all(angle, cut, openings) {
      run.holds_all(angle, best, openings)
    }
  } by {
    nearer(run, angle, cut, first, first)
    nearer(run, angle, cut, last, last)
    nearer(run, angle, cut, early, first)
    nearer(run, angle, cut, early, last)
    nearer(run, angle, cut, late, first)
    nearer(run, angle, cut, late, last)
    smaller(run, angle, early, first, early, last)
    smaller(run, angle, late, first, late, last)
    smaller(run, angle, early, last, late, first)
    prove run.holds(angle, best, first) and run.holds(angle, best, last)
    prove every it in openings { run.holds(angle, best, it) } by {
      nearer(run, angle, best, it, first)
      nearer(run, angle, best, it, last)
    }
  }
}
