// The lemmas behind the planner's claims.
part of plan

proof fn nearer(run: Run, angle: Angle, cut: Opening, between: Opening, opening: Opening) {
  require run.gaps_are_orderly(angle), max(cut, opening) <= run.book.leaves
  claim if run.holds(angle, cut, opening) and min(cut, opening) <= between <= max(cut, opening) {
    run.holds(angle, between, opening) and run.holds(angle, cut, between)
  }
}

proof fn smaller(
  run: Run,
  angle: Angle,
  cut: Opening,
  opening: Opening,
  other_cut: Opening,
  other: Opening,
) {
  require run.gaps_are_orderly(angle),
    max(max(cut, opening), max(other_cut, other)) <= run.book.leaves
  claim if run.holds(angle, cut, opening) != run.holds(angle, other_cut, other) {
    run.holds(angle, cut, opening)
      == (run.gap(angle, cut, opening) <= run.gap(angle, other_cut, other))
  }
}

// `early` and the cut after it are on either side of the balance, and `best` is the better of them.
proof fn balanced_cut_holds(
  run: Run,
  angle: Angle,
  openings: [Opening],
  first: Opening,
  last: Opening,
  early: Opening,
  best: Opening,
) {
  require first <= early <= last <= run.book.leaves

  spec late = min(early + 1, last)

  require openings.has(first), openings.has(last), every it in openings { first <= it <= last }
  require early == first or run.gap(angle, early, first) <= run.gap(angle, early, last)
  require early == last or not (run.gap(angle, late, first) <= run.gap(angle, late, last))
  require best
    == if run.gap(angle, early, last) <= run.gap(angle, late, first) { early } else { late }

  claim every cut in 0..=run.book.leaves {
    if run.gaps_are_orderly(angle) and run.holds_all(angle, cut, openings) {
      run.holds_all(angle, best, openings)
    }
  } by {
    nearer(run, angle, cut, first, first)
    nearer(run, angle, cut, last, last)
    nearer(run, angle, cut, early, first)
    nearer(run, angle, cut, early, last)
    nearer(run, angle, cut, late, first)
    nearer(run, angle, cut, late, last)
    smaller(run, angle, early, first, early, last)
    smaller(run, angle, late, first, late, last)
    smaller(run, angle, early, last, late, first)
    prove run.holds(angle, best, first) and run.holds(angle, best, last)
    prove every it in openings { run.holds(angle, best, it) } by {
      nearer(run, angle, best, it, first)
      nearer(run, angle, best, it, last)
    }
  }
}

// The span has just the cuts that hold the opening.
spec fn Run.is_span_of(self, angle: Angle, opening: Opening, span: Span) -> Bool {
  span.last <= @book.leaves and every cut in 0..=@book.leaves {
    if @gaps_are_orderly(angle) { span.has(cut) == @holds(angle, cut, opening) }
  }
}

proof fn own_cut_holds(run: Run, angle: Angle, opening: Opening) {
  claim run.holds(angle, opening, opening)
}

proof fn search_finds_the_span(run: Run, angle: Angle, opening: Opening, span: Span) {
  require span.first <= opening <= span.last <= run.book.leaves
  require span.first == opening or run.holds(angle, span.first, opening)
  require span.last == opening or run.holds(angle, span.last, opening)
  require span.first == 0 or not run.holds(angle, span.first - 1, opening)
  require span.last == run.book.leaves or not run.holds(angle, span.last + 1, opening)
  claim run.is_span_of(angle, opening, span)

  prove every cut in 0..=run.book.leaves {
    if run.gaps_are_orderly(angle) { span.has(cut) == run.holds(angle, cut, opening) }
  } by {
    own_cut_holds(run, angle, opening)

    // A cut inside the span is nearer than one of its ends, which both hold the opening.
    nearer(run, angle, if cut < opening { span.first } else { span.last }, cut, opening)

    // A cut outside it is no nearer than the one just past that end, which doesn't.
    nearer(run, angle, cut, cut.clamp(span.first - 1, span.last + 1), opening)
  }
}

proof fn places_are_fewest(run: Run, angle: Angle, spans: [Span]) {
  require spans.size == run.openings.size
  require every i, span in spans { run.is_span_of(angle, run.openings[i], span) }
  claim if run.gaps_are_orderly(angle) { run.takes_at_least(angle, fewest_places(spans).size) }

  prove every cuts: List<Opening> {
    if run.gaps_are_orderly(angle) and run.is_held_by(angle, cuts) {
      cuts.size >= fewest_places(spans).size
    }
  } by {
    none_has_fewer(spans, cuts)
  }
}

proof fn one_cradle_per_group(plan: Plan, groups: [Opening], places: [Opening]) {
  require groups.size == plan.turns.size, every place in groups { places.has(place) }
  require every i, one in plan.turns {
    every j, other in plan.turns {
      if groups[i] == groups[j] { one.cradle.cut_for == other.cradle.cut_for }
    }
  }

  claim plan.cradles().size <= places.size

  cuts = plan.cradles().map(cradle => cradle.cut_for)
  pigeonhole(cuts, cut => group_of(plan, groups, cut), places)
}

spec fn group_of(plan: Plan, groups: [Opening], cut: Opening) -> Opening {
  groups.get(plan.turns.find_where(turn => turn.cradle.cut_for == cut) else 0) else 0
}
