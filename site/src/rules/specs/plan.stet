// What the planner's claims mean. The page never runs any of this.
part of plan

// The plan has every opening of the run, in order, each in a cradle for this book, and it's judged
// by the run's tolerance.
pub spec fn Run.is_planned_by(self, plan: Plan) -> Bool {
  plan.tolerance == @tolerance
    and plan.turns.size == @openings.size
    and every i, turn in plan.turns {
      turn.opening == @openings[i] and identical(turn.cradle.book, @book)
    }
}

// No cover hangs at `opening`, in the cradle that's cut for `cut`.
pub spec fn Run.holds(self, angle: Angle, cut: Opening, opening: Opening) -> Bool {
  opaque
  fit(@cradle(angle, cut), opening).gap <= @tolerance
}

pub spec fn Run.holds_all(self, angle: Angle, cut: Opening, openings: [Opening]) -> Bool {
  every opening in openings { @holds(angle, cut, opening) }
}

// If one cradle at the plan's angle could hold every opening, the plan leaves no cover hanging.
pub spec fn Run.hangs_only_if_it_must(self, plan: Plan) -> Bool {
  opaque
  every cut in 0..=@book.leaves {
    if @gaps_are_orderly(plan.angle) and @holds_all(plan.angle, cut, @openings) {
      every turn in plan.turns { @holds(plan.angle, turn.cradle.cut_for, turn.opening) }
    }
  }
}

// No cover hangs in the plan, and no smaller set of cradles at its angle could do that.
pub spec fn Run.has_fewest_cradles(self, plan: Plan) -> Bool {
  if @gaps_are_orderly(plan.angle) {
    (every turn in plan.turns { @holds(plan.angle, turn.cradle.cut_for, turn.opening) })
      and @takes_at_least(plan.angle, plan.cradles().size)
  }
}

// Even at the narrowest angle, the fewest cradles would let a cover droop past the limit, and this
// plan's don't.
pub spec fn Run.has_more_for_the_limit(self, plan: Plan) -> Bool {
  plan.angle == narrowest_angle
    and @is_suited_by(plan)
    and not @fitted_plan(narrowest_angle).is_safe()
}

spec fn Run.is_suited_by(self, plan: Plan) -> Bool {
  every turn in plan.turns {
    turn.fit().is_within(@book.limit) and turn.fit().gap <= @tolerance
  }
}

pub spec fn Run.takes_at_least(self, angle: Angle, count: Int) -> Bool {
  every cuts: List<Opening> {
    if @is_held_by(angle, cuts) { cuts.size >= count }
  }
}

spec fn Run.is_held_by(self, angle: Angle, cuts: [Opening]) -> Bool {
  every opening in @openings {
    any cut in cuts { cut <= @book.leaves and @holds(angle, cut, opening) }
  }
}

// What the planner takes on trust about the trigonometry, which the prover can't follow. It's
// tested in plan.tests.
pub spec fn Run.gaps_are_orderly(self, angle: Angle) -> Bool {
  opaque
  @nearer_holds(angle) and @smaller_holds(angle)
}

// Bringing an opening and a cut nearer to each other never makes a cover hang.
spec fn Run.nearer_holds(self, angle: Angle) -> Bool {
  opaque
  every cut in 0..=@book.leaves {
    every opening in 0..=@book.leaves {
      every between in min(cut, opening)..=max(cut, opening) {
        if @holds(angle, cut, opening) {
          @holds(angle, between, opening) and @holds(angle, cut, between)
        }
      }
    }
  }
}

// Rounding keeps the order of gaps, so one that's held is smaller than one that hangs.
spec fn Run.smaller_holds(self, angle: Angle) -> Bool {
  opaque
  every cut in 0..=@book.leaves {
    every opening in 0..=@book.leaves {
      every other_cut in 0..=@book.leaves {
        every other in 0..=@book.leaves {
          if @holds(angle, cut, opening) and not @holds(angle, other_cut, other) {
            @gap(angle, cut, opening) < @gap(angle, other_cut, other)
          }
        }
      }
    }
  }
}

spec fn Run.gap(self, angle: Angle, cut: Opening, opening: Opening) -> F64 {
  opaque
  exact_gap(@cradle(angle, cut), opening)
}
