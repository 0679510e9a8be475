// The gate between a design and paper. Sheets are drawn only from a PrintJob, and only this file
// can make one.
import ./book { Opening }
import ./cradle { Card, Cradle }
import ./pattern { Pattern }
import ./plan { Plan }
import ./resting { fit, support }

// `openings` are those that are planned for the cradle, and a cover hangs at each of `hanging`.
pub type PrintJob {
  pub readonly cradle: Cradle,
  pub readonly openings: List<Opening>,
  pub readonly hanging: List<Opening>,
  pub readonly card: Card,
  pub readonly pattern: Pattern,
}
  claim not @openings.is_empty()
  // The book stays within its limit at each opening, however far a cover droops.
  claim every opening in @openings { fit(@cradle, opening).opens_to <= 10 * @cradle.book.limit }
  // Even if the droop were worked out wrongly, the card itself is never cut wider than the limit.
  claim @cradle.angle <= @cradle.book.limit
  claim identical(@pattern, Pattern(@cradle, @card))

// Approves the cradle that holds the plan's turn `at`, for all of the openings that it holds.
pub fn approve(plan: Plan, at: Int, card: Card) -> PrintJob? {
  require 0 <= at < plan.turns.size

  spec chosen = plan.turns[at].cradle
  claim (result is none) == any turn in plan.turns {
    turn.cradle.cut_for == chosen.cut_for
      and fit(chosen, turn.opening).opens_to > 10 * chosen.book.limit
  }

  claim if result is some(job) { identical(job.cradle, chosen) and job.card == card }

  // The job has just the openings that are planned for its cradle, in the order that they're shown.
  claim if result is some(job) {
    job.openings
      == plan.turns.filter(turn => turn.cradle.cut_for == chosen.cut_for).map(turn => turn.opening)
  }

  claim if result is some(job) {
    job.hanging == job.openings.filter(it => fit(chosen, it).gap > plan.tolerance)
  }

  // Whenever the book is in this cradle, it's within its limit, and no cover hangs unless she's
  // been warned.
  claim if result is some(job) {
    every turn in plan.turns {
      if identical(turn.cradle, job.cradle) {
        turn.fit().opens_to <= 10 * turn.cradle.book.limit
          and (turn.fit().gap <= plan.tolerance or job.hanging.has(turn.opening))
      }
    }
  }

  cradle = plan.turns[at].cradle
  openings = plan.openings_in(cradle)
  if openings.any(it => support(cradle, it, plan.tolerance) == :past_limit) { return none }
  hanging = openings.filter(it => fit(cradle, it).gap > plan.tolerance)
  prove every turn in plan.turns {
    if identical(turn.cradle, cradle) { openings.has(turn.opening) }
  }

  prove every it in openings { fit(cradle, it).gap <= plan.tolerance or hanging.has(it) }
  PrintJob { cradle, openings, hanging, card, pattern: Pattern(cradle, card) }
}
