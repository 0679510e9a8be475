// The gate between a design and paper. Sheets are drawn only from a PrintJob, and only this file
// can make one.
import ./book { Opening }
import ./cradle { Card, Cradle }
import ./pattern { Pattern }
import ./plan { Plan }
import ./resting { fit, support }

pub type PrintJob {
  pub readonly cradle: Cradle,
  pub readonly openings: List<Opening>,
  pub readonly card: Card,
  pub readonly pattern: Pattern,
}
  // The book stays within its limit at each opening, however far a cover droops.
  claim every opening in @openings { fit(@cradle, opening).opens_to <= 10 * @cradle.book.limit }
  // Even if the droop were worked out wrongly, the card itself is never cut wider than the limit.
  claim @cradle.angle <= @cradle.book.limit
  claim identical(@pattern, Pattern(@cradle, @card))

// Approves the cradle that holds the plan's turn `at`, for all of the openings that it holds.
pub fn approve(plan: Plan, at: Int, card: Card) -> PrintJob? {
  require 0 <= at < plan.turns.size

  spec chosen = plan.turns[at].cradle
  claim (result is none) == any turn in plan.turns {
    turn.cradle.cut_for == chosen.cut_for
      and fit(chosen, turn.opening).opens_to > 10 * chosen.book.limit
  }

  claim if result is some(job) { identical(job.cradle, chosen) and job.card == card }

  cradle = plan.turns[at].cradle
  openings = plan.openings_in(cradle)
  if openings.any(it => support(cradle, it, plan.tolerance) == :past_limit) { return none }
  PrintJob { cradle, openings, card, pattern: Pattern(cradle, card) }
}
