// The whole book from cover to cover, with the stretch that each cradle supports. It shows which
// other openings she could choose without cutting more card.
import ../bench
import ../rules/book { Opening }
import ../rules/exhibit { Exhibit }
import ../rules/plan { Plan, reach }
import ./words { cradle_name, reach_of }

pub view ReachTrack(exhibit: Exhibit, plan: Plan) {
  live showing = plan.turns[bench.turn]

  fn percent(leaves: Opening) -> F64 { 100.0 * F64(leaves) / F64(@showing.cradle.book.leaves) }

  <div class="reach">
    <div class="track" aria-hidden="true">
      for cradle in plan.cradles() key cradle.cut_for {
        span = reach(cradle, plan.tolerance) else continue
        <div
          class="stretch"
          class.showing={cradle == @showing.cradle}
          style.left="{percent(span.first)}%"
          style.width="{percent(span.last - span.first)}%"
        ></div>
      }
      for turn in plan.turns key turn.opening {
        <div
          class="bookmark {plan.support(turn).name}"
          class.showing={turn == @showing}
          style.left="{percent(turn.opening)}%"
        ></div>
      }
    </div>
    <div class="scale">
      <span>{exhibit.write(0)}</span>
      <p>{reach_of(exhibit, @showing.cradle, cradle_name(plan, @showing.cradle))}</p>
      <span>{exhibit.write(@showing.cradle.book.leaves)}</span>
    </div>
  </div>
}
