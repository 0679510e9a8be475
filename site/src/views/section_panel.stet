// The cross-section, with the buttons that turn the pages and the figures for this opening.
import icons { Icon }
import ../bench
import ../rules/exhibit { Exhibit }
import ../rules/plan { Plan, Turn }
import ./section { CrossSection }
import ./words { cradle_name, degrees, mm }

pub view SectionPanel(exhibit: Exhibit, plan: Plan) {
  live turn = plan.turns[bench.turn]

  <section class="panel" aria-label="Cross-section">
    <header class="panel-head">
      <h2 class="eyebrow">"{cradle_name(plan, @turn.cradle)} · {plan.angle}°"</h2>
      <div class="stepper">
        <button
          class="icon small"
          aria-label="Previous opening"
          disabled={bench.turn == 0}
          on.click={bench.step(-1)}
        >
          <Icon name={icons.chevron_left}/>
        </button>
        <output>{exhibit.write(@turn.opening)}</output>
        <button
          class="icon small"
          aria-label="Next opening"
          disabled={bench.turn == plan.turns.size - 1}
          on.click={bench.step(1)}
        >
          <Icon name={icons.chevron_right}/>
        </button>
      </div>
    </header>
    <div class="stage"><CrossSection plan={plan} turn={@turn} card={exhibit.card}/></div>
    <Readings plan={plan} turn={@turn}/>
  </section>
}

view Readings(plan: Plan, turn: Turn) {
  (book, fit) = (turn.cradle.book, turn.fit())

  <dl class="readings of-opening">
    <div><dt>"Front leaves"</dt><dd>{mm(book.stack(:front, turn.opening))}</dd></div>
    <div><dt>"Back leaves"</dt><dd>{mm(book.stack(:back, turn.opening))}</dd></div>
    <div class={if fit.gap > plan.tolerance { "hanging" } else { "supported" }}>
      <dt>
        if fit.lifted is some(side) { "Gap at {side.name}" } else { "Gap" }
      </dt>
      <dd>{mm(fit.gap)}</dd>
    </div>
    <div class={if plan.support(turn) == :past_limit { "past_limit" } else { "supported" }}>
      <dt>"Book opens to"</dt><dd>{degrees(fit.opens_to)}</dd>
    </div>
  </dl>
}
