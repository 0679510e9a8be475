// The answer to the curator's question, and what she can do about it.
import icons { Icon }
import ../bench
import ../rules/design { Design }
import ../rules/exhibit { Exhibit }
import ../rules/measure { Measure }
import ../words/verdicts { explanation, headline, tone }
import ./cradle_list { CradleList }

pub view VerdictBar(exhibit: Exhibit, design: Design) {
  // The verdict stays while she's typing, or it would blink at the start of every number.
  if bench.left_unfinished.first() is some(measure) {
    <Unfinished exhibit={exhibit} design={design} measure={measure}/>
  } else {
    <Finished exhibit={exhibit} design={design}/>
  }
}

// With nothing to judge, she still needs to know which cradles she has, and which not to use.
pub view CutCradlesBar(exhibit: Exhibit) {
  <section class="panel verdict undecided" aria-label="Verdict">
    <CradleList exhibit={exhibit} design={none}/>
  </section>
}

view Unfinished(exhibit: Exhibit, design: Design, measure: Measure) {
  <section class="panel verdict past_limit" aria-label="Verdict">
    <span class="lamp"><Icon name={icons.lock}/></span>
    <div class="words" role="status">
      <h2>{verdicts.unfinished}</h2>
      <p>
        "Finish “{measure.label}”, or press Escape in it. Until then, the drawings use its old value."
      </p>
    </div>
    <CradleList exhibit={exhibit} design={design}/>
  </section>
}

view Finished(exhibit: Exhibit, design: Design) {
  <section class="panel verdict {tone(design).name}" aria-label="Verdict" tabindex="-1">
    <span class="lamp">
      match tone(design) {
        :supported => <Icon name={icons.check}/>
        :hanging => <Icon name={icons.triangle_alert}/>
        :past_limit => <Icon name={icons.lock}/>
      }
    </span>
    <div class="words" role="status">
      <h2>{headline(design)}</h2>
      <p>{explanation(exhibit, design)}</p>
    </div>
    <div class="row"><Remedies exhibit={exhibit} design={design}/></div>
    <CradleList exhibit={exhibit} design={design}/>
  </section>
}

view Remedies(exhibit: Exhibit, design: Design) {
  live may_choose = exhibit.volume.cut.is_empty() and design.needed() > 1
  live narrower = if design.verdict() == :needs_more {
    design.run.widest_angle_for_one_cradle()
  } else {
    none
  }

  if @narrower is some(angle) {
    <button on.click={bench.change(it => it.angle = angle)}>"Use one at {angle}°"</button>
  }

  if design.verdict() == :past_limit and exhibit.angle is not none {
    <button on.click={bench.change(it => it.angle = none)}>"Find a safe angle"</button>
  } else if @may_choose and exhibit.has_one_cradle {
    <button class="advised" on.click={bench.change(it => it.has_one_cradle = false)}>
      "Use {design.needed()} cradles"
    </button>
  } else if @may_choose {
    <button on.click={bench.change(it => it.has_one_cradle = true)}>"Try just one"</button>
  }
}
