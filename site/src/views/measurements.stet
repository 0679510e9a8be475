// The form for a book and its card. Text is saved as it's typed, and counts once it's finished.
import ../bench
import ../rules/book { Angle, narrowest_angle }
import ../rules/exhibit { Exhibit, entry_name, untitled }
import ../rules/form
import ../rules/measure { Measure }
import ../rules/numbering { Numbering }
import ../words/complaints
import ./closed_book { ClosedBook }

pub view Measurements(exhibit: Exhibit) {
  <aside class="panel" aria-label="Measurements">
    <BookFields exhibit={exhibit}/>
    <ConservatorFields/>
    <CradleFields exhibit={exhibit}/>
  </aside>
}

view BookFields(exhibit: Exhibit) {
  <fieldset>
    <legend class="eyebrow">"The book, closed"</legend>
    <ClosedBook volume={exhibit.volume}/>
    <label class="whole">
      <span class="titled">"Title"<span class="entry">{entry_name(exhibit.id)}</span></span>
      <input
        id="title"
        aria-label="Title"
        placeholder={untitled}
        value={exhibit.title}
        on.input={bench.change(it => it.title = copy value)}
      />
    </label>
    <Field measure={:height} hint="From head to tail, over the covers"/>
    <Field measure={:width} hint="One cover, from the spine to the fore-edge"/>
    <Field measure={:block} hint="The thickness of all the leaves, without the covers"/>
    <Field measure={:cover} hint="The thickness of one cover"/>
    <Field measure={:leaves} hint="Two pages each. Count the flyleaves and plates too"/>
    <label>
      "Counted in"
      <select value={exhibit.numbering} on.change={bench.change(it => it.numbering = value)}>
        for choice in Numbering.all {
          <option value={choice.name}>{choice.label}</option>
        }
      </select>
    </label>
    if not exhibit.volume.cut.is_empty() {
      <small class="whole muted">
        "These sizes are locked, because a cradle has been cut to them. Unmark every cradle to change them."
      </small>
    }
  </fieldset>
}

view ConservatorFields() {
  <fieldset>
    <legend class="eyebrow">"The conservator allows"</legend>
    <Field measure={:limit} hint="Between the covers. At 180° a book lies flat"/>
    <Field
      measure={:tolerance}
      hint="A cover that’s further than this from its slope is unsupported"
    />
  </fieldset>
}

view CradleFields(exhibit: Exhibit) {
  live angle: Angle? =
    exhibit.angle else (bench.design?.proposal?.plan.angle else exhibit.volume.limit)

  fn set_angle(chosen: Angle?) {
    bench.drop_unfinished(:angle)
    bench.change(it => it.angle = chosen)
  }

  <fieldset>
    <legend class="eyebrow">
      if exhibit.volume.cut.is_empty() { "The cradle" } else { "Any new cradle" }
    </legend>
    <Field measure={:card} hint="The thickness of the card that you’ll cut"/>
    <Field measure={:angle} found={@angle} hint="Between the two slopes"/>
    <input
      class="whole"
      type="range"
      aria-label="Open or close the cradle"
      min={narrowest_angle}
      max="180"
      disabled={@angle is none}
      value={@angle else narrowest_angle}
      on.input={set_angle(value)}
    />
    <label class="whole">
      <input
        type="checkbox"
        role="switch"
        disabled={@angle is none}
        checked={exhibit.angle is none}
        on.change={set_angle(if checked { none } else { @angle })}
      />
      "Find the widest safe angle"
    </label>
  </fieldset>
}

// `found` is the page's own choice, which shows until she enters one.
view Field(measure: Measure, hint: Literal, found: Angle? = none) {
  live taken = if bench.current is some(exhibit) { form.taken(exhibit, measure) } else { none }
  live is_locked = bench.current is some(exhibit) and form.is_locked(exhibit, measure)
  live shown = @taken.map(it => "{it}") else (found.map(it => "{it}") else "")
  live unfinished = bench.current?.unfinished.get(measure)

  // Most numbers start as bad ones, such as the 1 of 110, so there's no complaint while she types.
  live has_complaint = bench.left_unfinished.has(measure)

  // A tooltip would take the Escape that's meant to drop unfinished text.
  live tip: Literal? = if @unfinished is none { hint } else { none }

  <label class="measure" class.has-complaint={@has_complaint}>
    {measure.label}
    <span class="input">
      <input
        aria-label={measure.label}
        aria-invalid={@has_complaint}
        data-tip={@tip}
        inputmode="decimal"
        readonly={@is_locked}
        value={@unfinished else @shown}
        on.input={bench.type_into(measure, value)}
        on.change={bench.leave_field(measure)}
        on.blur={bench.leave_field(measure)}
        on.keydown.enter={bench.confirm_unfinished(measure)}
        on.keydown.escape={bench.drop_unfinished(measure)}
      />
      <span class="muted">{measure.unit}</span>
    </span>
    if @has_complaint and bench.current is some(exhibit) and @unfinished is some(text) {
      <small role="alert">{complaints.about_field(measure, exhibit, text)}</small>
    }
  </label>
}
