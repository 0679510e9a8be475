// The form for a book and its card. An entry counts once it's finished, and is saved at once.
import ../bench
import ../rules/book { narrowest_angle }
import ../rules/exhibit { Exhibit }
import ../rules/numbering { Numbering }

pub view Measurements(exhibit: Exhibit) {
  <aside class="panel" aria-label="Measurements">
    <BookFields exhibit={exhibit}/>
    <ConservatorFields exhibit={exhibit}/>
    <CradleFields exhibit={exhibit}/>
  </aside>
}

view BookFields(exhibit: Exhibit) {
  live book = exhibit.book

  <fieldset>
    <legend class="eyebrow">"The book, closed"</legend>
    <label class="whole">
      "Title"
      <input
        id="title"
        placeholder="Untitled book"
        value={exhibit.title}
        on.input={bench.change(it => it.title = copy value)}
      />
    </label>
    <Field label="Height" unit="mm" hint="From head to tail, over the covers">
      <input
        aria-label="Height"
        inputmode="decimal"
        value={@book.height}
        on.change={bench.change(it => it.book.height = value)}
      />
    </Field>
    <Field label="Width" unit="mm" hint="One cover, from the spine to the fore-edge">
      <input
        aria-label="Width"
        inputmode="decimal"
        value={@book.width}
        on.change={bench.change(it => it.book.width = value)}
      />
    </Field>
    <Field label="Text block" unit="mm" hint="The thickness of all the leaves, without the covers">
      <input
        aria-label="Text block"
        inputmode="decimal"
        value={@book.block}
        on.change={bench.change(it => it.book.block = value)}
      />
    </Field>
    <Field label="Each cover" unit="mm" hint="The thickness of one cover">
      <input
        aria-label="Each cover"
        inputmode="decimal"
        value={@book.cover}
        on.change={bench.change(it => it.book.cover = value)}
      />
    </Field>
    <Field label="Leaves" unit="" hint="Two pages each. Count the flyleaves and plates too">
      <input
        aria-label="Leaves"
        inputmode="numeric"
        value={@book.leaves}
        on.change={bench.change(it => it.book.leaves = value)}
      />
    </Field>
    <label>
      "Counted in"
      <select value={exhibit.numbering} on.change={bench.change(it => it.numbering = value)}>
        for choice in Numbering.all {
          <option value={choice.name}>{choice.label}</option>
        }
      </select>
    </label>
  </fieldset>
}

view ConservatorFields(exhibit: Exhibit) {
  <fieldset>
    <legend class="eyebrow">"The conservator allows"</legend>
    <Field label="Widest angle" unit="°" hint="Between the covers. At 180° a book lies flat">
      <input
        aria-label="Widest angle"
        inputmode="numeric"
        value={exhibit.book.limit}
        on.change={bench.change(it => it.book.limit = value)}
      />
    </Field>
    <Field
      label="Largest gap"
      unit="mm"
      hint="A cover that’s further than this from its slope is unsupported"
    >
      <input
        aria-label="Largest gap"
        inputmode="decimal"
        value={exhibit.tolerance}
        on.change={bench.change(it => it.tolerance = value)}
      />
    </Field>
  </fieldset>
}

view CradleFields(exhibit: Exhibit) {
  live angle = exhibit.angle else (bench.design?.plan.angle else exhibit.book.limit)

  fn set_automatic(is_automatic: Bool) {
    chosen = if is_automatic { none } else { some(@angle) }
    bench.change(it => it.angle = chosen)
  }

  <fieldset>
    <legend class="eyebrow">"The cradle"</legend>
    <Field label="Card" unit="mm" hint="The thickness of the card that you’ll cut">
      <input
        aria-label="Card"
        inputmode="decimal"
        value={exhibit.card}
        on.change={bench.change(it => it.card = value)}
      />
    </Field>
    <Field label="Cradle angle" unit="°" hint="Between the two slopes">
      <input
        aria-label="Cradle angle"
        inputmode="numeric"
        value={@angle}
        on.change={bench.change(it => it.angle = value)}
      />
    </Field>
    <input
      class="whole"
      type="range"
      aria-label="Open or close the cradle"
      min={narrowest_angle}
      max="180"
      value={@angle}
      on.input={bench.change(it => it.angle = value)}
    />
    <label class="whole">
      <input
        type="checkbox"
        role="switch"
        checked={exhibit.angle is none}
        on.change={set_automatic(checked)}
      />
      "Find the widest safe angle"
    </label>
  </fieldset>
}

view Field(label: Str, unit: Str, hint: Literal, children: view()) {
  <label data-tip={hint}>
    {label}
    <span class="input">children() <span class="muted">{unit}</span></span>
  </label>
}
