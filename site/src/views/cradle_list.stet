// The book's cradles, with which are cut and which are still to cut.
import icons { Icon }
import ../bench
import ../rules/cradle { NamedCradle }
import ../rules/design { Design }
import ../rules/exhibit { Exhibit }
import ../rules/marking { can_mark, mark_as_cut }
import ../words/cradles { cut_or_not, reach_of }
import ../words/verdicts

// With no design, there are only those that she has cut.
pub view CradleList(exhibit: Exhibit, design: read Design?) {
  live cradles =
    (design?.schedule.cradles else exhibit.volume.cut_cradles()).sorted_by(it => it.letter)

  // If another tab has just changed the book, its cradles aren't the ones that she's looking at.
  fn mark() {
    seen = exhibit
    bench.change(it => if it == seen { mark_as_cut(edit it) })
  }

  <div class="cradles">
    <ul aria-label="Cradles">
      for cradle in @cradles {
        <CradleRow
          exhibit={exhibit}
          cradle={cradle}
          openings={design?.schedule.openings_in(cradle).size}
        />
      }
    </ul>
    if design is some(found) {
      if found.proposal is none and exhibit.volume.requests.is_empty() {
        <span class="muted">"{verdicts.nothing_to_cut}."</span>
      }
      <button class="small" disabled={not can_mark(exhibit, found)} on.click={mark()}>
        <Icon name={icons.scissors}/>"Mark as cut"
      </button>
    }
  </div>
}

view CradleRow(exhibit: Exhibit, cradle: NamedCradle, openings: Int?) {
  is_wanted = exhibit.volume.wants_again(cradle)

  // A cradle's range of openings may rest on an old number, so it comes and goes with the verdict.
  shows_range = bench.left_unfinished.is_empty()

  <li class.made={cradle.is_cut}>
    <div class="about">
      <strong>"{cradle.name()} is {cut_or_not(cradle.is_cut)},"</strong>
      " at {cradle.shape.angle}° in {cradle.card} mm card."
      if cradle.is_unusable() {
        <strong class="toned past_limit" role="alert">
          " Do not use {cradle.name()}, since the limit is {cradle.shape.book.limit}°."
        </strong>
      } else if shows_range and (openings is none or openings == 0) {
        if openings == 0 { " It has no opening, and can’t be printed." }
        " {reach_of(exhibit, cradle)}"
      }
      if is_wanted { <strong class="wanted">" A replacement is wanted."</strong> }
    </div>
    if cradle.is_cut {
      label = if is_wanted { "Cancel replacement" } else { "Cut again" }
      <div class="actions">
        // It's one button, so that it keeps the focus.
        <button
          class="ghost small"
          aria-label="{label}: {cradle.name()}"
          on.click={
            if is_wanted { bench.cancel_replacement(cradle) } else { bench.cut_again(cradle) }
          }
        >
          {label}
        </button>
        <button
          class="ghost small"
          aria-label="Unmark {cradle.name()}"
          on.click={bench.unmark(exhibit.id, cradle)}
        >
          "Unmark"
        </button>
      </div>
    }
  </li>
}
