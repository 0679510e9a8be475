// The answer to the curator's question, and what she can do about it.
import icons { Icon }
import ../bench
import ../rules/design { Design }
import ../rules/exhibit { Exhibit }
import ../rules/measure { Measure }
import ../rules/resting { Support }
import ../rules/schedule { Booking }
import ./cradle_list { CradleList }
import ./words { degrees, mm }

pub const unfinished_headline = "A measurement is unfinished"

pub view VerdictBar(exhibit: Exhibit, design: Design) {
  if bench.refused is some(measure) {
    <Unfinished exhibit={exhibit} design={design} measure={measure}/>
  } else {
    <Finished exhibit={exhibit} design={design}/>
  }
}

// With nothing to judge, she still needs to know which cradles she has, and which not to use.
pub view CutCradlesBar(exhibit: Exhibit) {
  <section class="panel verdict undecided" aria-label="Verdict">
    <CradleList exhibit={exhibit} design={none}/>
  </section>
}

view Unfinished(exhibit: Exhibit, design: Design, measure: Measure) {
  <section class="panel verdict past_limit" aria-label="Verdict">
    <span class="lamp"><Icon name={icons.lock}/></span>
    <div class="words" role="status">
      <h2>{unfinished_headline}</h2>
      <p>
        "Finish “{measure.label}”, or press Escape in it. Until then, the drawings use its old value."
      </p>
    </div>
    <CradleList exhibit={exhibit} design={design}/>
  </section>
}

view Finished(exhibit: Exhibit, design: Design) {
  <section class="panel verdict {tone(design).name}" aria-label="Verdict" tabindex="-1">
    <span class="lamp">
      match tone(design) {
        :supported => <Icon name={icons.check}/>
        :hanging => <Icon name={icons.triangle_alert}/>
        :past_limit => <Icon name={icons.lock}/>
      }
    </span>
    <div class="words" role="status">
      <h2>{headline(design)}</h2>
      <p>{explanation(exhibit, design)}</p>
    </div>
    <div class="row"><Remedies exhibit={exhibit} design={design}/></div>
    <CradleList exhibit={exhibit} design={design}/>
  </section>
}

view Remedies(exhibit: Exhibit, design: Design) {
  live may_choose = exhibit.volume.cut.is_empty() and design.needed() > 1
  live narrower = if design.verdict() == :needs_more {
    design.run.widest_angle_for_one_cradle()
  } else {
    none
  }

  if @narrower is some(angle) {
    <button on.click={bench.change(it => it.angle = angle)}>"Use one at {angle}°"</button>
  }

  if design.verdict() == :past_limit and exhibit.angle is not none {
    <button on.click={bench.change(it => it.angle = none)}>"Find a safe angle"</button>
  } else if @may_choose and exhibit.has_one_cradle {
    <button class="advised" on.click={bench.change(it => it.has_one_cradle = false)}>
      "Use {design.needed()} cradles"
    </button>
  } else if @may_choose {
    <button on.click={bench.change(it => it.has_one_cradle = true)}>"Try just one"</button>
  }
}

pub fn tone(design: Design) -> Support {
  match design.verdict() {
    :one_lasts | :several_last => :supported
    :needs_more => :hanging
    :past_limit => :past_limit
  }
}

pub fn headline(design: Design) -> Text {
  match design.verdict() {
    :one_lasts => "One cradle will last the show"
    :several_last => "{design.schedule.in_use().size} cradles will see it through"
    :needs_more => "One cradle won’t last the show"
    :past_limit => "Too wide to print"
  }
}

pub fn explanation(exhibit: Exhibit, design: Design) -> Text {
  bookings = design.schedule.bookings
  loosest = bookings.max_by(it => it.fit().gap) else panic("a run isn't empty")
  widest = bookings.max_by(it => it.fit().opens_to) else panic("a run isn't empty")
  (gap, angle) = (mm(loosest.fit().gap), degrees(widest.fit().opens_to))
  limit = design.run.book.limit

  match design.verdict() {
    :one_lasts => {
      figures = "The largest gap is {gap}, and the book opens to {angle} of the {limit}° allowed."
      if design.schedule.cradles.size == 1 { return figures }
      "Start on {widest.cradle.name()}. {figures}"
    }
    :several_last => changeovers(exhibit, bookings)
    :needs_more => "At {loosest.cradle.shape.angle}°, even the best one leaves a cover hanging {gap} at {exhibit.write(loosest.opening)}."
    :past_limit => {
      cause = if widest.cradle.shape.angle <= limit { "A drooping cover opens" } else { "It opens" }
      "{widest.cradle.name()} is locked. {cause} the book to {angle} at "
        + "{exhibit.write(widest.opening)}, and the limit is {limit}°."
    }
  }
}

fn changeovers(exhibit: Exhibit, bookings: [Booking]) -> Text {
  var changes = List<Text>()
  for i, booking in bookings {
    if i > 0 and booking.cradle != bookings[i - 1].cradle {
      changes.push("to {booking.cradle.name()} for {exhibit.write(booking.opening)}")
    }
  }

  "Start on {bookings[0].cradle.name()}. Change {changes.join(", then ")}."
}
