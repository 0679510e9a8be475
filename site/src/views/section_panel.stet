// The cross-section, with the buttons that turn the pages and the figures for this opening.
import icons { Icon }
import ../bench
import ../rules/exhibit { Exhibit }
import ../rules/schedule { Booking, Schedule }
import ../words/figures { degrees, mm }
import ./section { CrossSection }

pub view SectionPanel(exhibit: Exhibit, schedule: Schedule) {
  live booking = schedule.bookings[bench.turn]

  <section class="panel" aria-label="Cross-section">
    <header class="panel-head">
      <h2 class="eyebrow">"{@booking.cradle.name()} · {@booking.cradle.shape.angle}°"</h2>
      <div class="stepper">
        <button
          class="icon small"
          aria-label="Previous opening"
          disabled={bench.turn == 0}
          on.click={bench.step(-1)}
        >
          <Icon name={icons.chevron_left}/>
        </button>
        <output>{exhibit.write(@booking.opening)}</output>
        <button
          class="icon small"
          aria-label="Next opening"
          disabled={bench.turn == schedule.bookings.size - 1}
          on.click={bench.step(1)}
        >
          <Icon name={icons.chevron_right}/>
        </button>
      </div>
    </header>
    <div class="stage"><CrossSection schedule={schedule} booking={@booking}/></div>
    <Readings schedule={schedule} booking={@booking}/>
  </section>
}

view Readings(schedule: Schedule, booking: Booking) {
  (book, fit) = (booking.cradle.shape.book, booking.fit())

  <dl class="readings of-opening">
    <div><dt>"Front leaves"</dt><dd>{mm(book.stack(:front, booking.opening))}</dd></div>
    <div><dt>"Back leaves"</dt><dd>{mm(book.stack(:back, booking.opening))}</dd></div>
    <div class={if fit.gap > schedule.tolerance { "hanging" } else { "supported" }}>
      <dt>
        if fit.lifted is some(side) { "Gap at {side.name}" } else { "Gap" }
      </dt>
      <dd>{mm(fit.gap)}</dd>
    </div>
    <div class={if schedule.support(booking) == :past_limit { "past_limit" } else { "supported" }}>
      <dt>"Book opens to"</dt><dd>{degrees(fit.tenths_open)}</dd>
    </div>
  </dl>
}
