// The whole book from cover to cover, with the stretch that each cradle supports. It shows which
// other openings she could choose without cutting more card.
import ../bench
import ../rules/book { Opening }
import ../rules/exhibit { Exhibit }
import ../rules/reach { reach }
import ../rules/schedule { Schedule }
import ../words/cradles { reach_of }

pub view ReachTrack(exhibit: Exhibit, schedule: Schedule) {
  live showing = schedule.bookings[bench.turn]

  fn percent(leaves: Opening) -> F64 {
    100.0 * F64(leaves) / F64(@showing.cradle.shape.book.leaves)
  }

  <div class="reach">
    <div class="track" aria-hidden="true">
      for cradle in schedule.cradles {
        span = reach(cradle.shape, schedule.tolerance) else continue
        <div
          class="stretch"
          class.showing={cradle == @showing.cradle}
          style.left="{percent(span.first)}%"
          style.width="{percent(span.last - span.first)}%"
        ></div>
      }
      for booking in schedule.bookings key booking.opening {
        <div
          class="bookmark {schedule.support(booking).name}"
          class.showing={booking == @showing}
          style.left="{percent(booking.opening)}%"
        ></div>
      }
    </div>
    <div class="scale">
      <span>{exhibit.write(0)}</span>
      <p>{reach_of(exhibit, @showing.cradle)}</p>
      <span>{exhibit.write(@showing.cradle.shape.book.leaves)}</span>
    </div>
  </div>
}
