// The openings that are planned, in the order that they'll be shown.
import icons { Icon }
import extra/sortable { Sortable }
import ../bench
import ../rules/book { Opening }
import ../rules/exhibit { Exhibit }
import ../words/complaints
import ../words/cradles { how_it_is_held }
import ./reach { ReachTrack }

pub view RunPanel(exhibit: Exhibit) {
  <section class="panel run" aria-label="Openings" tabindex="-1">
    <header class="panel-head">
      <h2 class="eyebrow">"Openings, in the order shown"</h2>
      <AddOpenings exhibit={exhibit}/>
    </header>
    if bench.design is some(design) {
      <ReachTrack exhibit={exhibit} schedule={design.schedule}/>
    }
    if exhibit.openings.is_empty() {
      <p class="muted">"None are planned yet."</p>
    } else {
      <Sortable
        class="openings"
        label="Planned openings"
        flow={:across}
        by_handle_only
        items={exhibit.openings}
        id={opening => opening}
        name={opening => exhibit.write(opening)}
        on.move={bench.change(it => value.apply(edit it.openings, opening => opening))}
      >
        view row(opening) {
          <OpeningCard opening={opening} name={exhibit.write(opening)}/>
        }
      </Sortable>
    }
  </section>
}

view OpeningCard(opening: Opening, name: Str) {
  <button
    class="plain opening"
    aria-pressed={bench.opening == opening}
    on.click={bench.turn_to(opening)}
  >
    <strong>{name}</strong>
    if bench.design?.schedule is some(schedule)
        and schedule.bookings.first_where(it => it.opening == opening) is some(booking) {
      <small>
        "{booking.cradle.name()} · "
        <span class="toned {schedule.support(booking).name}">
          {how_it_is_held(schedule, booking)}
        </span>
      </small>
    }
  </button>
  <button
    class="ghost icon small"
    aria-label="Remove {name}"
    on.click={bench.change(it => it.openings.retain(other => other != opening))}
  >
    <Icon name={icons.x}/>
  </button>
}

view AddOpenings(exhibit: Exhibit) {
  var typed = ""
  var complaint = ""

  fn add() {
    openings = exhibit.numbering.parse_list(@typed, exhibit.last_leaf()) catch e {
      @complaint = complaints.about_openings(exhibit, e)
      return
    }

    bench.change(it => it.add_openings(openings))
    if openings.first() is some(first) { bench.turn_to(first) }
    (@typed, @complaint) = ("", "")
  }

  <small id="counting" class="counting muted">
    "Count from the first leaf, flyleaves and plates included, and not by printed numbers."
  </small>
  <form on.submit={add()}>
    <input
      aria-label="Openings to add"
      aria-describedby="counting"
      placeholder="{exhibit.numbering.label}, such as {exhibit.numbering.example}"
      value={edit @typed}
      on.input={@complaint = ""}
    />
    <button disabled={@typed.is_blank()}><Icon name={icons.plus}/>"Add"</button>
  </form>
  if not @complaint.is_empty() { <small class="complaint" role="alert">{@complaint}</small> }
}
