// The Print button, and the preview that it opens.
import icons { Icon }
import widgets/dialog
import ../bench
import ../press
import ../rules/exhibit { Exhibit }
import ../rules/print_job { PrintJob }
import ../rules/schedule { Schedule }
import ../rules/sheets { Paper }
import ../words/titles { heading }
import ./instructions { Purpose }
import ./printout { Sheets }

pub view PrintButton(exhibit: Exhibit, schedule: Schedule) {
  live name = schedule.bookings[bench.turn].cradle.name()

  // While she's typing, the button stays pressable, since pressing it finishes the field.
  live is_locked = press.job is none and bench.typing_in is none

  <button class="primary" disabled={@is_locked} on.click={press.set_previewing(true)}>
    <Icon name={if @is_locked { icons.lock } else { icons.printer }}/>"Print {@name}"
  </button>
  if press.is_previewing and press.job is some(job) {
    <Preview job={job} exhibit={exhibit}/>
  }
}

view Preview(job: PrintJob, exhibit: Exhibit) {
  live count = job.pattern.tiles(bench.paper).size

  <dialog.Dialog class="roomy" aria-label="Print preview" on.close={press.set_previewing(false)}>
    <h2>{heading(job, exhibit)}</h2>
    <Purpose job={job} exhibit={exhibit}/>
    <div class="proofs"><Sheets job={job} exhibit={exhibit}/></div>
    <p class="muted">
      "A page of instructions comes first. Print on one side, at 100% or “Actual size”."
    </p>
    <div class="row">
      <select aria-label="Paper" autofocus value={bench.paper} on.change={bench.set_paper(value)}>
        for paper in Paper.all { <option value={paper.name}>{paper.label}</option> }
      </select>
      <button class="end" on.click={press.set_previewing(false)}>"Cancel"</button>
      <button class="primary" on.click={press.print_sheets()}>
        "Print {@count.with_noun("sheet", "sheets")}"
      </button>
    </div>
  </dialog.Dialog>
}
