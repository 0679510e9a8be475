import widgets/dialog
import widgets/toasts
import widgets/tooltips
import ./backup
import ./bench
import ./commands
import ./rules/exhibit { Exhibit }
import ./rules/print_job { approve }
import ./rules/saved_marking { mark_saved }
import ./rules/volume { Volume }
import ./views/file_questions { FileQuestions }
import ./views/measurements { Measurements }
import ./views/pattern_panel { PatternPanel }
import ./views/printout { Printout }
import ./views/run_panel { RunPanel }
import ./views/section_panel { SectionPanel }
import ./views/top_bar { TopBar }
import ./views/verdict { CutCradlesBar, VerdictBar }
import ./words/verdicts { advice }

// The page only asks to print a cradle that has been approved.
claim before Window.print() { approve returned some(_) }

// A cut cradle is only unmarked once she has confirmed it.
claim before Volume.unmark(_, _) { dialog.confirm returned true }

// The cutting list marks nothing, and ends no request, until she has confirmed it.
claim before mark_saved(_, _, _) { dialog.confirm returned true }
claim before Volume.end_requests(_, _) { dialog.confirm returned true }

view Page() {
  <div on.keydown={commands.hear(event)}>
    <div class="console dark">
      <TopBar/>
      if bench.is_unreadable { <Rescue/> }
      if bench.current is some(exhibit) {
        <Workbench key={exhibit.id} exhibit={exhibit}/>
      } else {
        <main class="blocked">"The exhibition is empty. Choose “New book” to begin."</main>
      }
      if backup.questions is some(questions) { <FileQuestions questions={questions}/> }
      <dialog.ConfirmDialog/>
      <toasts.ToastList/>
      <tooltips.Tooltips/>
    </div>
    <Printout/>
  </div>
}

view Rescue() {
  <p class="panel rescue" role="alert">
    "The books that were saved in this browser can’t be read, and your next change will "
    "replace them with those below. Keep a copy first, so that they can be mended."
    <button on.click={backup.rescue()}>"Save them to a file"</button>
  </p>
}

view Workbench(exhibit: Exhibit) {
  <main class="workbench">
    <Measurements exhibit={exhibit}/>
    match bench.outcome {
      some(:designed(design)) => {
        showing = design.schedule.bookings[bench.turn].cradle
        <VerdictBar exhibit={exhibit} design={design}/>
        <SectionPanel exhibit={exhibit} schedule={design.schedule}/>
        <PatternPanel cradle={showing.shape} card={showing.card}/>
      }
      some(:blocked(problem)) => {
        if not exhibit.volume.cut.is_empty() { <CutCradlesBar exhibit={exhibit}/> }
        <p class="panel blocked" role="status">{advice(exhibit, problem)}</p>
      }
      none => {}
    }
    <RunPanel exhibit={exhibit}/>
  </main>
}
