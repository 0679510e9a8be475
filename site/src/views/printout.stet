// All that a printer gets, however the printing was started. It's hidden on the screen.
import ../bench
import ../press
import ../rules/exhibit { Exhibit }
import ../rules/print_job { PrintJob }
import ../words/titles { sheet_caption }
import ../words/verdicts { explanation }
import ./instructions { Instructions }
import ./sheet { Sheet }

// The browser's own Print can come while she's still typing, so any unfinished field stops it.
pub view Printout() {
  <div class="printout light {bench.paper.name}">
    match (bench.current, bench.design, press.job) {
      (some(exhibit), _, _)
        if not exhibit.unfinished.is_empty() => <Refusal reason="{verdicts.unfinished}. Correct it or press Enter, and print again."/>
      (some(exhibit), _, some(job)) => {
        <Instructions job={job} exhibit={exhibit} paper={bench.paper}/>
        <Sheets job={job} exhibit={exhibit}/>
      }
      (some(exhibit), some(design), none) => <Refusal reason={explanation(exhibit, design)}/>
      else => <Refusal reason="There is no cradle on the screen yet."/>
    }
  </div>
}

pub view Sheets(job: PrintJob, exhibit: Exhibit) {
  live tiles = job.pattern.tiles(bench.paper)
  live caption = sheet_caption(job, exhibit)

  for index in 0..@tiles.size {
    <Sheet
      job={job}
      id={exhibit.id}
      caption={@caption}
      paper={bench.paper}
      tiles={@tiles}
      index={index}
    />
  }
}

view Refusal(reason: Str) {
  <h2>"No pattern was printed"</h2>
  <p>{reason}</p>
}
