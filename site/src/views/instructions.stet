// The first page of a printout: what the cradle is for, how the sheets go together, and how to make
// it.
import ../rules/exhibit { Exhibit }
import ../rules/pieces { score_depth }
import ../rules/print_job { PrintJob }
import ../rules/sheets { Paper }
import ../words/cradles { reach_of }
import ../words/figures { extent }
import ../words/titles { heading, is_cut_short }
import ./pattern_lines { Legend, PieceLines }

fn steps(card: F64) -> List<Text> {
  [
    "Measure both rulers on a sheet. If either isn’t 100 mm, print again at 100%, with no fitting to the page.",
    "Trim each sheet through the joining marks on its top and left. Lay it over its neighbors so that the marks are whole, and tape it.",
    "Lay the pattern on the card, and prick through every corner and both ends of every score and rib line. Cut out the pieces.",
    "Score {score_depth(card).round_to(2)} mm deep, leaving just a hinge: dashed lines on its face, and dash-dot lines on its back. Fold away from each score, so that it opens.",
    "Stand the ribs on the base’s lines, all the same way round and centered, and glue their bottom tabs down.",
    "Wrap the long strip over the ribs, front to front. Glue its tabs on top of the base with the walls flush, and glue the ribs’ side tabs to the walls.",
    "Let the glue dry, and have the conservator check the fit before the book is left in it.",
  ]
}

pub view Instructions(job: PrintJob, exhibit: Exhibit, paper: Paper) {
  <article class="instructions">
    <h2>{heading(job, exhibit)}</h2>
    <Purpose job={job} exhibit={exhibit}/>
    <p class="keep">"Keep this page in case your plans change. {reach_of(exhibit, job.cradle)}"</p>
    <p class="reminder">
      if job.cradle.is_cut {
        "You’ve already used “Mark as cut” on this cradle, so the page won’t redesign it."
      } else {
        "When you cut it, press “Mark as cut”. Until then, any change may redesign this book’s cradles."
      }
    </p>
    <SheetMap job={job} paper={paper}/>
    <Legend/>
    <ol>
      for step in steps(job.cradle.card) { <li>{step}</li> }
    </ol>
  </article>
}

pub view Purpose(job: PrintJob, exhibit: Exhibit) {
  if is_cut_short(exhibit) { <p class="full-title">{exhibit.name()}</p> }
  <p class="purpose">
    "It’s cut for {job.openings.map(it => exhibit.write(it)).join(", ")}. "
    "Its angle is {job.cradle.shape.angle}°, and the book’s limit is {job.cradle.shape.book.limit}°. "
    "Cut it from {job.cradle.card} mm card. The longest piece is {extent(job.pattern.deck.bounds())}."
  </p>
  if not job.hanging.is_empty() {
    <p class="caution">
      "A cover will hang unsupported at {job.hanging.map(it => exhibit.write(it)).join(", ")}."
    </p>
  }
}

view SheetMap(job: PrintJob, paper: Paper) {
  areas = job.pattern.tiles(paper).map(tile => tile.area(paper))
  right = areas.map(area => area.right).max() else 0
  bottom = areas.map(area => area.bottom).max() else 0

  <figure>
    <svg
      class="map"
      viewBox="-2 -2 {right + 4} {bottom + 4}"
      role="img"
      aria-label="Map of the sheets"
    >
      for i, placed in job.pattern.all() key i { <PieceLines placed={placed} largest_label={0.0}/> }
      for i, area in areas key i {
        <rect x={area.left} y={area.top} width={paper.tile_width()} height={paper.tile_height()}/>
        <text x={area.right - 10} y={area.bottom - 12}>{i + 1}</text>
      }
    </svg>
    <figcaption>"How the sheets go together. This map is not at true size."</figcaption>
  </figure>
}
