// One sheet of the pattern, in which a unit is a millimetre.
import ../rules/exhibit { entry_name }
import ../rules/print_job { PrintJob }
import ../rules/sheets { Join, Paper, Tile, header, joins, overlap, ruler_room }
import ./pattern_lines { PieceLines }

const ruler_length = 100

pub view Sheet(job: PrintJob, id: Int, caption: Str, paper: Paper, tiles: [Tile], index: Int) {
  (width, height) = (paper.printed_width(), paper.printed_height())
  area = tiles[index].area(paper)
  (across, down) = (paper.tile_width() + 2 * overlap, paper.tile_height() + 2 * overlap)

  <svg
    class="sheet"
    width="{width}mm"
    height="{height}mm"
    viewBox="0 0 {width} {height}"
    role="img"
    aria-label="Sheet {index + 1}"
  >
    <text class="sheet-number" x="0" y="5">"Sheet {index + 1} of {tiles.size}"</text>
    <text class="entry" x={width} y="5" text-anchor="end">{entry_name(id)}</text>

    // It has a line to itself, so that no title runs into either number.
    <text x={width} y="9" text-anchor="end">{caption}</text>
    <svg
      class="window"
      y={header}
      width={across}
      height={down}
      viewBox="{area.left - overlap} {area.top - overlap} {across} {down}"
    >
      for i, placed in job.pattern.all() key i {
        if placed.area().meets(area) { <PieceLines placed={placed} largest_label={6.0}/> }
      }
      for join in joins(tiles[index], tiles, paper) key join.edge { <JoinMarks join={join}/> }
    </svg>

    // A printer can be true one way and not the other, so there's a ruler for each.
    <g class="across" transform="translate(5 {height - ruler_room + 3})"><Ruler/></g>
    <g class="down" transform="translate({width - ruler_room + 3} {height - 15}) rotate(-90)">
      <Ruler/>
    </g>
  </svg>
}

view JoinMarks(join: Join) {
  turn = if join.edge is :left | :right { -90 } else { 0 }

  for i, (x, y) in join.marks key i {
    <g class="join" transform="translate({x} {y}) rotate({turn})">
      <circle r="2.5"/>
      <path d="M-8 0h16M0 -4.5v9"/>
      <text x={if i == 0 { -16 } else { 16 }} y="1" text-anchor="middle">
        "to sheet {join.neighbor}"
      </text>
    </g>
  }
}

view Ruler() {
  <path class="ruler" d={ruler_ticks()}/>
  for mark in 0..=ruler_length by 10 {
    <text x={mark} y="6.3" text-anchor="middle">{mark}</text>
  }
  <text x={ruler_length + 5} y="3">
    "Check that this is exactly {ruler_length} mm before you cut."
  </text>
}

fn ruler_ticks() -> Text {
  var ticks = "M0 0h{ruler_length}"
  for mark in 0..=ruler_length {
    length = if mark % 10 == 0 { 3 } else if mark % 5 == 0 { 2 } else { 1 }
    ticks.add("M{mark} 0v{length}")
  }

  ticks
}
