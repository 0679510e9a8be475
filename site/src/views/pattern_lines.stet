// A piece's cuts, scores and glue tabs, in millimetres. The screen and the paper both draw these,
// and set their colors and weights by CSS variables.
import ../rules/pattern { Placed }
import ../rules/pieces { hatching }
import ./drawing { path, strokes }

const hatch_spacing = 4.0

pub view PieceLines(placed: Placed, largest_label: F64 = 100.0) {
  piece = placed.piece

  <g class="piece" transform="translate({placed.shift.x} {placed.shift.y})">
    for i, tab in piece.glue key i {
      <path class="glue" d={strokes(hatching(tab, hatch_spacing))}/>
    }
    <polygon class="cut" points={path(piece.outline)}/>
    for i, score in piece.scores key i {
      <polyline
        class={if score.bend > 0.0 { "score mountain" } else { "score valley" }}
        points={path([score.line.from, score.line.to])}
      />
    }
    for i, guide in piece.guides key i {
      <polyline class="guide" points={path([guide.from, guide.to])}/>
    }
    for i, label in piece.labels key i {
      turn = if label.is_upright { 0 } else { -90 }
      <text
        transform="translate({label.at.x} {label.at.y}) rotate({turn})"
        font-size={min(label.size, largest_label)}
      >
        {label.text}
      </text>
    }
  </g>
}

table Mark | label: Str {
  cut      | "Cut"
  mountain | "Score face"
  valley   | "Score back"
  glue     | "Glue"
  guide    | "Rib line"
}

pub view Legend() {
  <ul class="legend" aria-label="Key">
    for mark in Mark.all {
      <li>
        <svg viewBox="0 0 16 6" aria-hidden="true">
          <path
            class={mark.name}
            d={if mark == :glue { "M1 6l3-6m1 6l3-6m1 6l3-6m1 6l3-6" } else { "M0 3h16" }}
          />
        </svg>
        {mark.label}
      </li>
    }
  </ul>
}
