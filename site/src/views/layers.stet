// A plot as SVG paths. The board's drawing and its file both have just these.
import ../rules/plot { Lettering, Plot }
import ./drawing { path, strokes }

// They're in the order that a cutter should work, so that a piece is held until it's finished.
pub table Layer | label: Literal | id: Literal  | color: Literal {
  pen           | "Pen"          | "Pen"        | "#000000"
  score_back    | "Score back"   | "Score_back" | "#008000"
  score_face    | "Score face"   | "Score_face" | "#0000ff"
  cut           | "Cut"          | "Cut"        | "#ff0000"
}

// The `d` of each path.
pub fn Layer.paths(self, plot: Plot) -> List<Text> {
  match self {
    :pen => [strokes(plot.ruler), strokes(plot.pen_lines)].filter(it => not it.is_empty())
    :score_back => plot.back_scores.map(it => strokes([it]))
    :score_face => plot.face_scores.map(it => strokes([it]))
    :cut => plot.outlines.map(it => "M{path(it)}Z")
  }
}

pub fn Layer.lettering(self, plot: Plot) -> [Lettering] {
  if self == :pen { plot.lettering } else { [] }
}

// It sets the baseline so as to center the letters, since few cutters' programs will do that.
pub fn placement(words: Lettering) -> Text {
  baseline = words.at.toward(F64(words.turn + 90), 0.35 * words.size)
  "translate({path([baseline])}) rotate({words.turn})"
}
