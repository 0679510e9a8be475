// The files that go to the workshop: the list as text, and an SVG of each board.
import markup
import ../rules/cutting_list { Batch, CuttingList }
import ../rules/plot { Plot }
import ../rules/zip { Member }
import ../words/cutting {
  batch_line, board_size, hinge_advice, kit_line, left_out_lines, order_line, parted_lines, totals,
}
import ../words/titles { numbered_title }
import ./layers { Layer, placement }

pub fn files_for(list: CuttingList) -> List<Member> {
  var files: List<Member> = [Member { name: "cutting-list.txt", content: as_text(list) }]
  for batch in list.batches {
    for index in 0..batch.nests.size {
      files.push(Member { name: file_name(batch, index), content: as_svg(Plot(batch, index)) })
    }
  }

  files
}

fn file_name(batch: Batch, index: Int) -> Text { "{batch.card}mm-board-{index + 1}.svg" }

const layer_advice = "Each SVG is at true size, and all its layers are seen from the card’s face. Score face is scored "
  + "on that side, and Score back on the other. Check that the ruler in the margin is 100 mm."

fn as_text(list: CuttingList) -> Text {
  var lines: List<Text> = [
    "Cutting list, for boards of {board_size(list.board)}",
    order_line(list.batches),
    "",
    layer_advice,
  ]

  for batch in list.batches {
    lines += ["", batch_line(batch)]
    for index in 0..batch.nests.size { lines.push("  {file_name(batch, index)}") }
  }

  var left_out = List<Text>()
  lines += ["", totals(list.books)]
  for book in list.books {
    name = "  {numbered_title(book.id, book.title)}"
    if book.standing is :listed(kits) { lines += [name] + kits.map(it => "    {kit_line(it)}") }
    reasons = left_out_lines(book)
    if not reasons.is_empty() { left_out += [name] + reasons.map(it => "    {it}") }
  }

  parted = parted_lines(list.books).map(it => "  {it}")
  if not parted.is_empty() { lines += ["", hinge_advice] + parted }
  if not left_out.is_empty() { lines += ["", "Left out"] + left_out }
  lines.join("\n") + "\n"
}

fn as_svg(plot: Plot) -> Text {
  (width, height) = (plot.board.long, plot.board.short)
  layers = Layer.all.map(it => as_group(it, plot))
  svg: Html = """
    <svg xmlns="http://www.w3.org/2000/svg" xmlns:inkscape="http://www.inkscape.org/namespaces/inkscape" width="{width}mm" height="{height}mm" viewBox="0 0 {width} {height}">
    {layers}</svg>
    """
  `<?xml version="1.0" encoding="UTF-8"?>` + "\n{svg.xml()}\n"
}

// Inkscape knows a layer by its label, and other programs by its id, which can't have a space.
fn as_group(layer: Layer, plot: Plot) -> Html {
  var parts = List<Html>()
  for d in layer.paths(plot) { parts.push("<path d='{d}'/>\n") }
  for words in layer.lettering(plot) {
    parts.push("""
      <text transform="{placement(words)}" font-size="{words.size.to_fixed(2)}" font-family="monospace" text-anchor="middle" fill="{layer.color}" stroke="none">{words.text}</text>

      """)
  }

  """
    <g id="{layer.id}" inkscape:groupmode="layer" inkscape:label="{layer.label}" fill="none" stroke="{layer.color}" stroke-width="0.25">
    {parts}</g>

    """
}
