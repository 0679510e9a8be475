// The files that go to the workshop: the list as text, and an SVG of each board.
import markup
import ../rules/cutting_list { CuttingList }
import ../rules/plot { Plot }
import ../rules/zip { Member }
import ../words/cutting { as_text, file_name }
import ./layers { Layer, placement }

pub fn files_for(list: CuttingList) -> List<Member> {
  var files: List<Member> = [Member { name: "cutting-list.txt", content: as_text(list) }]
  for batch in list.batches {
    for index in 0..batch.nests.size {
      files.push(Member { name: file_name(batch, index), content: as_svg(Plot(batch, index)) })
    }
  }

  files
}

fn as_svg(plot: Plot) -> Text {
  (width, height) = (plot.board.long, plot.board.short)
  layers = Layer.all.map(it => as_group(it, plot))
  svg: Html = """
    <svg xmlns="http://www.w3.org/2000/svg" xmlns:inkscape="http://www.inkscape.org/namespaces/inkscape" width="{width}mm" height="{height}mm" viewBox="0 0 {width} {height}">
    {layers}</svg>
    """
  `<?xml version="1.0" encoding="UTF-8"?>` + "\n{svg.xml()}\n"
}

// Inkscape knows a layer by its label, and other programs by its id, which can't have a space.
fn as_group(layer: Layer, plot: Plot) -> Html {
  var parts = List<Html>()
  for d in layer.paths(plot) { parts.push("<path d='{d}'/>\n") }
  for words in layer.lettering(plot) {
    parts.push("""
      <text transform="{placement(words)}" font-size="{words.size.to_fixed(2)}" font-family="monospace" text-anchor="middle" fill="{layer.color}" stroke="none">{words.text}</text>

      """)
  }

  """
    <g id="{layer.id}" inkscape:groupmode="layer" inkscape:label="{layer.label}" fill="none" stroke="{layer.color}" stroke-width="0.25">
    {parts}</g>

    """
}
