// The boards of one thickness, each drawn as the cutter will make it.
import extra/zoomable { Zoomable }
import ../rules/cutting_list { Batch }
import ../rules/plot { Plot }
import ../words/cutting { batch_line }
import ./layers { Layer, placement }

pub view Boards(batch: Batch) {
  <section class="batch">
    <h3>{batch_line(batch)}</h3>
    <ul class="key" aria-label="Key">
      for layer in Layer.all.reversed() {
        <li><span style.border-color={layer.color}></span>{layer.label}</li>
      }
    </ul>
    <div class="boards">
      for index in 0..batch.nests.size {
        <figure>
          <BoardDrawing plot={Plot(batch, index)} name="{batch.card} mm card, board {index + 1}"/>
          <figcaption>"Board {index + 1}"</figcaption>
        </figure>
      }
    </div>
  </section>
}

view BoardDrawing(plot: Plot, name: Str) {
  <Zoomable label={name} most={16.0}>
    <svg
      class="plot"
      viewBox="0 0 {plot.board.long} {plot.board.short}"
      role="img"
      aria-label={name}
    >
      for layer in Layer.all {
        <g class={layer.name} stroke={layer.color}>
          for i, d in layer.paths(plot) key i { <path d={d}/> }
          for i, words in layer.lettering(plot) key i {
            <text transform={placement(words)} font-size={words.size.round_to(2)}>
              {words.text}
            </text>
          }
        </g>
      }
    </svg>
  </Zoomable>
}
