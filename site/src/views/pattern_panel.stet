// The flat pattern of the cradle that's showing.
import extra/zoomable { Zoomable }
import widgets/tabs
import ../bench
import ../rules/cradle { Card, Cradle }
import ../rules/pattern { Pattern }
import ../rules/sheets { Paper }
import ../words/figures { extent }
import ./fold_preview { FoldPreview }
import ./pattern_lines { Legend, PieceLines }

table Aspect | label: Str {
  flat       | "Flat"
  folding    | "Fold it up"
}

pub view PatternPanel(cradle: Cradle, card: Card) {
  var aspect = Aspect.flat
  live pattern = Pattern(cradle, card)

  <section class="panel pattern" aria-label="Pattern">
    <header class="panel-head">
      <h2 class="eyebrow">"Pattern"</h2>
      <tabs.Tabs
        id="pattern"
        aria-label="Views of the pattern"
        items={Aspect.all}
        selected={@aspect}
        on.select={@aspect = value}
      >
        view label(choice) { {choice.label} }
      </tabs.Tabs>
    </header>
    <tabs.Panel id="pattern" class="aspect">
      match @aspect {
        :flat => <FlatPattern pattern={@pattern} paper={bench.paper}/>
        :folding => <FoldPreview cradle={cradle} card={card} pattern={@pattern}/>
      }
    </tabs.Panel>
    <dl class="readings of-pattern">
      <div><dt>"Longest piece"</dt><dd>{extent(@pattern.deck.bounds())}</dd></div>
      <div><dt>"Pieces"</dt><dd>{@pattern.all().size}</dd></div>
      <div><dt>"{bench.paper.label} sheets"</dt><dd>{@pattern.tiles(bench.paper).size}</dd></div>
    </dl>
  </section>
}

view FlatPattern(pattern: Pattern, paper: Paper) {
  live corner = pattern.far_corner()

  <div class="stage">
    <div class="mat">
      <Zoomable label="Flat pattern" fills>
        <svg
          class="flat"
          viewBox="0 0 {@corner.x} {@corner.y}"
          role="img"
          aria-label="The pieces, with their cuts, scores and glue tabs"
        >
          for tile in pattern.tiles(paper) key (tile.column, tile.row) {
            area = tile.area(paper)
            <rect
              class="tile"
              x={area.left}
              y={area.top}
              width={paper.tile_width()}
              height={paper.tile_height()}
            />
          }
          for i, placed in pattern.all() key i { <PieceLines placed={placed}/> }
        </svg>
      </Zoomable>
    </div>
  </div>
  <Legend/>
}
