// The flat pattern folding up along its own scores, and settling over its ribs.
import ../rules/cradle { Card, Cradle, Section }
import ../rules/folding { fold }
import ../rules/geometry { Bounds, Point, bounds_of, point }
import ../rules/pattern { Pattern }
import ../rules/pieces { rib_profile }
import ./drawing { Camera, recede, sweep }
import ./motion { ease }

const frame = Bounds { low: point(16.0, 16.0), high: point(384.0, 270.0) }

pub view FoldPreview(cradle: Cradle, card: Card, pattern: Pattern) {
  var percent = 0
  var is_playing = true

  live section = cradle.section(card)
  live depth = cradle.depth()
  live base = sweep(@section.base.start, @section.base.end(), @depth)
  live strips = lowered_deck(pattern, @section, F64(@percent) / 100.0)
  live faces = @strips.map(strip => sweep(strip[0], strip[1], @depth))
  live camera = Camera(bounds_of(@base + @faces.flat_map(face => face)), frame)

  task play {
    run while @is_playing

    await ease(3s, share => @percent = (100.0 * share).to_int_clamped(0, 100))
  }

  <div class="stage">
    <svg viewBox="0 0 400 300" role="img" aria-label="The pattern, folding into the cradle">
      <polygon class="face" points={@camera.path(@base)}/>
      for i, guide in pattern.base.piece.guides.reversed() key i {
        <polygon
          class="rib"
          points={@camera.path(rib_profile(@section).map(at => recede(at, guide.from.y)))}
        />
      }
      for i, face in @faces key i { <polygon class="face" points={@camera.path(face)}/> }
      for i, strip in @strips key i { <polygon class="edge" points={@camera.path(strip)}/> }
    </svg>
  </div>
  <div class="scrubber">
    "Flat"
    <input
      type="range"
      aria-label="How far it’s folded"
      min="0"
      max="100"
      value={edit @percent}
      on.input={@is_playing = false}
    />
    "Folded"
  </div>
}

// The corners of each strip. The deck starts above the ribs, and comes down as it folds.
fn lowered_deck(pattern: Pattern, section: Section, progress: F64) -> List<List<Point>> {
  hover = (1.0 - progress * progress) * 1.2 * bounds_of(section.hollow).high.y
  foot = section.base.start.midway_to(section.base.end()).toward(90.0, hover)
  fold(pattern.deck.piece, section.card, progress)
    .map(strip => strip.corners(section.card).map(at => at.plus(foot)))
}
