// The saved exhibition, the book that's being worked on, and the opening that it's turned to.
import storage
import ./rules/exhibit { Design, Exhibit }
import ./rules/exhibition { Exhibition }

live saved = storage.slot("exhibition", Exhibition.of_samples())
var wanted_turn = 0

pub live exhibits = @saved.value.exhibits
pub live current: Exhibit? = @exhibits.first()
pub live outcome = @current?.outcome()
pub live design: Design? = if @outcome is some(:designed(design)) { design } else { none }

// The place in the run of the opening that's showing.
pub live turn = @wanted_turn.clamp(0, max((@current?.openings.size else 0) - 1, 0))

pub fn change(make_change: pure fn(edit Exhibit)) {
  id = @current?.id else return
  @saved.change(it => it.change(id, make_change))
}
