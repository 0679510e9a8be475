// The saved exhibition, the book that's being worked on, and the opening that it's turned to.
import storage
import ./rules/book { Opening }
import ./rules/exhibit { Design, Exhibit }
import ./rules/exhibition { Exhibition }

live saved = storage.slot("exhibition", Exhibition.of_samples())
var wanted_opening: Opening? = none

pub live exhibits = @saved.value.exhibits
pub live paper = @saved.value.paper
pub live current: Exhibit? = @exhibits.first()
pub live outcome = @current?.outcome()
pub live design: Design? = if @outcome is some(:designed(design)) { design } else { none }

// The place in the run of the opening that's showing.
pub live turn = @current?.openings.find_where(it => it == @wanted_opening) else 0
pub live opening: Opening? = @current?.openings.get(@turn)

pub fn turn_to(wanted: Opening) { @wanted_opening = wanted }

// Stays put at either end of the run.
pub fn step(turns: Int) { turn_to(@current?.openings.get(@turn + turns) else return) }

pub fn change(make_change: pure fn(edit Exhibit)) {
  id = @current?.id else return

  // The book stays open where it is, even if that opening moves in the run.
  @wanted_opening = @opening
  @saved.change(it => it.change(id, make_change))
}
