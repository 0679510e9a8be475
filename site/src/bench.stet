// The saved exhibition, the book that's being worked on, and the opening that it's turned to.
import storage
import widgets/dialog
import widgets/toasts
import ./rules/board { Board }
import ./rules/book { Opening }
import ./rules/cradle { NamedCradle }
import ./rules/design { Design, outcome_of }
import ./rules/exhibit { Exhibit }
import ./rules/exhibition { Exhibition }
import ./rules/form
import ./rules/handover { Handover }
import ./rules/intake { Answer, Question, Tally }
import ./rules/measure { Measure }
import ./rules/saved_marking { Report }
import ./rules/sheets { Paper }
import ./words/titles { removal_notice }

const saved_key = "exhibition"

// Any program that reads JSON keeps a number of 15 digits exactly.
const request_ids = 1_000_000_000_000_000

live saved = storage.slot(saved_key, Exhibition.of_samples())
live chosen_id = storage.slot("chosen book", 0, area: :tab)
var wanted_opening: Opening? = none

// What she has typed in this tab, in a field that she hasn't left yet.
var just_typed: (Measure, Text)? = none

pub live exhibits = @saved.value.exhibits
pub live paper = @saved.value.paper
pub live renumberings = @saved.value.renumberings
pub live is_unreadable = @saved.is_unreadable

pub live current: Exhibit? =
  @exhibits.get(@exhibits.find_where(it => it.id == @chosen_id.value) else 0)

// A field is unfinished from her first keystroke until its text is taken or dropped, and
// `exhibit.unfinished` has all such fields. Whatever prints, marks or lists a cradle goes by that,
// since the old number may no longer be what she means. The two values below divide those fields,
// so that the screen can hold still while she types.

// The one that she's still typing in. If another tab replaces its text, that's no longer hers.
pub live typing_in: Measure? =
  Measure.all.first_where(it => unfinished_in(it) is some(text) and @just_typed == (it, text))

// The others, which are pointed out to her. Each is a bad number, or a good one that awaits Enter.
pub live left_unfinished: List<Measure> =
  @current?.unfinished.keys().filter(it => it != @typing_in) else []

pub live current_id = @current?.id
pub live outcome = @current.map(outcome_of)
pub live design: Design? = if @outcome is some(:designed(design)) { design } else { none }

// The place in the run of the opening that's showing.
pub live turn = @current?.openings.find_where(it => it == @wanted_opening) else 0
pub live opening: Opening? = @current?.openings.get(@turn)

pub fn saved_text() -> Text? { Storage.get(:local, saved_key) }

pub fn turn_to(wanted: Opening) { @wanted_opening = wanted }

// Stays put at either end of the run.
pub fn step(turns: Int) { turn_to(@current?.openings.get(@turn + turns) else return) }

pub fn set_paper(chosen: Paper) { @saved.change(it => it.paper = chosen) }

pub fn change(make_change: pure fn(edit Exhibit)) {
  id = @current?.id else return

  // The book stays open where it is, even if that opening moves in the run.
  @wanted_opening = @opening
  @saved.change(it => it.change(id, make_change))
}

pub fn type_into(measure: Measure, text: Str) {
  @just_typed = (measure, text)
  change(it => it.unfinished[measure] = text)
}

pub fn drop_unfinished(measure: Measure) {
  @just_typed = none
  if unfinished_in(measure) is not none { change(it => _ = it.unfinished.swap_remove(measure)) }
}

pub fn confirm_unfinished(measure: Measure) { finish_field(measure, unfinished_in(measure)) }

// Leaving a field confirms only what she has just typed in it.
pub fn leave_field(measure: Measure) {
  finish_field(measure, if @typing_in == measure { unfinished_in(measure) } else { none })
}

fn finish_field(measure: Measure, confirmed: Text?) {
  @just_typed = none
  if unfinished_in(measure) is not none { change(it => form.finish(edit it, measure, confirmed)) }
}

fn unfinished_in(measure: Measure) -> Text? { @current?.unfinished.get(measure) }

pub fn cut_again(cradle: NamedCradle) {
  id = Random.below(request_ids)
  change(it => it.volume.cut_again(cradle, id))
}

pub fn cancel_replacement(cradle: NamedCradle) {
  change(it => it.volume.cancel_replacement(cradle))
}

pub action unmark(id: Int, cradle: NamedCradle) {
  skip if running

  detail = "The page will forget it, and may give its letter to a cradle of another shape."
  if await dialog.confirm(
    "Unmark {cradle.name()}?",
    detail: detail,
    accept: "Unmark it",
    is_destructive: true,
  ) {
    @saved.change(it => it.change(id, exhibit => exhibit.volume.unmark(cradle)))
  }
}

// The books are compared as they're saved now, which may be newer than what this tab shows.
pub fn mark_saved(handover: Handover, board: Board?) -> Report {
  @saved.change(it => saved_marking.mark_saved(handover, edit it.exhibits, board))
}

pub fn choose(id: Int) { @chosen_id.set(id) }

pub fn step_book(books: Int) {
  position = @exhibits.find_where(it => it.id == @current_id) else return
  choose(@exhibits.get(position + books)?.id else return)
}

pub fn add(exhibit: Exhibit) { choose(@saved.change(it => it.add(exhibit))) }

pub fn questions(incoming: [Exhibit]) -> List<Question> { intake.questions(@saved.value, incoming) }

pub fn take_in(incoming: [Exhibit], answers: [Answer]) -> Tally? {
  @saved.change(it => intake.take_in(edit it, incoming, answers))
}

pub fn dismiss_renumberings() {
  seen = @renumberings
  @saved.change(it => it.dismiss(seen))
}

pub action remove(id: Int) {
  overlap if running

  removed = @saved.change(it => it.remove(id)) else return
  if await toasts.show_with_button(removal_notice(removed.exhibit), "Undo") {
    @saved.change(it => it.restore(removed))
  }
}

// Each book starts at its first opening, however it came to be chosen.
task clear_for_next_book {
  restart on @current_id

  @just_typed = none
  @wanted_opening = none
}

// Once she has been asked to check a number, it isn't hers again if another tab types it back.
task forget_replaced_typing {
  run while @just_typed is not none and @typing_in is none

  @just_typed = none
}
