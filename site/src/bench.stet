// The book that's being worked on, and the opening that it's turned to.
import ./rules/exhibit { Design }
import ./rules/samples { samples }

var wanted_turn = 0

pub live exhibit = samples[0]
pub live outcome = @exhibit.outcome()
pub live design: Design? = if @outcome is :designed(design) { design } else { none }

// The place in the run of the opening that's showing.
pub live turn = @wanted_turn.clamp(0, max(@exhibit.openings.size - 1, 0))
