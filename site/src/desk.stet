// What's on the cataloger's desk: the manuscript, and the leaf that's being looked at.
import ./report/discrepancies
import ./rules/example
import ./rules/manuscript { Place }
import ./rules/survey { Survey }

pub var book = example.manuscript()
pub var selected: Place? = none

pub live survey = Survey(@book)
pub live open_discrepancies = discrepancies.find(@survey)

pub fn select(place: Place?) { @selected = place }
