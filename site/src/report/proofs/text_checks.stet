// The lemmas that text_checks.stet uses.
part of text_checks

proof fn crossings_cover_every_loss(all: [Discrepancy], survey: Survey) {
  require every loss in survey.crossings {
    loss.verdict.is_settled or any found in all { is_query_of(found, loss, survey) }
  }

  claim query_every_text_at_its_loss(all, survey)

  prove every loss in survey.crossings { speaks_for_its_leaves(loss, survey) } by {
    a_crossing_speaks_for_its_leaves(loss, survey)
  }
}

// Whether a loss's folio and finding hold for each leaf that's lost in it.
spec fn speaks_for_its_leaves(loss: Lacuna, survey: Survey) -> Bool {
  every at, folio in survey.read_folios {
    if loss.from <= at < loss.to and survey.as_read.get(at)?.status == :lost {
      survey.read_folios.get(loss.leaf) == folio
        and loss.titles().first() == loss.within
        and if loss.verdict.is_settled { gap_rules.is_made_good(at, survey.as_read) }
    }
  }
}

proof fn a_crossing_speaks_for_its_leaves(loss: Lacuna, survey: Survey) {
  require survey.crossings.has(loss)
  claim speaks_for_its_leaves(loss, survey)
}
