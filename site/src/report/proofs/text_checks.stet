// The lemmas that text_checks.stet uses.
part of text_checks

proof fn crossings_cover_every_loss(all: [Discrepancy], survey: Survey) {
  require every loss in survey.crossings {
    loss.verdict.is_settled or any found in all { is_query_of(found, loss) }
  }

  claim query_every_text_at_its_loss(all, survey)

  prove every loss in survey.crossings {
    every at in loss.from..loss.to { survey.folios.get(at) == survey.folios.get(loss.leaf) }
  }

  prove every loss in survey.crossings {
    every at in loss.from..loss.to {
      if loss.verdict.is_settled and survey.leaves.get(at)?.status == :lost {
        gap_rules.is_made_good(at, survey.leaves)
      }
    }
  }
}
