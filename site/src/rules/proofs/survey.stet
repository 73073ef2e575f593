// The lemmas that survey.stet uses.
part of survey

// A folio only changes at a surviving leaf, and a run has one on each side, or an end of the book.
proof fn a_run_has_its_own_folio(survey: Survey, run: Run) {
  require run.from < run.to <= survey.as_read.size
  require every at in run.from..run.to { not survey.as_read[at].status.survives }
  require gap_rules.is_edge(survey.as_read, run.from) and gap_rules.is_edge(survey.as_read, run.to)
  require run.lost == gap_rules.count_lost(survey.as_read[run.from..run.to])
  claim is_whole_place(survey, run)

  (leaves, folios) = (survey.as_read, survey.read_folios)
  prove every at in run.from..run.to { folios[at] == folios[run.from] }

  prove every at in run.to..leaves.size { folios[at] != folios[run.from] } by {
    only_survivors_change_the_folio(survey, run.from, at)
  }

  prove every at in 0..run.from {
    leaves[at].status.survives or folios[at] != folios[run.from]
  } by {
    only_survivors_change_the_folio(survey, at, run.from)
  }

  prove range_list(0, run.from)
      .count(at => leaves[at].status == :lost and folios[at] == folios[run.from])
    == 0
  prove range_list(run.to, leaves.size)
      .count(at => leaves[at].status == :lost and folios[at] == folios[run.from])
    == 0
  prove range_list(run.from, run.to)
      .count(at => leaves[at].status == :lost and folios[at] == folios[run.from])
    == run.lost
}

proof fn only_survivors_change_the_folio(survey: Survey, first: Int, last: Int) {
  require 0 <= first <= last < survey.as_read.size
  claim (survey.read_folios[first] == survey.read_folios[last])
    == every at in first + 1..last + 1 { not survey.as_read[at].status.survives }

  if first < last {
    only_survivors_change_the_folio(survey, first, last - 1)
    if survey.as_read[last].status.survives { a_folio_is_new(survey, first, last) }
  }
}

// No leaf that's read before a surviving one has its folio.
proof fn a_folio_is_new(survey: Survey, earlier: Int, turn: Int) {
  require 0 <= earlier < turn < survey.as_read.size and survey.as_read[turn].status.survives
  claim survey.read_folios[earlier] != survey.read_folios[turn]

  (a, b) = (survey.order[earlier], survey.order[turn])
  if survey.as_read[earlier].status.survives {
    folios_rise(survey, min(a, b), max(a, b))
  } else if earlier > 0 {
    a_folio_is_new(survey, earlier - 1, turn)
  }
}

proof fn folios_rise(survey: Survey, first: Int, last: Int) {
  require 0 <= first <= last < survey.leaves.size
  claim survey.folios[first] <= survey.folios[last]
  claim (survey.folios[first] == survey.folios[last])
    == every at in first + 1..last + 1 { not survey.leaves[at].status.survives }

  if first < last { folios_rise(survey, first, last - 1) }
}
