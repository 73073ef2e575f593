// The lemmas that rows.stet uses.
part of rows

proof fn a_join_has_each_part(parts: [Text], part: Str) {
  require parts.has(part)
  claim parts.join(", ").contains(part)
}

proof fn a_mark_has_its_gap(survey: Survey, placed: PlacedMark) {
  require survey.marks.has(placed)
  claim placed.mark.event is :begins | :ends
    or any lacuna in survey.lacunae { lacuna.broken == placed or lacuna.resumed == placed }
}

proof fn a_mark_has_its_passage(survey: Survey, placed: PlacedMark) {
  require survey.marks.has(placed)
  claim any passage in survey.passages {
    reading.starts_at(passage, placed) or reading.stops_at(passage, placed)
  }
}

proof fn a_loss_has_its_crossing(survey: Survey, title: Str) {
  claim has_lost_nothing(title, survey) or any loss in survey.crossings {
    loss.titles().has(title) and loss.verdict is :supplied | :runs_on
  }
}
