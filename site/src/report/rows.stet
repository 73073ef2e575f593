// The rows of the page's tables. Each has `leaf`, the position in the book of the leaf that it
// leads to.
import fields
import ../rules/gap_rules
import ../rules/lacunae { Lacuna, Verdict }
import ../rules/leaf { Status }
import ../rules/reading { PlacedMark }
import ../rules/survey { Survey }
import ./cite
import ./discrepancy
import ./text_checks

part proofs/rows

pub data LacunaRow {
  id: Size,
  leaf: Size,
  location: Text,
  text: Text,
  missing: Text,
  lost: Size,
  verdict: Verdict,
}

pub data TextRow { leaf: Size, title: Text, extent: Text, state: Text }
pub data ScribeRow { leaf: Size, scribe: Text, extent: Text }

pub data LeafRow {
  leaf: Size,
  folio: Int?,
  place: Text,
  number: Text,
  status: Text,
  mate: Text,
  marks: Text,
}

pub LacunaRow is fields.Fields
pub TextRow is fields.Fields
pub ScribeRow is fields.Fields
pub LeafRow is fields.Fields

pub fn lacunae(survey: Survey) -> List<LacunaRow> {
  List.filled_by(survey.lacunae.size, id => {
    lacuna = survey.lacunae[id]
    LacunaRow {
      id,
      leaf: survey.order[lacuna.leaf],
      location: text_checks.locate(lacuna, survey),
      text: text_checks.tell_text(lacuna, survey),
      missing: if lacuna.verdict is :runs_on | :supplied and not lacuna.titles().is_empty() {
        "none"
      } else {
        lacuna.missing.map(count => discrepancy.leaves(count)) else "unknown"
      },
      lost: lacuna.lost,
      verdict: lacuna.verdict,
    }
  })
}

spec fn stands_on(title: Str, status: Status, survey: Survey) -> Bool {
  any at, leaf in survey.as_read {
    leaf.status == status and reading.is_on(title, at, survey.marks)
  }
}

// A text on a replacement is called supplied, and only partly so if it's on an original leaf too.
spec fn tells_of_supply(state: Str, title: Str, survey: Survey) -> Bool {
  if stands_on(title, :replacement, survey) {
    state != "complete"
      and (state.contains("partly supplied")
        or (state.contains("wholly supplied") and not stands_on(title, :original, survey)))
  }
}

// Whether a text has no gap, and has each of its starts and stops marked.
spec fn is_whole(title: Str, survey: Survey) -> Bool {
  is_marked = every passage in survey.passages {
    if passage.title == title { passage.opening is not none and passage.closing is not none }
  }

  is_marked and every placed in survey.marks {
    if placed.mark.name == title { placed.mark.event is :begins | :ends }
  }
}

spec fn has_lost_nothing(title: Str, survey: Survey) -> Bool {
  every passage in survey.passages {
    every at in 0..survey.as_read.size {
      if passage.title == title { not gap_rules.has_lost(passage, at, survey.as_read) }
    }
  }
}

spec fn is_true_state(state: Str, title: Str, survey: Survey) -> Bool {
  tells_of_supply(state, title, survey)
    and if state == "complete" { is_whole(title, survey) and has_lost_nothing(title, survey) }
}

pub fn texts(survey: Survey) -> List<TextRow> {
  claim result.map(row => row.title) == survey.titles
  claim every row in result { is_true_state(row.state, row.title, survey) }

  survey.titles.map(title => {
    passages = survey.passages.filter(passage => passage.title == title)
    TextRow {
      leaf: survey.order[passages[0].from.leaf],
      title,
      extent: passages.map(passage => cite.passage(survey, passage)).join(", "),
      state: state_of(title, survey),
    }
  })
}

// Says how much of a text is there, as in "Begins imperfectly, 2 gaps".
fn state_of(title: Str, survey: Survey) -> Text {
  claim is_true_state(result, title, survey)

  parts = defects_of(title, survey)
  prove every part in parts { parts.join(", ").contains(part) } by {
    a_join_has_each_part(parts, part)
  }

  if parts.is_empty() { "complete" } else { parts.join(", ") }
}

// The ways in which a text falls short of complete.
fn defects_of(title: Str, survey: Survey) -> List<Text> {
  // Each has a space in it, so none can be taken for "complete".
  claim every part in result { part.has(' ') }
  claim if result.is_empty() { is_whole(title, survey) and has_lost_nothing(title, survey) }
  claim if stands_on(title, :replacement, survey) {
    result.has("partly supplied") or result.has("wholly supplied")
  }

  claim if stands_on(title, :original, survey) { not result.has("wholly supplied") }

  passages = survey.passages.filter(passage => passage.title == title)
  own = (survey.lacunae + survey.crossings).filter(lacuna => lacuna.titles().has(title))
  lacks_before = passages.map(passage => lacks_text_at(passage.opening, own))
  lacks_after = passages.map(passage => lacks_text_at(passage.closing, own))
  gaps = List
    .filled_by(passages.size - 1, at => lacks_after[at] or lacks_before[at + 1])
    .count(is_gap => is_gap)

  are_replacements = leaves_with(title, survey).map(at => survey.as_read[at].status == :replacement)
  supplied = if are_replacements.has(false) { "partly supplied" } else { "wholly supplied" }

  var parts = List<Text>()
  if lacks_before[0] { parts.push("begins imperfectly") }
  if gaps > 0 { parts.push(gaps.with_noun("gap", "gaps")) }
  if lacks_after[passages.size - 1] { parts.push("ends imperfectly") }
  if passages.any(it => it.opening is none or it.closing is none) { parts.push("not fully marked") }
  prove if parts.is_empty() {
    every at in 0..passages.size { not lacks_before[at] and not lacks_after[at] }
  }

  spec was_empty = parts.is_empty()
  for done, lacuna in own {
    invariant if parts.is_empty() {
      was_empty and every earlier in own[..done] { earlier.verdict is not :supplied | :runs_on }
    }

    if lacuna.verdict == :supplied { parts.push_unique(supplied) }
    if lacuna.verdict == :runs_on { parts.push_unique("runs across a loss") }
  }

  prove every placed in survey.marks {
    if parts.is_empty() and placed.mark.name == title { placed.mark.event is :begins | :ends }
  } by {
    a_mark_has_its_gap(survey, placed)
    a_mark_has_its_passage(survey, placed)
  }

  proof a_loss_has_its_crossing(survey, title)
  if are_replacements.has(true) { parts.push_unique(supplied) }
  parts
}

// The surviving leaves that a text is on.
fn leaves_with(title: Str, survey: Survey) -> List<Size> {
  claim every at, leaf in survey.as_read {
    if reading.is_on(title, at, survey.marks) and leaf.status is :original | :replacement {
      result.has(at)
    }
  }

  var found = List<Size>()
  for index, passage in survey.passages {
    invariant every done in survey.passages[..index] {
      every at, leaf in survey.as_read {
        if done.title == title
            and reading.surely_spans(done, at)
            and leaf.status is :original | :replacement {
          found.has(at)
        }
      }
    }

    if passage.title == title {
      found.append(reading.leaves_of(passage, survey.passages, survey.as_read))
    }
  }

  found
}

// Whether a passage's mark borders a gap that hasn't been replaced.
fn lacks_text_at(mark: PlacedMark?, found: [Lacuna]) -> Bool {
  placed = mark else return false
  found.any(it => it.verdict != :supplied and (it.broken == placed or it.resumed == placed))
}

pub fn scribes(survey: Survey) -> List<ScribeRow> {
  survey.scribes.map(scribe => {
    stints = survey.stints.filter(stint => stint.scribe == scribe)
    extent = stints.map(stint => cite.spans(survey, stint.from, stint.to)).join(", ")
    ScribeRow { leaf: survey.order[stints[0].from.leaf], scribe, extent }
  })
}

pub fn leaves(survey: Survey) -> List<LeafRow> {
  List.filled_by(survey.leaves.size, at => {
    leaf = survey.leaves[at]
    LeafRow {
      leaf: at,
      folio: if leaf.status.survives { survey.folios[at] } else { none },
      place: cite.place(survey, at),
      number: if leaf.status.survives { leaf.number } else { "" },
      status: leaf.status.label,
      mate: survey.mate_of(at).map(mate => cite.place(survey, mate)) else "single",
      marks: leaf.marks.map(mark => "{mark.name} {mark.event.verb}").join("; "),
    }
  })
}
