// The rows of the page's tables. Each has `leaf`, the position in the book of the leaf that it
// leads to.
import fields
import ../rules/lacunae { Verdict }
import ../rules/reading { Passage }
import ../rules/survey { Survey }
import ./discrepancy
import ./text_checks

pub data LacunaRow {
  id: Size,
  leaf: Size,
  location: Text,
  text: Text,
  missing: Text,
  lost: Size,
  verdict: Verdict,
}

pub data TextRow { leaf: Size, title: Text, extent: Text, state: Text }
pub data ScribeRow { leaf: Size, scribe: Text, extent: Text }

pub data LeafRow {
  leaf: Size,
  folio: Int?,
  place: Text,
  number: Text,
  status: Text,
  mate: Text,
  marks: Text,
}

pub LacunaRow is fields.Fields
pub TextRow is fields.Fields
pub ScribeRow is fields.Fields
pub LeafRow is fields.Fields

pub fn lacunae(survey: Survey) -> List<LacunaRow> {
  List.filled_by(survey.lacunae.size, id => {
    lacuna = survey.lacunae[id]
    LacunaRow {
      id,
      leaf: lacuna.leaf,
      location: text_checks.locate(lacuna, survey),
      text: text_checks.tell_text(lacuna, survey),
      missing: if lacuna.within is not none {
        "none"
      } else {
        lacuna.missing.map(count => discrepancy.leaves(count)) else "unknown"
      },
      lost: lacuna.lost,
      verdict: lacuna.verdict,
    }
  })
}

pub fn texts(survey: Survey) -> List<TextRow> {
  survey.titles.map(title => {
    passages = survey.passages.filter(passage => passage.title == title)
    TextRow {
      leaf: passages[0].from.leaf,
      title,
      extent: passages.map(passage => survey.cite_passage(passage)).join(", "),
      state: state_of(title, survey),
    }
  })
}

// Says how much of a text is there, as in "Begins imperfectly, 2 gaps".
fn state_of(title: Str, survey: Survey) -> Text {
  passages = survey.passages.filter(passage => passage.title == title)
  var parts = List<Text>()
  if passages[0].opening?.event.borders_gap else false { parts.push("begins imperfectly") }
  gaps = List
    .filled_by(passages.size - 1, at => has_gap_between(passages[at], passages[at + 1]))
    .count(is_gap => is_gap)
  if gaps > 0 { parts.push(gaps.with_noun("gap", "gaps")) }
  if passages.last()?.closing?.event == :breaks_off { parts.push("ends imperfectly") }
  if passages.any(it => it.opening is none or it.closing is none) { parts.push("not fully marked") }
  for lacuna in survey.lacunae.filter(it => it.within == title) {
    parts.push_unique(
      if lacuna.verdict == :supplied { "partly supplied" } else { "runs across a loss" }
    )
  }

  if parts.is_empty() { "complete" } else { parts.join(", ") }
}

fn has_gap_between(first: Passage, next: Passage) -> Bool {
  first.closing?.event == :breaks_off or (next.opening?.event.borders_gap else false)
}

pub fn scribes(survey: Survey) -> List<ScribeRow> {
  survey.scribes.map(scribe => {
    stints = survey.stints.filter(stint => stint.scribe == scribe)
    extent = stints.map(stint => survey.cite_span(stint.from, stint.to)).join(", ")
    ScribeRow { leaf: stints[0].from.leaf, scribe, extent }
  })
}

pub fn leaves(survey: Survey) -> List<LeafRow> {
  List.filled_by(survey.leaves.size, at => {
    leaf = survey.leaves[at]
    LeafRow {
      leaf: at,
      folio: if leaf.status.survives { survey.folios[at] } else { none },
      place: survey.cite_place(at),
      number: if leaf.status.survives { leaf.number } else { "" },
      status: leaf.status.label,
      mate: survey.mate_of(at).map(mate => survey.cite_place(mate)) else "single",
      marks: leaf.marks.map(mark => "{mark.name} {mark.event.verb}").join("; "),
    }
  })
}
