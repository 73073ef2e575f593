// The rows of the page's tables. Each has `leaf`, the position in the book of the leaf that it
// leads to.
import fields
import ../rules/lacunae { Lacuna, Verdict }
import ../rules/leaf { Mark }
import ../rules/reading { Passage, PlacedMark, Point }
import ../rules/survey { Survey }
import ./discrepancy
import ./text_checks

pub data LacunaRow {
  id: Size,
  leaf: Size,
  location: Text,
  text: Text,
  missing: Text,
  lost: Size,
  verdict: Verdict,
}

pub data TextRow { leaf: Size, title: Text, extent: Text, state: Text }
pub data ScribeRow { leaf: Size, scribe: Text, extent: Text }

pub data LeafRow {
  leaf: Size,
  folio: Int?,
  place: Text,
  number: Text,
  status: Text,
  mate: Text,
  marks: Text,
}

pub LacunaRow is fields.Fields
pub TextRow is fields.Fields
pub ScribeRow is fields.Fields
pub LeafRow is fields.Fields

pub fn lacunae(survey: Survey) -> List<LacunaRow> {
  List.filled_by(survey.lacunae.size, id => {
    lacuna = survey.lacunae[id]
    LacunaRow {
      id,
      leaf: lacuna.leaf,
      location: text_checks.locate(lacuna, survey),
      text: text_checks.tell_text(lacuna, survey),
      missing: if lacuna.verdict is :runs_on | :supplied and not lacuna.titles().is_empty() {
        "none"
      } else {
        lacuna.missing.map(count => discrepancy.leaves(count)) else "unknown"
      },
      lost: lacuna.lost,
      verdict: lacuna.verdict,
    }
  })
}

pub fn texts(survey: Survey) -> List<TextRow> {
  survey.titles.map(title => {
    passages = survey.passages.filter(passage => passage.title == title)
    TextRow {
      leaf: passages[0].from.leaf,
      title,
      extent: passages.map(passage => survey.cite_passage(passage)).join(", "),
      state: state_of(title, survey),
    }
  })
}

// Says how much of a text is there, as in "Begins imperfectly, 2 gaps".
fn state_of(title: Str, survey: Survey) -> Text {
  passages = survey.passages.filter(passage => passage.title == title)
  own = survey.lacunae.filter(lacuna => lacuna.titles().has(title))
  lacks_before = passages.map(passage => lacks_text_at(passage.from, passage.opening, own))
  lacks_after = passages.map(passage => lacks_text_at(passage.to, passage.closing, own))
  gaps = List
    .filled_by(passages.size - 1, at => lacks_after[at] or lacks_before[at + 1])
    .count(is_gap => is_gap)

  are_replacements = passages
    .flat_map(passage => reading.leaves_of(passage, survey.passages, survey.leaves))
    .map(at => survey.leaves[at].status == :replacement)
  supplied = if are_replacements.has(false) { "partly supplied" } else { "wholly supplied" }

  var parts = List<Text>()
  if lacks_before[0] { parts.push("begins imperfectly") }
  if gaps > 0 { parts.push(gaps.with_noun("gap", "gaps")) }
  if lacks_after[passages.size - 1] { parts.push("ends imperfectly") }
  if passages.any(it => it.opening is none or it.closing is none) { parts.push("not fully marked") }
  for lacuna in own {
    if lacuna.verdict == :supplied { parts.push_unique(supplied) }
    if lacuna.verdict == :runs_on { parts.push_unique("runs across a loss") }
  }

  if are_replacements.has(true) { parts.push_unique(supplied) }
  if parts.is_empty() { "complete" } else { parts.join(", ") }
}

// Whether a passage's mark borders a gap that hasn't been replaced.
fn lacks_text_at(point: Point, mark: Mark?, found: [Lacuna]) -> Bool {
  placed = PlacedMark { leaf: point.leaf, mark: mark else return false }
  found.any(it => it.verdict != :supplied and (it.broken == placed or it.resumed == placed))
}

pub fn scribes(survey: Survey) -> List<ScribeRow> {
  survey.scribes.map(scribe => {
    stints = survey.stints.filter(stint => stint.scribe == scribe)
    extent = stints.map(stint => survey.cite_span(stint.from, stint.to)).join(", ")
    ScribeRow { leaf: stints[0].from.leaf, scribe, extent }
  })
}

pub fn leaves(survey: Survey) -> List<LeafRow> {
  List.filled_by(survey.leaves.size, at => {
    leaf = survey.leaves[at]
    LeafRow {
      leaf: at,
      folio: if leaf.status.survives { survey.folios[at] } else { none },
      place: survey.cite_place(at),
      number: if leaf.status.survives { leaf.number } else { "" },
      status: leaf.status.label,
      mate: survey.mate_of(at).map(mate => survey.cite_place(mate)) else "single",
      marks: leaf.marks.map(mark => "{mark.name} {mark.event.verb}").join("; "),
    }
  })
}
