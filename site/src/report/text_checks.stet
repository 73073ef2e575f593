// Discrepancies between the texts and the leaves, and among the texts' own marks.
import ../rules/gap_rules
import ../rules/lacunae { Lacuna }
import ../rules/leaf { GapKey }
import ../rules/reading { Passage, PlacedMark }
import ../rules/survey { Survey }
import ./cite
import ./discrepancy { Discrepancy, Evidence, key_for, leaves, leaves_are }
import ./findings { Finding }

part proofs/text_checks

// Whether a discrepancy is about this lacuna. Its key has the lacuna's figures and its marks' ids,
// so an explanation of it lapses when they change.
pub spec fn is_query_of(found: Discrepancy, lacuna: Lacuna, survey: Survey) -> Bool {
  survey.order.get(lacuna.leaf) == found.leaf
    and found.topic == :text
    and found.key.subject == (lacuna.titles().first() else "")
    and found.key.finding == "{lacuna.verdict.name} {lacuna.lost} {lacuna.missing else 0}"
    and is_key_of(found.key.gap, lacuna)
}

// Whether a key names just this lacuna's marks. There's none if it has no mark, or one has no id.
spec fn is_key_of(key: GapKey?, lacuna: Lacuna) -> Bool {
  marks = [lacuna.broken, lacuna.resumed].filter_map(placed => placed)
  is_named = not marks.is_empty() and marks.all(placed => placed.mark.id is not none)
  match key {
    some(gap) => is_named
      and gap.ids == marks.filter_map(placed => placed.mark.id)
      and gap.intact == lacuna.intact
    none => not is_named
  }
}

// Whether each gap or loss that's queried is among these discrepancies.
pub spec fn list_every_query(all: [Discrepancy], survey: Survey) -> Bool {
  every lacuna in survey.lacunae {
    lacuna.verdict.is_settled or any found in all { is_query_of(found, lacuna, survey) }
  }
}

// Whether each text is queried wherever it has lost a leaf, with no break and no replacement.
pub spec fn query_every_text_at_its_loss(all: [Discrepancy], survey: Survey) -> Bool {
  every passage in survey.passages {
    every at, folio in survey.read_folios {
      if gap_rules.has_lost(passage, at, survey.as_read)
          and not gap_rules.is_made_good(at, survey.as_read) {
        any found in all {
          found.key.subject == passage.title
            and survey.turns.get(found.leaf) is some(turn)
            and survey.read_folios.get(turn) == folio
        }
      }
    }
  }
}

pub fn find(survey: Survey) -> List<Discrepancy> {
  claim list_every_query(result, survey) and query_every_text_at_its_loss(result, survey)
  claim result.size >= survey.lacunae.count(lacuna => not lacuna.verdict.is_settled)

  all = survey.lacunae.filter_map(lacuna => from_lacuna(lacuna, locate(lacuna, survey), survey))
    + other_crossings(survey)
    + survey.passages.filter_map(passage => unfinished(passage, survey))
    + odd_starts(survey)
  proof crossings_cover_every_loss(all, survey)
  all
}

// A text is queried at its loss even if the lacuna there names another.
fn other_crossings(survey: Survey) -> List<Discrepancy> {
  claim every loss in survey.crossings {
    survey.lacunae.has(loss)
      or loss.verdict.is_settled
      or any found in result { is_query_of(found, loss, survey) }
  }

  others = survey.crossings.filter(loss => not survey.lacunae.has(loss))
  others.filter_map(loss => from_lacuna(loss, cite.loss(survey, loss.leaf), survey))
}

// What the text does at a lacuna, as in "Gísla saga breaks off at 10v and resumes at 11r".
pub fn tell_text(lacuna: Lacuna, survey: Survey) -> Text {
  match (lacuna.broken, lacuna.resumed) {
    (some(broken), some(resumed)) => {
      subject = if broken.mark.name == resumed.mark.name { "" } else { "{resumed.mark.name} " }
      "{broken.mark.name} {tell(broken, survey)} and {subject}{tell(resumed, survey)}"
    }
    (some(only), none) | (none, some(only)) => "{only.mark.name} {tell(only, survey)}"
    (none, none) => lacuna.within.map(title => "{title} has no break") else "No text is recorded"
  }
}

fn tell(placed: PlacedMark, survey: Survey) -> Text {
  "{placed.mark.event.verb} at {cite.point(survey, placed.point())}"
}

pub fn locate(lacuna: Lacuna, survey: Survey) -> Text {
  proved require survey.lacunae.has(lacuna)

  if lacuna.lost == 0 { return "at {cite.leaf(survey, survey.order[lacuna.leaf])}" }
  survey.runs_of(lacuna).map(run => cite.loss(survey, run.from)).join(" and ")
}

fn from_lacuna(lacuna: Lacuna, location: Str, survey: Survey) -> Discrepancy? {
  claim (result is none) == lacuna.verdict.is_settled
  claim if result is some(found) { is_query_of(found, lacuna, survey) }

  subject = lacuna.broken?.mark.name else (lacuna.resumed?.mark.name else (lacuna.within else ""))
  (lost, missing) = (lacuna.lost, lacuna.missing else 0)
  lacking = "{who_lacks(lacuna, subject)} text for about {leaves(missing)}"
  (title, advice) = match lacuna.verdict {
    :agrees | :unestimated | :supplied => return none
    :partly_supplied => (
      "Only part of the gap in {subject} is replaced",
      "Some of its lost leaves have no replacement beside them. Check whether their text is supplied elsewhere in the gap.",
    )
    :no_loss => ("{subject} has a gap, but no leaf is lost", where_to_look(lacuna, survey))
    :away_from_loss => (
      "The gap in {subject} doesn't meet the lost leaves",
      "A loss breaks a text at the foot of the verso before it, and the text picks up at the top of the next recto. Check the marks, and the leaves between them.",
    )
    :too_few_lost => (
      "{lacking}, but only {leaves_are(lost)} lost",
      "Look for signs of another loss here, or check the estimate.",
    )
    :too_many_lost => (
      "{lacking}, but {leaves_are(lost)} lost",
      "The other leaves may have been blank, or have held a text that's now wholly lost.",
    )
    :runs_on => (
      "{leaves_are(lost)} lost, but {subject} has no break",
      "Read across the join. If nothing is missing, the scribe cancelled what was cut out.",
    )
    :outside_texts => (
      "{leaves_are(lost)} lost where no text is recorded",
      "What's gone may have been blank, or have held a text that's now wholly lost.",
    )
  }

  evidence: Evidence = if lacuna.borders().is_empty() { :leaf } else { :gap(lacuna) }
  key = key_for(:lacuna(lacuna.verdict, lost, lacuna.missing), subject: subject, evidence: evidence)
  Discrepancy {
    leaf: survey.order[lacuna.leaf],
    topic: :text,
    key,
    evidence,
    location,
    title,
    advice,
  }
}

// One gap can take the end of a text and the start of the next.
fn who_lacks(lacuna: Lacuna, subject: Str) -> Text {
  next = lacuna.resumed?.mark.name else subject
  if next == subject { "{subject} lacks" } else { "{subject} and {next} lack" }
}

// A whole sheet can go without leaving a trace, but only from the middle of a gathering, or from
// between two.
fn where_to_look(lacuna: Lacuna, survey: Survey) -> Text {
  otherwise = "the scribe stopped here, or copied from a defective book."
  if lacuna.broken is none and lacuna.leaf == 0 {
    return "Leaves may be gone from the front. Otherwise {otherwise}"
  }

  turn = if lacuna.broken is none { lacuna.leaf - 1 } else { lacuna.leaf }
  (before, after) = (survey.order[turn], survey.order.get(turn + 1))
  mark = lacuna.broken?.mark else lacuna.resumed?.mark
  is_at_edge = mark?.side == if lacuna.broken is none { :recto } else { :verso }
  if is_at_edge and after is not none and survey.mate_of(before) == after {
    "This is the middle of a gathering, where a sheet can fall out and leave no trace. Otherwise {otherwise}"
  } else if is_at_edge
      and after.map(at => survey.places[at].gathering) != survey.places[before].gathering {
    "A gathering ends here, so a whole one may be gone, or an outer sheet. Otherwise {otherwise}"
  } else {
    "Look for a stub. Otherwise {otherwise}"
  }
}

// Queries a passage that has only one of its two marks.
fn unfinished(passage: Passage, survey: Survey) -> Discrepancy? {
  match (passage.opening, passage.closing) {
    (none, some(stop)) => at_mark(
      stop,
      :no_start,
      "{passage.title} stops, but its start isn't marked",
      "Mark where it begins or resumes.",
      survey,
    )
    (some(start), none) => at_mark(
      start,
      :no_end,
      "{passage.title} starts, but its end isn't marked",
      "Mark where it ends or breaks off.",
      survey,
    )
    else => none
  }
}

// Both queries about one start go before any about the next.
fn odd_starts(survey: Survey) -> List<Discrepancy> {
  var found = List<Discrepancy>(), stops_ahead = List<PlacedMark>()
  for index, passage in survey.passages {
    start = passage.opening else continue
    stops_ahead.retain(stop => reading.is_read_before(start, stop, survey.marks))
    if missing_break(start, survey.passages[..index], survey) is some(query) { found.push(query) }
    if overlap(passage, stops_ahead, survey) is some(query) { found.push(query) }
    if passage.closing is some(stop) { stops_ahead.push(stop) }
  }

  found
}

// Queries a resumption, unless its text's last passage broke off.
fn missing_break(start: PlacedMark, earlier: [Passage], survey: Survey) -> Discrepancy? {
  if start.mark.event != :resumes { return none }
  previous = earlier.last_where(it => it.title == start.mark.name)
  if previous?.closing?.mark.event == :breaks_off { return none }
  at_mark(
    start,
    :no_break,
    "{start.mark.name} resumes, but hasn't broken off",
    "Mark the break. If it comes later in the book, the gatherings may be bound out of order.",
    survey,
  )
}

// Queries a passage that starts while others are running, and have yet to reach these stops.
fn overlap(passage: Passage, stops_ahead: [PlacedMark], survey: Survey) -> Discrepancy? {
  if stops_ahead.is_empty() or may_interrupt(passage, survey) { return none }
  other = survey.titles.first_where(title => stops_ahead.any(stop => stop.mark.name == title))
    else panic("every text is listed")
  at_mark(
    try passage.opening,
    :overlap,
    "{passage.title} starts in the middle of {other}",
    "Check the two texts' leaves and lines, or mark where the first breaks off.",
    survey,
  )
}

// A passage that's all on inserted leaves claims none of the leaves of the text around it. Until
// its stop is marked, how far it runs is a guess, so only its first leaf is held against it.
fn may_interrupt(passage: Passage, survey: Survey) -> Bool {
  if passage.closing is none { return survey.as_read[passage.from.leaf].status == :inserted }
  passage.is_all_inserted(survey.as_read)
}

fn at_mark(
  placed: PlacedMark,
  finding: Finding,
  title: Str,
  advice: Str,
  survey: Survey,
) -> Discrepancy {
  leaf = survey.order[placed.leaf]
  evidence = Evidence.mark(placed)
  key = key_for(finding, subject: placed.mark.name, evidence: evidence)
  location = "at {cite.leaf(survey, leaf)}"
  Discrepancy { leaf, topic: :text, key, evidence, location, title, advice }
}
