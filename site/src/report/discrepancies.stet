// The list of discrepancies to examine.
import ../rules/leaf { Explanation }
import ../rules/manuscript { Manuscript }
import ../rules/reading { Point }
import ../rules/survey { Survey }
import ./cite
import ./discrepancy { Discrepancy }
import ./leaf_checks
import ./text_checks

// They're in reading order, and have any explanations that the cataloger has given.
pub fn find(survey: Survey) -> List<Discrepancy> {
  claim text_checks.list_every_query(result, survey) and leaf_checks.list_every_slip(result, survey)
  claim text_checks.query_every_text_at_its_loss(result, survey)
  claim every at in 1..result.size {
    survey.turns[result[at - 1].leaf] <= survey.turns[result[at].leaf]
  }

  // Nothing is set aside unless the cataloger has explained that very finding, at that leaf and
  // gap or mark.
  claim every found in result { has_its_explanation(found, survey) }

  var all = text_checks.find(survey) + leaf_checks.find(survey)
  tell_apart(edit all, survey)
  for edit found in all {
    given = survey.leaves[found.leaf].explanations
    found.explanation = given.first_where(it => it.covers(found.answer("")))?.text
  }

  all.sorted_by(found => survey.turns[found.leaf])
}

// Records the cataloger's answer to one of the book's discrepancies. A blank one withdraws it.
pub fn explain(edit book: Manuscript, found: Discrepancy, text: Str) {
  (places, order) = (book.places(), book.order())
  if not text.is_empty() {
    for placed in found.borders { book.identify_marks(places[order[placed.leaf]]) }
  }

  // It's found again, since its gap's marks may have had no ids.
  identified = find(Survey(book))
      .first_where(it => are_alike(it, found) and it.mark_key() == found.mark_key())
    else panic("the book has no such discrepancy")
  book.explain(places[found.leaf], identified.answer(text))
}

// Where a leaf has the same finding twice, each says which mark it's about.
fn tell_apart(edit all: List<Discrepancy>, survey: Survey) {
  claim all.size == old all.size
  claim every at, found in all {
    found == Discrepancy { ..old all[at], repeat: found.repeat, location: found.location }
  }

  plain = copy all
  for at, found in plain {
    mark = found.mark else continue
    if plain.count(it => are_alike(it, found)) == 1 { continue }
    point = Point { leaf: survey.turns[found.leaf], side: mark.side, line: mark.line }
    all[at].location = "where it {mark.event.verb} at {cite.point(survey, point)}"
    all[at].repeat =
      plain[..at].count(it => are_alike(it, found) and it.mark_key() == found.mark_key())
  }
}

fn are_alike(a: Discrepancy, b: Discrepancy) -> Bool {
  a.leaf == b.leaf and a.finding == b.finding and a.subject == b.subject
}

spec fn has_its_explanation(found: Discrepancy, survey: Survey) -> Bool {
  leaf = survey.leaves.get(found.leaf) else return false
  match found.explanation {
    some(text) => any given in leaf.explanations { is_about(given, found) and given.text == text }
    none => every given in leaf.explanations { not is_about(given, found) }
  }
}

spec fn is_about(given: Explanation, found: Discrepancy) -> Bool {
  (given.finding, given.subject) == (found.finding, found.subject)
    and if given.gap is some(gap) {
      gap.intact == found.intact
        and not found.borders.is_empty()
        and found.borders.all(placed => placed.mark.id is not none)
        and gap.ids == found.borders.filter_map(placed => placed.mark.id)
    } else if given.mark is some(key) {
      found.mark?.event == key.event and found.mark?.side == key.side and found.repeat == key.repeat
    }
}
