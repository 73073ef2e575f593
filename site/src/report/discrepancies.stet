// The list of discrepancies to examine.
import ../rules/leaf { DiscrepancyKey, Explanation, MarkKey }
import ../rules/manuscript { Manuscript }
import ../rules/survey { Survey }
import ./cite
import ./discrepancy { Discrepancy }
import ./leaf_checks
import ./text_checks

// They're in reading order, and have any explanations that the cataloger has given.
pub fn find(survey: Survey) -> List<Discrepancy> {
  claim text_checks.list_every_query(result, survey) and leaf_checks.list_every_slip(result, survey)
  claim text_checks.query_every_text_at_its_loss(result, survey)
  claim every at in 1..result.size {
    survey.turns[result[at - 1].leaf] <= survey.turns[result[at].leaf]
  }

  // Nothing is set aside unless the cataloger has explained that very finding, at that leaf and
  // gap or mark.
  claim every found in result { has_its_explanation(found, survey) }

  var all = text_checks.find(survey) + leaf_checks.find(survey)
  tell_apart(edit all, survey)
  for edit found in all {
    given = survey.leaves[found.leaf].explanations
    found.explanation = given.first_where(it => it.covers(found.key))?.text
  }

  all.sorted_by(found => survey.turns[found.leaf])
}

// Records the cataloger's answer to one of the book's discrepancies. A blank one withdraws it.
pub fn explain(edit book: Manuscript, found: Discrepancy, text: Str) {
  (places, order) = (book.places(), book.order())
  var key = copy found.key

  // A gap's explanation names its marks by their ids, which they may not have yet.
  if found.evidence is :gap(gap) and not text.is_empty() {
    var ids = List<Size?>()
    for placed in gap.borders() {
      place = places[order[placed.leaf]]
      book.identify_marks(place)
      ids.push(book.leaf_at(place).marks[placed.index].id)
    }

    key.gap = discrepancy.gap_key(gap, ids)
  }

  book.explain(places[found.leaf], key, text)
}

// Where a leaf has the same finding twice, each says which mark it's about, and those at the same
// kind of mark are counted.
fn tell_apart(edit all: List<Discrepancy>, survey: Survey) {
  claim all.size == old all.size
  claim every at, found in all {
    was = old all[at]
    found == Discrepancy { ..was, key: found.key, location: found.location }
      and found.key == DiscrepancyKey { ..was.key, mark: found.key.mark }
      and found.key.mark?.event == was.key.mark?.event
      and found.key.mark?.side == was.key.mark?.side
  }

  for at in 0..all.size {
    (some(placed), some(mark)) = (all[at].evidence.own_mark(), all[at].key.mark) else continue
    if all.count(it => are_alike(it, all[at])) == 1 { continue }
    repeat = all[..at].count(it => {
      are_alike(it, all[at]) and it.key.mark?.event == mark.event and it.key.mark?.side == mark.side
    })

    all[at].key.mark = MarkKey { ..mark, repeat }
    all[at].location = "where it {mark.event.verb} at {cite.point(survey, placed.point())}"
  }
}

fn are_alike(a: Discrepancy, b: Discrepancy) -> Bool {
  a.leaf == b.leaf and a.key.finding == b.key.finding and a.key.subject == b.key.subject
}

spec fn has_its_explanation(found: Discrepancy, survey: Survey) -> Bool {
  leaf = survey.leaves.get(found.leaf) else return false
  match found.explanation {
    some(text) => any given in leaf.explanations {
      is_about(given, found.key) and given.text == text
    }
    none => every given in leaf.explanations { not is_about(given, found.key) }
  }
}

spec fn is_about(given: Explanation, key: DiscrepancyKey) -> Bool {
  (given.finding, given.subject) == (key.finding, key.subject)
    and if given.gap is some(gap) {
      key.gap?.ids == gap.ids and key.gap?.intact == gap.intact
    } else if given.mark is some(mark) {
      key.mark?.event == mark.event
        and key.mark?.side == mark.side
        and key.mark?.repeat == mark.repeat
    }
}
