// The list of discrepancies to examine.
import ../rules/leaf { Explanation }
import ../rules/survey { Survey }
import ./discrepancy { Discrepancy }
import ./leaf_checks
import ./text_checks

// They're in the order of the book, and have any explanations that the cataloger has given.
pub fn find(survey: Survey) -> List<Discrepancy> {
  claim text_checks.list_every_query(result, survey) and leaf_checks.list_every_slip(result, survey)
  claim text_checks.query_every_text_at_its_loss(result, survey)
  claim every at in 1..result.size { result[at - 1].leaf <= result[at].leaf }

  // Nothing is set aside unless the cataloger has explained that very finding, at that leaf.
  claim every found in result { has_its_explanation(found, survey) }

  var all = text_checks.find(survey) + leaf_checks.find(survey)
  for edit found in all {
    found.explanation = survey.leaves[found.leaf].explanations.first_where(given => {
      given.finding == found.finding and given.subject == found.subject
    })?.text
  }

  all.sorted_by(found => found.leaf)
}

spec fn has_its_explanation(found: Discrepancy, survey: Survey) -> Bool {
  leaf = survey.leaves.get(found.leaf) else return false
  (finding, subject) = (found.finding, found.subject)
  match found.explanation {
    some(text) => leaf.explanations.has(Explanation { finding, subject, text })
    none => every given in leaf.explanations {
      (given.finding, given.subject) != (finding, subject)
    }
  }
}
