// The list of discrepancies to examine.
import ../rules/survey { Survey }
import ./discrepancy { Discrepancy }
import ./leaf_checks
import ./text_checks

// They're in the order of the book, and have any explanations that the cataloger has given.
pub fn find(survey: Survey) -> List<Discrepancy> {
  var all = text_checks.find(survey) + leaf_checks.find(survey)
  for edit found in all {
    found.explanation = survey.leaves[found.leaf].explanations.first_where(given => {
      given.finding == found.finding and given.subject == found.subject
    })?.text
  }

  all.sorted_by(found => found.leaf)
}
