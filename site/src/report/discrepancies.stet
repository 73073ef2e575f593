// The list of discrepancies to examine.
import ../rules/survey { Survey }
import ./discrepancy { Discrepancy }
import ./leaf_checks
import ./text_checks

// They're in the order of the book.
pub fn find(survey: Survey) -> List<Discrepancy> {
  (text_checks.find(survey) + leaf_checks.find(survey)).sorted_by(found => found.leaf)
}
