// Helpers that the tests of the reports share.
import ../rules/manuscript { Manuscript }
import ../rules/survey { Survey }
import ./description { Description, Rubric }
import ./discrepancies
import ./discrepancy { Discrepancy }
import ./tei

pub fn discrepancies_of(book: Manuscript) -> List<Discrepancy> { discrepancies.find(Survey(book)) }

pub fn entry_of(book: Manuscript) -> Description {
  survey = Survey(book)
  description.describe(survey, discrepancies.find(survey))
}

pub fn part_of(book: Manuscript, rubric: Rubric) -> List<Text> { entry_of(book).part(rubric) }

// The TEI's lines, without their indentation.
pub fn tei_lines(book: Manuscript) -> List<Text> {
  tei.write(Survey(book), entry_of(book)).lines().map(line => Text(line.trim()))
}
