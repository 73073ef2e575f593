// Something in the evidence that doesn't add up, put into words for the cataloger.
import ../rules/leaf { Explanation, GapKey, Mark, MarkKey }
import ../rules/reading { PlacedMark }

pub table Topic | label: Str {
  text          | "Text"
  numbers       | "Numbering"
  structure     | "Structure"
}

// `leaf` is a position among all the leaves as bound, and `location` says where that is. `finding`
// names the kind of problem with its figures, and `subject` is the text that it concerns, if any.
// Neither mentions a folio, so they stay the same when leaves are added elsewhere. `mark` is the
// one on that leaf that it's about, and `repeat` is as in a MarkKey. If it's about a gap, `borders`
// has that gap's marks, and `intact` counts the original leaves that survive in it.
pub data Discrepancy {
  leaf: Size,
  topic: Topic,
  finding: Text,
  subject: Text = "",
  mark: Mark? = none,
  repeat: Size = 0,
  borders: List<PlacedMark> = [],
  intact: Size = 0,
  location: Text,
  title: Text,
  advice: Text,
  explanation: Text? = none,
}

pub fn Discrepancy.mark_key(self) -> MarkKey? {
  @mark.map(it => MarkKey { event: it.event, side: it.side, repeat: @repeat })
}

// It has none until each of its gap's marks has an id.
fn Discrepancy.gap_key(self) -> GapKey? {
  if @borders.is_empty() or @borders.any(placed => placed.mark.id is none) { return none }
  GapKey { ids: @borders.filter_map(placed => placed.mark.id), intact: @intact }
}

// What's kept on its leaf when the cataloger explains it.
pub fn Discrepancy.answer(self, text: Str) -> Explanation {
  Explanation { finding: @finding, subject: @subject, text, mark: @mark_key(), gap: @gap_key() }
}

pub fn leaves(count: Int) -> Text { count.with_noun("leaf", "leaves") }

// Gives "1 leaf is" or "2 leaves are".
pub fn leaves_are(count: Int) -> Text { count.with_noun("leaf is", "leaves are") }
