// Something in the evidence that doesn't add up, put into words for the cataloger.
import ../rules/leaf { Explanation, Mark, MarkKey }

pub table Topic | label: Str {
  text          | "Text"
  numbers       | "Numbering"
  structure     | "Structure"
}

// `leaf` is a position among all the leaves as bound, and `location` says where that is. `finding`
// names the kind of problem with its figures, and `subject` is the text that it concerns, if any.
// Neither mentions a folio, so they stay the same when leaves are added elsewhere. `mark` is the
// one on that leaf that it's about, and `repeat` is as in a MarkKey.
pub data Discrepancy {
  leaf: Size,
  topic: Topic,
  finding: Text,
  subject: Text = "",
  mark: Mark? = none,
  repeat: Size = 0,
  location: Text,
  title: Text,
  advice: Text,
  explanation: Text? = none,
}

// What's kept on its leaf when the cataloger explains it.
pub fn Discrepancy.answer(self, text: Str) -> Explanation {
  key = @mark.map(it => MarkKey { event: it.event, side: it.side, repeat: @repeat })
  Explanation { finding: @finding, subject: @subject, text, mark: key }
}

pub fn leaves(count: Int) -> Text { count.with_noun("leaf", "leaves") }

// Gives "1 leaf is" or "2 leaves are".
pub fn leaves_are(count: Int) -> Text { count.with_noun("leaf is", "leaves are") }
