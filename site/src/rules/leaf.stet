// One physical leaf, and what a cataloger has seen on it.
//
// A text is tied to its leaf by being stored in it. Nothing refers to a leaf by the number that's
// written on it, so that number can be wrong, repeated or missing without harm.
import json { Json }

// A cancelled leaf was cut out before it was written, so no text went with it. A replacement was
// inserted to supply the text of a lost leaf.
pub table Status | label: Str    | is_original: Bool | survives: Bool {
  original       | "Original"    | true              | true
  lost           | "Lost"        | true              | false
  cancelled      | "Cancelled"   | true              | false
  inserted       | "Inserted"    | false             | true
  replacement    | "Replacement" | false             | true
}

pub table Side | label: Str | letter: Str {
  recto        | "Recto"    | "r"
  verso        | "Verso"    | "v"
}

// What happens at a mark. A mark that `borders_gap` has text missing before or after it.
pub table Event | verb: Str            | opens: Bool | closes: Bool | borders_gap: Bool {
  begins        | "begins"             | true        | false        | false
  begins_midway | "begins imperfectly" | true        | false        | true
  breaks_off    | "breaks off"         | false       | true         | true
  resumes       | "resumes"            | true        | false        | true
  ends          | "ends"               | false       | true         | false
  new_scribe    | "starts writing"     | false       | false        | false
}

pub type Line = Int where 1 <= it <= 999, "Give a line from 1 to 999."
pub type Estimate = Int where 1 <= it <= 999, "Give a number of leaves from 1 to 999."

// `name` is a text's title, or a scribe's name. `missing` is how many leaves the cataloger thinks
// the absent text would fill, and `words` quotes the manuscript at this point. A mark gets an `id`
// when its gap is explained, and loses it if it's given another leaf, side, kind or text.
pub data Mark {
  event: Event,
  name: Text,
  side: Side = :recto,
  line: Line? = none,
  missing: Estimate? = none,
  words: Text = "",
  id: Size? = none,
}

// Which of a text's marks on a leaf a discrepancy is about. It has no line, so that one can be
// added later. `repeat` counts the earlier discrepancies that are alike in all else.
pub data MarkKey { event: Event, side: Side, repeat: Size }

// Which gap a discrepancy is about: its marks' ids, and how many original leaves survive in it.
pub data GapKey { ids: List<Size>, intact: Size }

// Which of a leaf's discrepancies an explanation is for. `finding` is the kind of problem with its
// figures, as report/findings.stet spells it, and `subject` is the text that it concerns, if any.
pub data DiscrepancyKey {
  finding: Text,
  subject: Text = "",
  mark: MarkKey? = none,
  gap: GapKey? = none,
}

// The cataloger's answer to a discrepancy, as it's saved on its leaf. The fields beside `text` are
// those of the discrepancy's key.
pub data Explanation {
  finding: Text,
  subject: Text,
  text: Text,
  mark: MarkKey? = none,
  gap: GapKey? = none,
}

pub fn Explanation.new(key: DiscrepancyKey, text: Str) -> Explanation {
  Explanation { finding: key.finding, subject: key.subject, text, mark: key.mark, gap: key.gap }
}

// An explanation goes by its gap, or else by its mark. Older saved work names no gaps, and the
// oldest no marks either. Its explanations hold for any.
pub fn Explanation.covers(self, key: DiscrepancyKey) -> Bool {
  if @finding != key.finding or @subject != key.subject { return false }
  if @gap is none { @mark is none or @mark == key.mark } else { @gap == key.gap }
}

pub data Leaf {
  status: Status = :original,
  number: Text = "",
  marks: List<Mark> = [],
  note: Text = "",
  explanations: List<Explanation> = [],
} where status.survives or marks.is_empty(), "a leaf that's gone can't have text on it"

pub Leaf is Json
