// Something in the evidence that doesn't add up, put into words for the cataloger.
import ../rules/lacunae { Lacuna }
import ../rules/leaf { DiscrepancyKey, GapKey, MarkKey }
import ../rules/reading { PlacedMark }
import ./findings { Finding }

pub table Topic | label: Str {
  text          | "Text"
  numbers       | "Numbering"
  structure     | "Structure"
}

// What a discrepancy was found in.
pub type Evidence = leaf | mark(PlacedMark) | gap(Lacuna)

// `leaf` is a position among all the leaves as bound, and `location` says where that is. `key` is
// all that an explanation on that leaf knows it by.
pub data Discrepancy {
  leaf: Size,
  topic: Topic,
  key: DiscrepancyKey,
  evidence: Evidence = :leaf,
  location: Text,
  title: Text,
  advice: Text,
  explanation: Text? = none,
}

// The key of a discrepancy that's the first of its kind on its leaf.
pub fn key_for(finding: Finding, subject: Str = "", evidence: Evidence = :leaf) -> DiscrepancyKey {
  claim result.mark?.event == evidence.own_mark()?.mark.event
    and result.mark?.side == evidence.own_mark()?.mark.side

  DiscrepancyKey {
    finding: finding.spelling(),
    subject,
    mark: evidence.own_mark()
      .map(it => MarkKey { event: it.mark.event, side: it.mark.side, repeat: 0 }),
    gap: if evidence is :gap(gap) {
      gap_key(gap, gap.borders().map(it => it.mark.id))
    } else {
      none
    },
  }
}

// The mark that's on the discrepancy's own leaf. A gap that has a lost leaf is shown there instead.
pub fn Evidence.own_mark(self) -> PlacedMark? {
  match self {
    :leaf => none
    :mark(placed) => placed
    :gap(gap) => if gap.lost == 0 { gap.borders().first() } else { none }
  }
}

// A gap has no key until each of its marks has an id, which it gets when the gap is explained.
pub fn gap_key(gap: Lacuna, ids: [Size?]) -> GapKey? {
  if ids.has(none) { return none }
  GapKey { ids: ids.filter_map(id => id), intact: gap.intact }
}

pub fn leaves(count: Int) -> Text { count.with_noun("leaf", "leaves") }

// Gives "1 leaf is" or "2 leaves are".
pub fn leaves_are(count: Int) -> Text { count.with_noun("leaf is", "leaves are") }
