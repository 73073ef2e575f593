// Finds which leaves each scribe wrote.
import ./leaf { Leaf, Line }
import ./reading { PlacedMark, Point }

// One scribe's work, from where that hand takes over until the next one does.
pub data Stint { scribe: Text, from: Point, to: Point }

pub fn stints(leaves: [Leaf]) -> List<Stint> {
  changes = changes_of_hand(leaves)
  var found = List<Stint>()
  for index, change in changes {
    from = change.point()
    to = match changes.get(index + 1) {
      some(next) => just_before(next.point(), from, leaves)
      none => reading.last_page(leaves)
    }

    found.push(Stint { scribe: change.mark.name, from, to })
  }

  found
}

// A change that has no line is at the top of its page.
fn changes_of_hand(leaves: [Leaf]) -> List<PlacedMark> {
  var changes = List<PlacedMark>()
  for at, leaf in leaves {
    for mark in leaf.marks {
      if mark.event == :new_scribe { changes.push(PlacedMark { leaf: at, mark }) }
    }
  }

  changes.sorted_by(change => (change.point().page(), change.mark.line else 1))
}

// Where a stint that began at `from` stops, if the next hand starts at `next`.
fn just_before(next: Point, from: Point, leaves: [Leaf]) -> Point {
  line = next.line else 1
  if next.page() == from.page() and line == (from.line else 1) { return from }
  if line > 1 { return Point { ..next, line: Line.of(line - 1) } }
  if next.side == :verso { return Point { leaf: next.leaf, side: :recto } }
  reading.last_page(leaves[..next.leaf])
}

// Each scribe's name, in the order that they first appear.
pub fn names(all: [Stint]) -> List<Text> {
  var found = List<Text>()
  for stint in all { found.push_unique(stint.scribe) }
  found
}
