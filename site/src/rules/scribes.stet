// Finds which leaves each scribe wrote.
import ./leaf { Leaf, Line }
import ./manuscript { Manuscript }
import ./moves { Beside }
import ./order
import ./place { Place }
import ./reading { PlacedMark, Point }

// One scribe's work, from where that hand takes over until the next one does.
pub data Stint { scribe: Text, from: Point, to: Point }

pub fn stints(leaves: [Leaf]) -> List<Stint> {
  changes = changes_of_hand(leaves)
  var found = List<Stint>()
  for index, change in changes {
    from = change.point()
    to = match changes.get(index + 1) {
      some(next) => just_before(next.point(), from, leaves)
      none => reading.last_page(leaves)
    }

    found.push(Stint { scribe: change.mark.name, from, to })
  }

  found
}

// A change that has no line is at the top of its page.
fn changes_of_hand(leaves: [Leaf]) -> List<PlacedMark> {
  var changes = List<PlacedMark>()
  for at, leaf in leaves {
    for index, mark in leaf.marks {
      if mark.event == :new_scribe { changes.push(PlacedMark { leaf: at, index, mark }) }
    }
  }

  changes.sorted_by(change => (change.point().page(), change.mark.line else 1))
}

// Where a stint that began at `from` stops, if the next hand starts at `next`.
fn just_before(next: Point, from: Point, leaves: [Leaf]) -> Point {
  line = next.line else 1
  if next.page() == from.page() and line == (from.line else 1) { return from }
  if line > 1 { return Point { ..next, line: Line.of(line - 1) } }
  if next.side == :verso { return Point { leaf: next.leaf, side: :recto } }
  reading.last_page(leaves[..next.leaf])
}

// Each scribe's name, in the order that they first appear.
pub fn names(all: [Stint]) -> List<Text> {
  var found = List<Text>()
  for stint in all { found.push_unique(stint.scribe) }
  found
}

// The positions of the surviving leaves that would have other scribes after a move. There are none
// if it would be refused.
pub fn changed_by_move(book: Manuscript, place: Place, beside: Beside, other: Place) -> List<Size> {
  require book.has(place) and book.has(other)
  claim if moves.is_barred(book.gatherings, place, beside, other) { result.is_empty() }

  var moved = copy book
  to = moved.move_leaf(place, beside, other) catch _ { return [] }
  before = of_each_leaf(book)

  // The leaf's scribes are put back in its old place, so that the two lists run in step.
  var after = of_each_leaf(moved)
  own = after.remove(moved.start_of(to.gathering) + to.leaf)
  after.insert(book.start_of(place.gathering) + place.leaf, own)
  order.as_bound(before.size).filter(at => before[at] != after[at])
}

// Each leaf's scribes, by its position. A leaf that's gone has none.
fn of_each_leaf(book: Manuscript) -> List<Set<Text>> {
  (leaves, positions) = (book.leaves(), book.order())
  var found = List.filled(leaves.size, Set<Text>())
  for stint in stints(positions.map(at => leaves[at])) {
    for at in positions[stint.from.leaf..stint.to.leaf + 1] {
      if leaves[at].status.survives { found[at].add(stint.scribe) }
    }
  }

  found
}
