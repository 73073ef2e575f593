// A plain model of which leaves each scribe wrote, to check the warning that a move gives.
import ./manuscript { Manuscript }
import ./moves { Beside }
import ./place { Place }

// Each surviving leaf's scribes, by its note. They're found by walking through the book as it's
// read.
fn hands(book: Manuscript) -> Map<Text, List<Text>> {
  leaves = book.leaves()
  var found = Map<Text, List<Text>>(), writing: List<Text> = []
  for leaf in book.order().map(at => leaves[at]).filter(it => it.status.survives) {
    changes = leaf.marks
      .filter(mark => mark.event == :new_scribe)
      .sorted_by(mark => (Int(mark.side), mark.line else 1))
    if changes.any(mark => mark.side == :recto and (mark.line else 1) == 1) { writing = [] }
    for mark in changes { writing.push_unique(mark.name) }
    found[leaf.note] = writing.sorted()
    if changes.last() is some(mark) { writing = [mark.name] }
  }

  found
}

// The present folios of the leaves that have other scribes once this move has been made.
pub fn given_away(take book: Manuscript, place: Place, beside: Beside, other: Place) -> List<Int> {
  var folio = 0
  for own in book.places() {
    if book.leaf_at(own).status.survives { folio += 1 }
    book.set_note(own, "{folio}")
  }

  before = hands(book)
  _ = book.move_leaf(place, beside, other) catch _ { return [] }
  after = hands(book)
  List.filled_by(folio, at => at + 1).filter(it => before.get("{it}") != after.get("{it}"))
}
