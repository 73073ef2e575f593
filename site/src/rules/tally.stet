// Counting leaves.
import ./leaf { Leaf }

// `lost` includes cancelled leaves, and `inserted` includes replacements.
pub data Tally { original: Size, lost: Size, inserted: Size, surviving: Size }

// Each figure is counted from the leaves, and none is worked out from the others.
pub fn tally(leaves: [Leaf]) -> Tally {
  claim result.original - result.lost + result.inserted == result.surviving
  claim result.lost == leaves.count(leaf => leaf.status is :lost | :cancelled)
  claim result.inserted == leaves.count(leaf => leaf.status is :inserted | :replacement)
  claim result.surviving + result.lost == leaves.size

  Tally {
    original: leaves.count(leaf => leaf.status.is_original),
    lost: leaves.count(leaf => not leaf.status.survives),
    inserted: leaves.count(leaf => not leaf.status.is_original),
    surviving: leaves.count(leaf => leaf.status.survives),
  }
}

// For each leaf, how many surviving leaves there are up to and including it. That's a surviving
// leaf's folio, by which it's cited. A leaf that's gone gets the folio of the one that it follows.
pub fn count_folios(leaves: [Leaf]) -> List<Size> {
  claim result.size == leaves.size
  claim every at, folio in result {
    folio == leaves[..at + 1].count(leaf => leaf.status.survives)
  }

  var folios = List<Size>(), count = 0
  for leaf in leaves {
    if leaf.status.survives { count += 1 }
    folios.push(count)
  }

  folios
}

test "a cancelled leaf counts as lost, and a replacement as inserted" {
  statuses = [leaf.Status.lost, :original, :cancelled, :inserted, :lost, :replacement, :original]
  leaves = statuses.map(status => Leaf { status })
  expect tally(leaves) == Tally { original: 5, lost: 3, inserted: 2, surviving: 4 }
  expect count_folios(leaves) == [0, 1, 1, 2, 2, 3, 4]
}
