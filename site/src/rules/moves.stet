// Moving a leaf that was entered in the wrong place.
import ./gathering { Gathering }
import ./manuscript { Place }

pub table Beside | label: Str {
  before         | "Just before"
  after          | "Just after"
}

// Why a leaf can't be moved where it's wanted.
pub table Obstacle | reason: Str {
  itself           | "A leaf can't go before or after itself."
  mate             | "A leaf can't leave its mate in another gathering. Separate them first."
  fold             | "Its fold would cross another there. Separate it from its mate first."
}

// Moves the leaf at `place` beside the one at `other`, and returns where it then is. A gathering
// goes with its last leaf.
pub fn move(edit gatherings: List<Gathering>, place: Place, beside: Beside, other: Place) -> Place {
  if other == place { fail Obstacle.itself }
  at = if beside == :after { other.leaf + 1 } else { other.leaf }
  if other.gathering == place.gathering {
    to = if place.leaf < at { at - 1 } else { at }
    if to != place.leaf and not gatherings[place.gathering].move(place.leaf, to) {
      fail Obstacle.fold
    }

    return Place { ..place, leaf: to }
  }

  if gatherings[place.gathering].mate_of(place.leaf) is not none { fail Obstacle.mate }
  leaf = copy gatherings[place.gathering].leaves[place.leaf]
  gatherings[other.gathering].insert(at, leaf)
  if gatherings[place.gathering].leaves.size > 1 {
    gatherings[place.gathering].remove(place.leaf)
  } else {
    gatherings.remove(place.gathering)
    if place.gathering < other.gathering {
      return Place { gathering: other.gathering - 1, leaf: at }
    }
  }

  Place { ..other, leaf: at }
}
