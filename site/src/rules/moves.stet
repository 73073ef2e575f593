// Moving a leaf that was entered in the wrong place.
import ./gathering { Gathering, has_moved_leaf, has_new_leaf, lacks_only, would_cross }
import ./place { Place }

pub table Beside | label: Str {
  before         | "Just before"
  after          | "Just after"
}

// Why a leaf can't be moved where it's wanted.
pub table Obstacle | reason: Str {
  itself           | "A leaf can't go before or after itself."
  mate             | "A leaf can't leave its mate in another gathering. Separate them first."
  fold             | "Its fold would cross another there. Separate it from its mate first."
}

// Where a leaf goes in the gathering of `other`. That's after this many leaves, apart from itself.
spec fn landing(place: Place, beside: Beside, other: Place) -> Int {
  own = if place.gathering == other.gathering and place.leaf < other.leaf { 1 } else { 0 }
  other.leaf - own + if beside == :after { 1 } else { 0 }
}

// Whether a leaf already stands there, in its own gathering.
pub spec fn stands_there(place: Place, beside: Beside, other: Place) -> Bool {
  place.gathering == other.gathering
    and place.leaf == if beside == :after { other.leaf + 1 } else { other.leaf - 1 }
}

pub spec fn is_barred(gatherings: [Gathering], place: Place, beside: Beside, other: Place) -> Bool {
  own = gatherings.get(place.gathering) else return true
  if other.gathering != place.gathering { return own.mate_of(place.leaf) is not none }
  other == place or would_cross(own, place.leaf, landing(place, beside, other))
}

// Whether `after` is `before` with the leaf at `place` moved beside `other`, so that it's at `to`.
// Every leaf is otherwise the same, and in the same gathering, order and pair.
pub spec fn has_moved(
  after: [Gathering],
  before: [Gathering],
  place: Place,
  beside: Beside,
  other: Place,
  to: Place,
) -> Bool {
  source = before.get(place.gathering) else return false
  target = before.get(other.gathering) else return false
  leaf = source.leaves.get(place.leaf) else return false
  joined = after.get(to.gathering) else return false
  rest = before.with_item_at(other.gathering, joined)
  to.leaf == landing(place, beside, other)
    and if other.gathering == place.gathering {
      to.gathering == other.gathering
        and after == rest
        and has_moved_leaf(joined, source, place.leaf, to.leaf)
    } else if source.leaves.size == 1 {
      to.gathering == other.gathering - (if place.gathering < other.gathering { 1 } else { 0 })
        and after == rest.without(place.gathering)
        and has_new_leaf(joined, target, to.leaf, leaf)
    } else {
      to.gathering == other.gathering
        and after.get(place.gathering) is some(left)
        and after == rest.with_item_at(place.gathering, left)
        and has_new_leaf(joined, target, to.leaf, leaf)
        and lacks_only(left, source, place.leaf)
    }
}

// Moves the leaf at `place` beside the one at `other`, and returns where it then is. A gathering
// goes with its last leaf.
pub fn move(edit gatherings: List<Gathering>, place: Place, beside: Beside, other: Place) -> Place {
  proved require every given in [place, other] {
    given.gathering < gatherings.size and given.leaf < gatherings[given.gathering].leaves.size
  }

  claim fails == is_barred(old gatherings, place, beside, other)
  claim if succeeds {
    has_moved(gatherings, old gatherings, place, beside, other, result)
  }

  if other == place { fail Obstacle.itself }
  at = if beside == :after { other.leaf + 1 } else { other.leaf }
  if other.gathering == place.gathering {
    to = if place.leaf < at { at - 1 } else { at }
    if to != place.leaf and not gatherings[place.gathering].move(place.leaf, to) {
      fail Obstacle.fold
    }

    return Place { ..place, leaf: to }
  }

  if gatherings[place.gathering].mate_of(place.leaf) is not none { fail Obstacle.mate }
  leaf = copy gatherings[place.gathering].leaves[place.leaf]
  gatherings[other.gathering].insert(at, leaf)
  if gatherings[place.gathering].leaves.size > 1 {
    gatherings[place.gathering].remove(place.leaf)
  } else {
    gatherings.remove(place.gathering)
    if place.gathering < other.gathering {
      return Place { gathering: other.gathering - 1, leaf: at }
    }
  }

  Place { ..other, leaf: at }
}
