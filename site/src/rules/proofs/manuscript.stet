// The lemmas that manuscript.stet uses.
part of manuscript

spec fn leaves_of(gatherings: [Gathering]) -> [Leaf] { gatherings.flat_map(it => it.leaves) }

// Each gathering's leaves, apart from the one at `place`.
spec fn rows_without(gatherings: [Gathering], place: Place) -> [[Leaf]] {
  rows = gatherings.map(it => it.leaves[..])
  row = rows.get(place.gathering) else return rows
  if place.leaf < row.size {
    rows.with_item_at(place.gathering, row.without(place.leaf))
  } else {
    rows
  }
}

proof fn a_place_has_its_position(gatherings: [Gathering], place: Place) {
  require place.gathering < gatherings.size and place.leaf < gatherings[place.gathering].leaves.size
  claim position_in(gatherings, place) < leaves_of(gatherings).size
  claim leaves_of(gatherings).without(position_in(gatherings, place))
    == rows_without(gatherings, place).flat_map(row => row)

  rows = rows_without(gatherings, place)
  prove leaves_of(gatherings) == gatherings[0].leaves + leaves_of(gatherings[1..])
  if place.gathering > 0 {
    later = Place { ..place, gathering: place.gathering - 1 }
    a_place_has_its_position(gatherings[1..], later)
    prove rows[1..] == rows_without(gatherings[1..], later)
  } else {
    flat_map_same(rows[1..], row => row, gatherings[1..], it => it.leaves)
  }
}

proof fn a_move_keeps_the_other_leaves(
  after: [Gathering],
  before: [Gathering],
  place: Place,
  beside: Beside,
  other: Place,
  to: Place,
) {
  require other.gathering < before.size and other.leaf < before[other.gathering].leaves.size
  require other != place and moves.has_moved(after, before, place, beside, other, to)
  claim to.gathering < after.size and to.leaf < after[to.gathering].leaves.size
  claim position_in(after, to) < leaves_of(after).size
    and position_in(before, place) < leaves_of(before).size
  claim leaves_of(after).without(position_in(after, to))
    == leaves_of(before).without(position_in(before, place))

  a_place_has_its_position(after, to)
  a_place_has_its_position(before, place)
  if other.gathering != place.gathering and before[place.gathering].leaves.size == 1 {
    prove rows_without(after, to) == rows_without(before, place).without(place.gathering)
  } else {
    prove rows_without(after, to) == rows_without(before, place)
  }
}
