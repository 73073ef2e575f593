// A gathering: its leaves in order, including those that are gone, and the folds that join them.
import json { Json }
import ./leaf { Leaf }

// One sheet, folded to make the leaves at these two positions.
pub data Fold { first: Size, last: Size }

pub fn Fold.holds(self, at: Int) -> Bool { @first == at or @last == at }

// Whether `inner` lies wholly inside this fold.
pub fn Fold.encloses(self, inner: Fold) -> Bool { @first < inner.first and inner.last < @last }

// Two sheets can share a gathering if one is inside the other, or if they lie side by side.
fn can_coexist(a: Fold, b: Fold) -> Bool {
  a.encloses(b) or b.encloses(a) or a.last < b.first or b.last < a.first
}

// Other files can read these fields but can't write them, and a file that's opened is tested
// against the same claims. So there's no way to make a gathering that couldn't be sewn.
pub type Gathering { pub readonly leaves: List<Leaf>, pub readonly folds: List<Fold> }
  claim @leaves.size > 0, "a gathering needs a leaf"
  claim every fold in @folds { fold.first < fold.last < @leaves.size },
    "a fold must join two leaves"
  // allow(slow-guard): A real gathering has a few dozen folds at most.
  claim every i, a in @folds {
    every j, b in @folds { i == j or can_coexist(a, b) }
  },
    "folds can't cross or share a leaf"

pub Gathering is Json

// Nests sheets to make `size` blank leaves. If that's odd, the last is a single leaf.
pub fn Gathering.new(size: Size) -> Gathering {
  require size > 0
  claim result.leaves.size == size and result.folds.size == size / 2
  claim every leaf in result.leaves { leaf == Leaf {} }
  claim every at in 0..size / 2 { result.are_joined(at, size / 2 * 2 - 1 - at) }

  sheets = size / 2
  Gathering {
    leaves: List.filled(size, Leaf {}),
    folds: List.filled_by(sheets, depth => Fold { first: depth, last: 2 * sheets - 1 - depth }),
  }
}

pub fn Gathering.are_joined(self, a: Int, b: Int) -> Bool {
  @folds.any(fold => a != b and fold.holds(a) and fold.holds(b))
}

// The position of the leaf that's joined to this one, or none for a single leaf.
pub fn Gathering.mate_of(self, at: Int) -> Size? {
  claim every other in 0..@leaves.size { (result == some(other)) == @are_joined(at, other) }

  fold = try @folds.first_where(fold => fold.holds(at))
  if fold.first == at { fold.last } else { fold.first }
}

// Two leaves can be joined if both are single, and no sheet has just one leaf between them.
pub fn Gathering.can_join(self, a: Size, b: Size) -> Bool {
  spec low = min(a, b)
  spec high = max(a, b)
  claim result
    == (low < high < @leaves.size and every fold in @folds {
      not (fold.holds(a) or fold.holds(b)) and (low < fold.first < high) == (low < fold.last < high)
    })

  wanted = Fold { first: min(a, b), last: max(a, b) }
  a != b and wanted.last < @leaves.size and @folds.all(fold => can_coexist(fold, wanted))
}

// Makes two single leaves into one sheet. Returns false, and changes nothing, if it can't be done.
pub fn Gathering.join(edit self, a: Size, b: Size) -> Bool {
  claim result == old @can_join(a, b)
  claim @leaves == old @leaves
  claim if result { @are_joined(a, b) } else { @folds == old @folds }
  claim every fold in old @folds { @folds.has(fold) }
  claim every fold in @folds { (old @folds).has(fold) or (fold.holds(a) and fold.holds(b)) }

  if not @can_join(a, b) { return false }
  @folds.push(Fold { first: min(a, b), last: max(a, b) })
  true
}

// Makes a leaf and its mate into two single leaves.
pub fn Gathering.separate(edit self, at: Int) {
  claim @leaves == old @leaves
  claim @folds == (old @folds).filter(fold => not fold.holds(at))

  @folds.retain(fold => not fold.holds(at))
}

pub fn Gathering.set_leaf(edit self, at: Size, take leaf: Leaf) {
  require at < @leaves.size
  claim @folds == old @folds and @leaves.size == old @leaves.size
  claim every i, now in @leaves {
    now == if i == at { old leaf } else { old @leaves[i] }
  }

  @leaves[at] = leaf
}

// Where a leaf ends up when another is put in at `at`.
fn after_insert(position: Size, at: Size) -> Size {
  if position < at { position } else { position + 1 }
}

// Where a leaf ends up when the one at `at` is taken out.
fn after_remove(position: Size, at: Size) -> Size {
  if position > at { position - 1 } else { position }
}

// Whether `fewer` is `more` without its leaf `at`. The other leaves are the same, in the same
// order, and two of them are joined in one just if they are in the other.
pub spec fn lacks_only(fewer: Gathering, more: Gathering, at: Size) -> Bool {
  fewer.leaves == more.leaves.without(at) and every a in 0..more.leaves.size {
    every b in 0..more.leaves.size {
      if a != at and b != at {
        fewer.are_joined(after_remove(a, at), after_remove(b, at)) == more.are_joined(a, b)
      }
    }
  }
}

// Whether `after` is `before` with a single leaf put in at `at`, and with just the same pairs.
pub spec fn has_new_leaf(after: Gathering, before: Gathering, at: Size, leaf: Leaf) -> Bool {
  at <= before.leaves.size
    and after.leaves == before.leaves[..at] + [leaf] + before.leaves[at..]
    and after.folds.size == before.folds.size
    and every fold in before.folds {
      after.are_joined(after_insert(fold.first, at), after_insert(fold.last, at))
    }
}

// Puts in a single leaf, which gets the position `at`. Leaves that were joined stay joined.
pub fn Gathering.insert(edit self, at: Size, take leaf: Leaf) {
  require at <= @leaves.size
  claim has_new_leaf(self, old self, at, old leaf)

  @leaves.insert(at, leaf)
  @folds = @folds.map(fold => Fold {
    first: after_insert(fold.first, at),
    last: after_insert(fold.last, at),
  })
}

// Takes out a leaf that was entered by mistake. Its mate becomes single, and other pairs stay.
pub fn Gathering.remove(edit self, at: Size) {
  require at < @leaves.size and @leaves.size > 1
  claim lacks_only(self, old self, at)

  @separate(at)
  @leaves.remove(at)
  @folds = @folds.map(fold => Fold {
    first: after_remove(fold.first, at),
    last: after_remove(fold.last, at),
  })
}

// Where a leaf ends up when the one at `from` is moved to `to`.
pub fn after_move(position: Size, from: Size, to: Size) -> Size {
  if position == from { to } else { after_insert(after_remove(position, from), to) }
}

// Whether moving a leaf would put just one leaf of another sheet between it and its mate.
pub spec fn would_cross(gathering: Gathering, from: Size, to: Size) -> Bool {
  mate = gathering.mate_of(from) else return false
  (low, high) = (min(to, after_move(mate, from, to)), max(to, after_move(mate, from, to)))
  any fold in gathering.folds {
    (low < after_move(fold.first, from, to) < high)
      != (low < after_move(fold.last, from, to) < high)
  }
}

// Whether `after` is `before` with one leaf moved, and with just the same pairs.
pub spec fn has_moved_leaf(after: Gathering, before: Gathering, from: Size, to: Size) -> Bool {
  after.leaves.size == before.leaves.size and every a, leaf in before.leaves {
    after.leaves.get(after_move(a, from, to)) == leaf and every b in 0..before.leaves.size {
      after.are_joined(after_move(a, from, to), after_move(b, from, to)) == before.are_joined(a, b)
    }
  }
}

// Moves a leaf so that it has the position `to`, and keeps every pair. Returns false, and changes
// nothing, if its fold would cross another.
pub fn Gathering.move(edit self, from: Size, to: Size) -> Bool {
  require from < @leaves.size and to < @leaves.size and from != to
  claim result == not would_cross(old self, from, to)
  claim if result { has_moved_leaf(self, old self, from, to) } else { self == old self }

  var moved = self
  moved.remove(from)
  moved.insert(to, @leaves[from])
  if @mate_of(from) is some(mate) and not moved.join(to, after_move(mate, from, to)) {
    return false
  }

  self = moved
  true
}

// Whether `after` is `before` with a sheet put around its leaves in `from..to`, and with just the
// same pairs otherwise.
pub spec fn has_new_sheet(
  after: Gathering,
  before: Gathering,
  from: Size,
  to: Size,
  leaf: Leaf,
) -> Bool {
  kept = before.leaves
  from <= to <= kept.size
    and after.leaves == kept[..from] + [leaf] + kept[from..to] + [leaf] + kept[to..]
    and after.are_joined(from, to + 1)
    and after.folds.size == before.folds.size + 1
    and every fold in before.folds {
      after.are_joined(after_wrap(fold.first, from, to), after_wrap(fold.last, from, to))
    }
}

spec fn after_wrap(position: Int, from: Int, to: Int) -> Int {
  if position < from { position } else if position < to { position + 1 } else { position + 2 }
}

// Puts a new sheet around the leaves in `from..to`, which may be none of them. Returns false, and
// changes nothing, if that sheet would cross another.
pub fn Gathering.wrap(edit self, from: Size, to: Size, leaf: Leaf) -> Bool {
  require from <= to <= @leaves.size
  claim result == every fold in old @folds { (from <= fold.first < to) == (from <= fold.last < to) }
  claim if result { has_new_sheet(self, old self, from, to, leaf) } else { self == old self }

  var wrapped = self
  wrapped.insert(to, leaf)
  wrapped.insert(from, leaf)
  if not wrapped.join(from, to + 1) { return false }
  self = wrapped
  true
}

// The brief's rules for folds, in its own terms. They hold for every gathering.
pub proof fn a_leaf_has_at_most_one_mate(gathering: Gathering, leaf: Int, a: Int, b: Int) {
  require gathering.are_joined(leaf, a) and gathering.are_joined(leaf, b)
  claim a == b
}

pub proof fn folds_never_cross(gathering: Gathering, a: Int, b: Int, c: Int, d: Int) {
  require a < b < c < d
  claim not (gathering.are_joined(a, c) and gathering.are_joined(b, d))
}
