// The order in which a book's leaves are read. A leaf's *position* counts the leaves that are bound
// before it, and its *turn* counts those that are read before it. An order lists the positions,
// turn by turn.

// Whether an order has each of `count` leaves exactly once.
pub spec fn has_each_once(order: [Size], count: Int) -> Bool {
  order.size == count
    and order.all_distinct(at => at)
    and (every at in order { at < count })
    and every at in 0..count { order.has(at) }
}

// The same test, for a file that's opened.
pub fn is_whole(order: [Size]) -> Bool {
  claim result == has_each_once(order, order.size)

  var is_read = List.filled(order.size, false)
  for turn, at in order {
    invariant every leaf, flag in is_read { flag == order[..turn].has(leaf) }

    if at >= order.size or is_read[at] { return false }
    is_read[at] = true
  }

  not is_read.has(false)
}

pub fn as_bound(count: Size) -> List<Size> { List.filled_by(count, at => at) }

// Each leaf's turn, by its position.
pub fn turns(order: [Size]) -> List<Size> {
  proved require has_each_once(order, order.size)
  claim are_inverse(order, result)

  var found = as_bound(order.size)
  for turn, at in order { found[at] = turn }
  found
}

pub spec fn are_inverse(order: [Size], turns: [Size]) -> Bool {
  order.size == turns.size
    and (every turn, at in order { at < turns.size and turns[at] == turn })
    and every at, turn in turns { turn < order.size and order[turn] == at }
}

pub spec fn spelled_out(given: List<Size>?, count: Int) -> [Int] {
  if given is some(order) { order.map(at => Int(at)) } else { range_list(0, count) }
}

// Whether the leaf at the position `new` is read just after the one that's bound before it, or just
// before the next if it's first in its gathering, and the other leaves are read by their old turns.
pub spec fn reads_as_new(order: [Int], old_turns: [Size], new: Int, is_first: Bool) -> Bool {
  neighbor = old_turns.get(if is_first { new } else { new - 1 }) else return false
  turns = old_turns[..new] + [neighbor] + old_turns[new..]
  every later, b in order {
    every a in order[..later] {
      0 <= a < turns.size
        and 0 <= b < turns.size
        and if a == new {
          if is_first { neighbor <= turns[b] } else { neighbor < turns[b] }
        } else if b == new {
          if is_first { turns[a] < neighbor } else { turns[a] <= neighbor }
        } else {
          turns[a] < turns[b]
        }
    }
  }
}

// Reads the leaves from the lowest rank to the highest, and those of one rank as they're bound. An
// edit only has to give each leaf a rank, so none can be missed or repeated. The bound order is
// given as none.
pub fn by_rank(ranks: [Size]) -> List<Size>? {
  claim if result is some(order) { has_each_once(order, ranks.size) }
  claim (result is none) == ranks.is_sorted()
  claim every later, b in spelled_out(result, ranks.size) {
    every a in spelled_out(result, ranks.size)[..later] {
      ranks[a] < ranks[b] or (ranks[a] == ranks[b] and a < b)
    }
  }

  if ranks.is_sorted() { return none }
  as_bound(ranks.size).sorted_by(at => ranks[at])
}
