// Reads through the book's marks in order, to find which leaves each text fills.
import ./leaf { Event, Leaf, Line, Mark, Side }

part page_order

// A spot in the book. `leaf` is a turn among all its leaves as read, including those that are gone.
pub data Point { leaf: Size, side: Side, line: Line? = none }

// Counts sides from the front of the book.
pub fn Point.page(self) -> Int { 2 * @leaf + Int(@side) }

// A recto's mark that has no line is taken to be on its first.
pub fn Point.starts_leaf(self) -> Bool { @side == :recto and (@line else 1) == 1 }

// A mark, with its leaf's turn. `index` is its place among that leaf's marks, which tells apart two
// that are just alike.
pub data PlacedMark { leaf: Size, index: Size, mark: Mark }

pub fn PlacedMark.point(self) -> Point { Point { leaf: @leaf, side: @mark.side, line: @mark.line } }

// An unbroken stretch of one text. It has no `opening` or `closing` if that hasn't been marked yet.
// One that's never closed is taken to run until another opens, or else to the end of the book.
pub data Passage { title: Text, from: Point, to: Point, opening: PlacedMark?, closing: PlacedMark? }

// One that's never closed stops short of a leaf that the next one starts.
pub fn Passage.covers(self, leaf: Int) -> Bool {
  stops_short = @closing is none and @to.starts_leaf()
  leaf == @from.leaf or @from.leaf < leaf < @to.leaf or (leaf == @to.leaf and not stops_short)
}

// Whether every surviving leaf that it covers is inserted, as with a verse on a slip. A replacement
// doesn't count as inserted here, since it stands for an original leaf.
pub fn Passage.is_all_inserted(self, leaves: [Leaf]) -> Bool {
  for at in @from.leaf..=@to.leaf {
    if @covers(at) and leaves.get(at)?.status is some(:original | :replacement) { return false }
  }

  true
}

// Whether these are the leaves' text marks and no others, each just once and at the leaf that has
// it.
pub spec fn are_marks_of(marks: [PlacedMark], leaves: [Leaf]) -> Bool {
  are_on_their_leaves = every placed in marks {
    placed.leaf < leaves.size and leaves[placed.leaf].marks.get(placed.index) == placed.mark
  }

  are_on_their_leaves
    and every placed: PlacedMark { marks.count_of(placed) == times_marked(placed, leaves) }
}

// Whether they go by leaf, then by side, and then by line wherever two marks both have one.
pub spec fn are_in_order(marks: [PlacedMark]) -> Bool {
  every later, placed in marks {
    every earlier in 0..later { may_precede(marks[earlier], placed) }
  }
}

spec fn may_precede(first: PlacedMark, second: PlacedMark) -> Bool {
  if first.leaf != second.leaf { return first.leaf < second.leaf }
  if first.mark.side != second.mark.side { return first.mark.side == :recto }
  not is_below(first.mark, second.mark)
}

spec fn is_below(mark: Mark, other: Mark) -> Bool {
  mark.line is some(line) and other.line is some(other_line) and line > other_line
}

spec fn times_marked(placed: PlacedMark, leaves: [Leaf]) -> Int {
  if placed.leaf >= leaves.size or placed.mark.event == :new_scribe { return 0 }
  if leaves[placed.leaf].marks.get(placed.index) == placed.mark { 1 } else { 0 }
}

// The marks where texts start and stop, in the order that a reader meets them.
pub fn text_marks(leaves: [Leaf]) -> List<PlacedMark> {
  claim are_marks_of(result, leaves) and are_in_order(result)

  var ordered = List<PlacedMark>()
  for at in 0..leaves.size {
    // The earlier leaves have been read in full. Below, each mark is either read or still waiting.
    invariant are_marks_of(ordered, leaves[..at]) and are_in_order(ordered)

    if leaves[at].marks.is_empty() { continue }
    for done, side in Side.all {
      invariant every placed: PlacedMark {
        is_read = placed.leaf < at or (placed.leaf == at and Int(placed.mark.side) < done)
        ordered.count_of(placed) == if is_read { times_marked(placed, leaves) } else { 0 }
      }

      var waiting = marks_on_page(leaves, at, side)
      while not waiting.is_empty() {
        invariant every placed in waiting { placed.leaf == at and placed.mark.side == side }

        invariant every placed in ordered {
          every later in waiting { may_precede(placed, later) }
        }

        invariant every placed: PlacedMark {
          is_read = placed.leaf < at or (placed.leaf == at and Int(placed.mark.side) <= done)
          ordered.count_of(placed) + waiting.count_of(placed)
            == if is_read { times_marked(placed, leaves) } else { 0 }
        }

        next = next_on_page(waiting, ordered)
        ordered.push(waiting.remove(next))
      }
    }
  }

  ordered
}

// The text marks on one side of a leaf, in the order that they were entered.
fn marks_on_page(leaves: [Leaf], leaf: Size, side: Side) -> List<PlacedMark> {
  require leaf < leaves.size
  claim every placed: PlacedMark {
    is_here = placed.leaf == leaf and placed.mark.side == side
    result.count_of(placed) == if is_here { times_marked(placed, leaves) } else { 0 }
  }

  var found = List<PlacedMark>()
  for index, mark in leaves[leaf].marks {
    invariant every placed: PlacedMark {
      is_done = placed.leaf == leaf and placed.mark.side == side and placed.index < index
      found.count_of(placed) == if is_done { times_marked(placed, leaves) } else { 0 }
    }

    if mark.side == side and mark.event != :new_scribe {
      found.push(PlacedMark { leaf, index, mark })
    }
  }

  found
}

// The last of these marks that belongs to a text.
pub fn latest_of(title: Str, marks: [PlacedMark]) -> Mark? {
  marks.last_where(placed => placed.mark.name == title)?.mark
}

// Whether a reader meets one of these marks before another.
pub fn is_read_before(first: PlacedMark, second: PlacedMark, marks: [PlacedMark]) -> Bool {
  if first.leaf != second.leaf { return first.leaf < second.leaf }
  from_leaf = marks[marks.partition_point(placed => placed.leaf < first.leaf)..]
  from_leaf.first_where(placed => placed.index == first.index or placed.index == second.index)
    != second
}

// Where the text that opens at this mark stops, if its next mark is one that closes it.
pub spec fn stop_after(marks: [PlacedMark], index: Int) -> PlacedMark? {
  start = try marks.get(index)
  next = try marks[index + 1..].first_where(placed => placed.mark.name == start.mark.name)
  if start.mark.event.opens and next.mark.event.closes { next } else { none }
}

// Whether a text is surely on this leaf, which has its mark or lies between its start and its stop.
pub spec fn is_on(title: Str, leaf: Int, marks: [PlacedMark]) -> Bool {
  any index, placed in marks {
    last = stop_after(marks, index) else placed
    placed.mark.name == title and placed.leaf <= leaf <= last.leaf
  }
}

// Whether this passage starts or stops at a mark, and goes on from a start as far as its stop.
spec fn is_passage_at(passage: Passage, marks: [PlacedMark], index: Int) -> Bool {
  placed = marks.get(index) else return false
  if not placed.mark.event.opens { return stops_at(passage, placed) }
  starts_at(passage, placed)
    and passage.from.leaf <= passage.to.leaf
    and match stop_after(marks, index) {
      some(stop) => stops_at(passage, stop)
      none => passage.closing is none
    }
}

pub spec fn starts_at(passage: Passage, placed: PlacedMark) -> Bool {
  passage.title == placed.mark.name and passage.from == placed.point() and passage.opening == placed
}

pub spec fn stops_at(passage: Passage, placed: PlacedMark) -> Bool {
  passage.title == placed.mark.name
    and passage.to == placed.point()
    and passage.closing == placed
    and passage.from.leaf <= passage.to.leaf
}

// Whether every mark starts or stops one of these passages, and every passage is at a mark.
pub spec fn are_passages_of(all: [Passage], marks: [PlacedMark]) -> Bool {
  has_each = every index in 0..marks.size {
    any passage in all { is_passage_at(passage, marks, index) }
  }

  has_each and every passage in all {
    any index in 0..marks.size { is_passage_at(passage, marks, index) }
  }
}

pub spec fn has_surviving_ends(passage: Passage, leaves: [Leaf]) -> Bool {
  leaves.get(passage.from.leaf)?.status.survives == true
    and leaves.get(passage.to.leaf)?.status.survives == true
}

pub fn passages(leaves: [Leaf], marks: [PlacedMark]) -> List<Passage> {
  proved require every placed in marks { leaves.get(placed.leaf)?.status.survives == true }
  proved require are_in_order(marks) and every placed in marks { placed.mark.event != :new_scribe }
  claim are_passages_of(result, marks)
  claim every passage in result { has_surviving_ends(passage, leaves) }

  var found = List<Passage>()
  for index, placed in marks {
    invariant every done in 0..index {
      any passage in found { is_passage_at(passage, marks, done) }
    }

    invariant every passage in found {
      any done in 0..index { is_passage_at(passage, marks, done) }
    }

    invariant every passage in found { has_surviving_ends(passage, leaves) }

    (title, from) = (placed.mark.name, placed.point())
    if placed.mark.event.opens {
      found.push(passage_from(placed, marks[index + 1..], leaves))
    } else if not (latest_of(title, marks[..index])?.event.opens else false) {
      found.push(Passage { title, from, to: from, opening: none, closing: placed })
    }
  }

  found
}

fn passage_from(start: PlacedMark, later: [PlacedMark], leaves: [Leaf]) -> Passage {
  (title, from) = (start.mark.name, start.point())
  if later.first_where(placed => placed.mark.name == title) is some(next)
      and next.mark.event.closes {
    return Passage { title, from, to: next.point(), opening: start, closing: next }
  }

  to = later.first_where(placed => placed.mark.event.opens)?.point() else last_page(leaves)
  Passage { title, from, to, opening: start, closing: none }
}

// The back of the last of these leaves that survives. There has to be one.
pub fn last_page(leaves: [Leaf]) -> Point {
  leaf = leaves.find_last_where(leaf => leaf.status.survives) else panic("no leaf survives")
  Point { leaf, side: :verso }
}

// Where a passage's end isn't marked, only its first leaf is sure.
pub spec fn surely_spans(passage: Passage, leaf: Int) -> Bool {
  passage.from.leaf <= leaf <= passage.to.leaf
    and (passage.closing is not none or leaf == passage.from.leaf)
}

// The surviving leaves that a passage is on. A slip that has its own text isn't one of them.
pub fn leaves_of(passage: Passage, all: [Passage], leaves: [Leaf]) -> List<Size> {
  claim every at in result {
    passage.from.leaf <= at <= passage.to.leaf and at < leaves.size and leaves[at].status.survives
  }

  claim every at, leaf in leaves {
    if surely_spans(passage, at) and leaf.status is :original | :replacement { result.has(at) }
  }

  inner = all.filter(it => passage.from.leaf < it.from.leaf and it.to.leaf < passage.to.leaf)
  var found = List<Size>()
  for at in passage.from.leaf..=passage.to.leaf {
    has_other_text = leaves[at].status == :inserted and inner.any(it => it.covers(at))
    if leaves[at].status.survives and passage.covers(at) and not has_other_text { found.push(at) }
  }

  found
}

// Each text's title, in the order that they first appear.
pub fn titles(marks: [PlacedMark]) -> List<Text> {
  claim every placed in marks { result.count_of(placed.mark.name) == 1 }
  claim every title in result {
    any placed in marks { placed.mark.name == title }
  }

  var found = List<Text>()
  for placed in marks { found.push_unique(placed.mark.name) }
  found
}
