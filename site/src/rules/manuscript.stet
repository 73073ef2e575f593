// A manuscript as the cataloger has entered it, and the changes that can be made to one.
import json { Json }
import ./additions { Addition }
import ./gathering { Gathering }
import ./leaf { DiscrepancyKey, Explanation, Leaf, Mark, Status }
import ./moves { Beside }
import ./order
import ./place { Place }

part proofs/manuscript

// A paginated book has a number on each side. Only the recto's is entered, so those go up by two.
pub table Numbering | label: Str | step: Int {
  leaves            | "Leaves"   | 1
  pages             | "Pages"    | 2
}

pub data Details {
  shelfmark: Text = "",
  name: Text = "",
  repository: Text = "",
  origin: Text = "",
  date: Text = "",
  material: Text = "",
  dimensions: Text = "",
}

// The gatherings are as they're bound. `reading_order` is none while they're read that way too.
// `numbers_are_older` is true if the numbers were written before the misbinding, and otherwise
// none. Since a none isn't saved, earlier versions of the page can still read a book that uses
// neither.
pub type Manuscript {
  pub details: Details = Details {},
  pub numbering: Numbering = :leaves,
  pub readonly gatherings: List<Gathering>,
  pub readonly reading_order: List<Size>? = none,
  pub numbers_are_older: Bool? = none,
}
  claim if @reading_order is some(given) {
    given.size == @gatherings.sum(gathering => gathering.leaves.size) and order.is_whole(given)
  },
    "the reading order must have each leaf once"

pub Manuscript is Json

pub fn Manuscript.new(
  take gatherings: List<Gathering>,
  details: Details = Details {},
  numbering: Numbering = :leaves,
) -> Manuscript {
  Manuscript { details, numbering, gatherings }
}

pub fn Manuscript.has(self, place: Place) -> Bool {
  place.gathering < @gatherings.size and place.leaf < @gatherings[place.gathering].leaves.size
}

pub fn Manuscript.leaf_at(self, place: Place) -> read Leaf {
  require @has(place)

  @gatherings[place.gathering].leaves[place.leaf]
}

// All the leaves, from the front of the book to the back.
pub fn Manuscript.leaves(self) -> List<Leaf> { @gatherings.flat_map(gathering => gathering.leaves) }

fn count_leaves(gatherings: [Gathering]) -> Size {
  gatherings.sum(gathering => gathering.leaves.size)
}

// The position of a gathering's first leaf among all the leaves.
pub fn Manuscript.start_of(self, gathering: Size) -> Size { count_leaves(@gatherings[..gathering]) }

// The leaves' positions, in the order that they're read.
pub fn Manuscript.order(self) -> List<Size> {
  claim order.has_each_once(result, @gatherings.sum(gathering => gathering.leaves.size))

  @reading_order else order.as_bound(count_leaves(@gatherings))
}

// Each leaf's turn, by its position.
pub fn Manuscript.turns(self) -> List<Size> {
  claim result.size == @gatherings.sum(gathering => gathering.leaves.size)

  order.turns(@order())
}

pub fn Manuscript.is_read_as_bound(self) -> Bool { @order().is_sorted() }

// How many leaves come before this place.
pub spec fn position_in(gatherings: [Gathering], place: Place) -> Int {
  gatherings[..min(place.gathering, gatherings.size)].sum(earlier => earlier.leaves.size)
    + place.leaf
}

// Whether `places` and `leaves` both go through the whole book, from the front, and keep in step.
pub spec fn run_in_step(places: [Place], leaves: [Leaf], book: Manuscript) -> Bool {
  leaves.size == book.gatherings.sum(gathering => gathering.leaves.size)
    and lead_to(places, leaves, book)
}

spec fn lead_to(places: [Place], leaves: [Leaf], book: Manuscript) -> Bool {
  places.size == leaves.size and every at, place in places {
    book.has(place)
      and book.leaf_at(place) == leaves[at]
      and position_in(book.gatherings, place) == at
  }
}

// The place of each of `leaves()`.
pub fn Manuscript.places(self) -> List<Place> {
  claim run_in_step(result, @leaves(), self)

  var places = List<Place>()
  for index, gathering in @gatherings {
    spec done = @gatherings[..index].flat_map(earlier => earlier.leaves)

    invariant places.size == done.size == @gatherings[..index].sum(earlier => earlier.leaves.size)

    for leaf in 0..gathering.leaves.size {
      invariant lead_to(places, done + gathering.leaves[..leaf], self)

      places.push(Place { gathering: index, leaf })
    }
  }

  places
}

spec fn same_settings(a: Manuscript, b: Manuscript) -> Bool {
  a.details == b.details
    and a.numbering == b.numbering
    and a.numbers_are_older == b.numbers_are_older
}

// Whether two manuscripts can differ only in what's recorded of their leaves.
pub spec fn is_bound_alike(a: Manuscript, b: Manuscript) -> Bool {
  same_settings(a, b)
    and a.reading_order == b.reading_order
    and a.gatherings.size == b.gatherings.size
    and every index, gathering in a.gatherings {
      other = b.gatherings[index]
      gathering.folds == other.folds and gathering.leaves.size == other.leaves.size
    }
}

// Whether two manuscripts can differ only in the leaf at `place`.
spec fn same_but_for_leaf(a: Manuscript, b: Manuscript, place: Place) -> Bool {
  is_bound_alike(a, b) and every other: Place {
    if a.has(other) and other != place { a.leaf_at(other) == b.leaf_at(other) }
  }
}

// Whether two manuscripts can differ only in their written numbers. So each leaf has the same texts
// and scribes in both, and the same status, note and explanations.
spec fn same_but_for_numbers(a: Manuscript, b: Manuscript) -> Bool {
  is_bound_alike(a, b) and every place: Place {
    if a.has(place) {
      a.leaf_at(place) == Leaf { ..b.leaf_at(place), number: a.leaf_at(place).number }
    }
  }
}

// Corrects the number that's written on one leaf.
pub fn Manuscript.renumber(edit self, place: Place, number: Str) {
  require @has(place)
  claim same_but_for_numbers(self, old self) and same_but_for_leaf(self, old self, place)
  claim @leaf_at(place).number == number

  leaf = Leaf { ..@leaf_at(place), number }
  @gatherings[place.gathering].set_leaf(place.leaf, leaf)
}

// Writes a number on each of these leaves. One that's named twice gets the later number.
pub fn Manuscript.renumber_all(edit self, numbers: [(Place, Text)]) {
  require numbers.all(((place, _)) => @has(place))
  claim same_but_for_numbers(self, old self)
  claim every at, given in numbers {
    is_last = every later in at + 1..numbers.size { numbers[later].0 != given.0 }
    if is_last { @leaf_at(given.0).number == given.1 }
  }

  claim every place: Place {
    is_named = any given in numbers { given.0 == place }
    if @has(place) and not is_named { @leaf_at(place) == old @leaf_at(place) }
  }

  for (place, number) in numbers { @renumber(place, number) }
}

// Returns false, and changes nothing, if the leaf would be gone while it has text on it.
pub fn Manuscript.set_status(edit self, place: Place, status: Status) -> Bool {
  require @has(place)
  claim result == (status.survives or old @leaf_at(place).marks.is_empty())
  claim same_but_for_leaf(self, old self, place)
  claim if result {
    @leaf_at(place) == Leaf { ..old @leaf_at(place), status }
  } else {
    self == old self
  }

  if not status.survives and not @leaf_at(place).marks.is_empty() { return false }
  @set_leaf(place, Leaf { ..@leaf_at(place), status })
  true
}

pub fn Manuscript.set_note(edit self, place: Place, note: Str) {
  require @has(place)
  claim same_but_for_leaf(self, old self, place)
  claim @leaf_at(place) == Leaf { ..old @leaf_at(place), note }

  @set_leaf(place, Leaf { ..@leaf_at(place), note })
}

// Replaces any earlier explanation of the same discrepancy. A blank one just withdraws that.
pub fn Manuscript.explain(edit self, place: Place, key: DiscrepancyKey, text: Str) {
  require @has(place)
  spec others = (old @leaf_at(place)).explanations.filter(it => {
    (it.finding, it.subject) != (key.finding, key.subject)
      or (it.gap is not none and it.gap != key.gap)
      or (it.gap is none and it.mark is not none and it.mark != key.mark)
  })

  spec given = Explanation {
    finding: key.finding,
    subject: key.subject,
    text,
    mark: key.mark,
    gap: key.gap,
  }

  claim same_but_for_leaf(self, old self, place)
  claim @leaf_at(place)
    == Leaf { ..old @leaf_at(place), explanations: @leaf_at(place).explanations }
  claim @leaf_at(place).explanations == if text.is_empty() { others } else { others + [given] }

  var leaf = copy @leaf_at(place)
  leaf.explanations.retain(it => not it.covers(key))
  if not text.is_empty() { leaf.explanations.push(Explanation(key, text)) }
  @set_leaf(place, leaf)
}

// Whether a mark has this id, or an explanation still names one that had it.
fn Manuscript.uses_id(self, id: Size) -> Bool {
  claim result or is_new_id(id, self)

  @gatherings.any(gathering => gathering.leaves.any(leaf => {
    leaf.marks.any(mark => mark.id == id)
      or leaf.explanations.any(given => given.gap is some(gap) and gap.ids.has(id))
  }))
}

spec fn is_new_id(id: Size, book: Manuscript) -> Bool {
  every place: Place {
    if book.has(place) {
      leaf = book.leaf_at(place)
      (every mark in leaf.marks { mark.id != id }) and every given in leaf.explanations {
        if given.gap is some(gap) { not gap.ids.has(id) }
      }
    }
  }
}

// Gives an id to each of a leaf's marks that borders a gap, and has none yet.
pub fn Manuscript.identify_marks(edit self, place: Place) {
  require @has(place)
  spec before = old @leaf_at(place).marks
  claim same_but_for_leaf(self, old self, place)
  claim @leaf_at(place) == Leaf { ..old @leaf_at(place), marks: @leaf_at(place).marks }
  claim @leaf_at(place).marks.size == before.size and every index, mark in @leaf_at(place).marks {
    if before[index].event.borders_gap and before[index].id is none {
      mark == Mark { ..before[index], id: mark.id }
        and mark.id is some(id)
        and is_new_id(id, old self)
        and every earlier in 0..index { @leaf_at(place).marks[earlier].id != id }
    } else {
      mark == before[index]
    }
  }

  var leaf = copy @leaf_at(place), next: Size = 0
  for index, mark in @leaf_at(place).marks {
    invariant leaf.marks.size == before.size and every at, done in leaf.marks {
      if at < index and before[at].event.borders_gap and before[at].id is none {
        done == Mark { ..before[at], id: done.id }
          and done.id is some(id)
          and id < next
          and is_new_id(id, self)
          and every earlier in 0..at { leaf.marks[earlier].id != id }
      } else {
        done == before[at]
      }
    }

    if not mark.event.borders_gap or mark.id is not none { continue }
    while @uses_id(next) { next += 1 }
    leaf.marks[index].id = next
    next += 1
  }

  @set_leaf(place, leaf)
}

pub fn Manuscript.add_mark(edit self, place: Place, mark: Mark) {
  require @has(place) and @leaf_at(place).status.survives
  claim same_but_for_leaf(self, old self, place)
  claim @leaf_at(place) == Leaf { ..old @leaf_at(place), marks: @leaf_at(place).marks }
  claim @leaf_at(place).marks == old @leaf_at(place).marks + [Mark { ..mark, id: none }]

  leaf = @leaf_at(place)
  @set_leaf(place, Leaf { ..leaf, marks: leaf.marks + [Mark { ..mark, id: none }] })
}

pub fn Manuscript.remove_mark(edit self, place: Place, index: Size) {
  require @has(place) and index < @leaf_at(place).marks.size
  claim same_but_for_leaf(self, old self, place)
  claim @leaf_at(place) == Leaf { ..old @leaf_at(place), marks: @leaf_at(place).marks }
  claim @leaf_at(place).marks == (old @leaf_at(place)).marks.without(index)

  var leaf = copy @leaf_at(place)
  leaf.marks.remove(index)
  @set_leaf(place, leaf)
}

// Replaces a mark with one on the leaf `to`. If that's the same leaf, it keeps its place among
// the leaf's marks. They're kept as they were entered, which is the last tie-break on a page.
pub fn Manuscript.change_mark(edit self, place: Place, index: Size, to: Place, mark: Mark) {
  require @has(place) and index < @leaf_at(place).marks.size
  require @has(to) and @leaf_at(to).status.survives
  spec before = old @leaf_at(place).marks
  claim is_bound_alike(self, old self)

  // It keeps its id, and so its gap's explanation, just if it has the same leaf, side, kind and
  // text.
  claim if to == place {
    is_same = mark.side == before[index].side
      and mark.event == before[index].event
      and mark.name == before[index].name
    @leaf_at(place).marks == before.with_item_at(index, Mark {
      ..mark,
      id: if is_same { before[index].id } else { none },
    })
  } else {
    @leaf_at(place).marks == before.without(index)
      and @leaf_at(to).marks == old @leaf_at(to).marks + [Mark { ..mark, id: none }]
  }

  claim @leaf_at(place) == Leaf { ..old @leaf_at(place), marks: @leaf_at(place).marks }
  claim @leaf_at(to) == Leaf { ..old @leaf_at(to), marks: @leaf_at(to).marks }
  claim every other: Place {
    if @has(other) and other != place and other != to { @leaf_at(other) == old @leaf_at(other) }
  }

  if to == place {
    var leaf = copy @leaf_at(place)
    was = leaf.marks[index]
    is_alike = was.side == mark.side and was.event == mark.event and was.name == mark.name
    leaf.marks[index] = Mark { ..mark, id: if is_alike { was.id } else { none } }
    @set_leaf(place, leaf)
  } else {
    @remove_mark(place, index)
    @add_mark(to, mark)
  }
}

fn Manuscript.set_leaf(edit self, place: Place, take leaf: Leaf) {
  @gatherings[place.gathering].set_leaf(place.leaf, leaf)
}

// Replaces a gathering with one that has as many leaves.
pub fn Manuscript.set_gathering(edit self, index: Size, take revised: Gathering) {
  require index < @gatherings.size
  proved require revised.leaves.size == @gatherings[index].leaves.size

  @gatherings[index] = revised
}

// Returns false, and changes nothing, if this leaf can't be joined to that one of its gathering.
pub fn Manuscript.join(edit self, place: Place, other: Size) -> Bool {
  claim @reading_order == old @reading_order

  @gatherings[place.gathering].join(place.leaf, other)
}

pub fn Manuscript.separate(edit self, place: Place) {
  claim @reading_order == old @reading_order

  @gatherings[place.gathering].separate(place.leaf)
}

// Adds a leaf or a sheet by the one at `place`, and returns where the first new leaf is. A new leaf
// is read just after the one before it in its gathering, or else just before the one after it.
pub fn Manuscript.add_leaves(edit self, place: Place, addition: Addition, leaf: Leaf) -> Place {
  require @has(place)
  claim if old @reading_order is none { @reading_order is none }
  claim same_settings(self, old self) and result.gathering == place.gathering
  claim @gatherings == (old @gatherings).with_item_at(place.gathering, @gatherings[place.gathering])

  start = @start_of(place.gathering)
  var ranks = @turns()
  first = additions.add(edit @gatherings[place.gathering], place.leaf, addition, leaf)
  ranks.insert(start + first, ranks[start + max(first - 1, 0)])
  if @gatherings[place.gathering].mate_of(first) is some(second) {
    ranks.insert(start + second, ranks[start + second - 1])
  }

  @reading_order = order.by_rank(ranks)
  Place { ..place, leaf: first }
}

// They're read just before the leaf that's bound after them, or else last.
pub fn Manuscript.add_gatherings(edit self, index: Size, take added: List<Gathering>) {
  require index <= @gatherings.size
  claim if old @reading_order is none { @reading_order is none }
  claim same_settings(self, old self)
  claim @gatherings == (old @gatherings)[..index] + old added + (old @gatherings)[index..]

  start = @start_of(index)
  var ranks = @turns()
  rank = ranks.get(start) else ranks.size
  ranks.replace_range(start, start, List.filled(count_leaves(added), rank))
  @gatherings.replace_range(index, index, added)
  @reading_order = order.by_rank(ranks)
}

pub fn Manuscript.remove_gathering(edit self, index: Size) {
  require index < @gatherings.size
  claim if old @reading_order is none { @reading_order is none }
  claim same_settings(self, old self) and @gatherings == (old @gatherings).without(index)

  var ranks = @turns()
  ranks.remove_range(@start_of(index), @start_of(index + 1))
  @gatherings.remove(index)
  @reading_order = order.by_rank(ranks)
}

// A gathering goes with its last leaf.
pub fn Manuscript.remove_leaf(edit self, place: Place) {
  require @has(place)
  spec before = old @gatherings[place.gathering]
  claim if old @reading_order is none { @reading_order is none }
  claim same_settings(self, old self)
  claim if before.leaves.size == 1 {
    @gatherings == (old @gatherings).without(place.gathering)
  } else {
    after = @gatherings[place.gathering]
    @gatherings == (old @gatherings).with_item_at(place.gathering, after)
      and gathering.lacks_only(after, before, place.leaf)
  }

  if @gatherings[place.gathering].leaves.size == 1 {
    @remove_gathering(place.gathering)
  } else {
    var ranks = @turns()
    ranks.remove(@start_of(place.gathering) + place.leaf)
    @gatherings[place.gathering].remove(place.leaf)
    @reading_order = order.by_rank(ranks)
  }
}

// Moves a leaf beside another, and returns where it then is. It's read where a new leaf would be.
pub fn Manuscript.move_leaf(edit self, place: Place, beside: Beside, other: Place) -> Place {
  require @has(place) and @has(other)
  spec from = position_in(old @gatherings, place)
  spec was = old @turns()
  claim fails == moves.is_barred(old @gatherings, place, beside, other)
  claim if fails or moves.stands_there(place, beside, other) { self == old self }
  claim if old @reading_order is none { @reading_order is none }
  claim same_settings(self, old self)
  claim if succeeds {
    moves.has_moved(@gatherings, old @gatherings, place, beside, other, result)
  }

  // No leaf is lost, doubled or changed, and only this one passes any other.
  claim if succeeds {
    @has(result)
      and @leaf_at(result) == old @leaf_at(place)
      and @leaves().without(position_in(@gatherings, result)) == (old @leaves()).without(from)
  }

  claim if succeeds and not moves.stands_there(place, beside, other) {
    now = order.spelled_out(@reading_order, was.size)
    order.reads_as_new(now, was.without(from), position_in(@gatherings, result), result.leaf == 0)
  }

  var gatherings = copy @gatherings
  to = moves.move(edit gatherings, place, beside, other)
  proof a_move_keeps_the_other_leaves(gatherings, @gatherings, place, beside, other, to)
  if to == place and other.gathering == place.gathering { return place }
  var ranks = @turns()
  ranks.remove(@start_of(place.gathering) + place.leaf)
  start = count_leaves(gatherings[..to.gathering])
  ranks.insert(start + to.leaf, ranks[start + max(to.leaf - 1, 0)])
  @gatherings = gatherings
  @reading_order = order.by_rank(ranks)
  to
}

// Rebinds the gatherings, each with its texts and numbers. `binding` has their old positions, and
// has to name each of them once. A book that's read as bound still is, and any other is read as
// before.
pub fn Manuscript.reorder(edit self, binding: [Size]) {
  require binding.size == @gatherings.size
  require every was in 0..binding.size { binding.has(was) }
  claim if old @reading_order is none { @reading_order is none }
  claim same_settings(self, old self)
  claim @gatherings.size == old @gatherings.size
  claim every at, was in binding { @gatherings[at] == old @gatherings[was] }

  turns = @turns()
  var ranks = List<Size>()
  for at, was in binding {
    invariant ranks.size == binding[..at].map(it => @gatherings[it]).sum(it => it.leaves.size)

    ranks.extend(turns[@start_of(was)..@start_of(was + 1)])
  }

  @reading_order = if @is_read_as_bound() { none } else { order.by_rank(ranks) }
  @gatherings = binding.map(was => @gatherings[was])
}

// Why a run of leaves can't be read where it's wanted.
pub table Refusal | reason: Str {
  ends_too_soon   | "The run can't end before it starts."
  follows_itself  | "The run can't be read after one of its own leaves."
}

// Has the leaves that are bound at `first..=last` read after another, or else at the front.
pub fn Manuscript.read_after(edit self, first: Size, last: Size, after: Size?) {
  require [first, last, after else 0].all(at => at < count_leaves(@gatherings))
  spec was = old @turns()
  claim fails == (last < first or (after is some(own) and first <= own <= last))
  claim if fails { self == old self }
  claim same_but_for_order(self, old self)
  claim if succeeds {
    now = order.spelled_out(@reading_order, was.size)
    every later, b in now {
      every a in now[..later] {
        match (first <= a <= last, first <= b <= last) {
          (true, true) => a < b
          (false, false) => was[a] < was[b]
          (false, true) => after is some(lead) and was[a] <= was[lead]
          (true, false) => if after is some(lead) { was[lead] < was[b] }
        }
      }
    }
  }

  if last < first { fail Refusal.ends_too_soon }
  if after is some(own) and first <= own <= last { fail Refusal.follows_itself }
  turns = @turns()

  // The other leaves' ranks are odd, which leaves room for the run between any two.
  rank = after.map(at => 2 * turns[at] + 2) else 0
  @reading_order = order.by_rank(List.filled_by(turns.size, at => {
    if first <= at <= last { rank } else { 2 * turns[at] + 1 }
  }))
}

pub fn Manuscript.read_as_bound(edit self) {
  claim same_but_for_order(self, old self) and @reading_order is none

  @reading_order = none
}

// Whether two manuscripts have the same gatherings, and so the same folios, folds, leaves and
// marks.
spec fn same_but_for_order(a: Manuscript, b: Manuscript) -> Bool {
  a.gatherings == b.gatherings and same_settings(a, b)
}
