import json
import random
import ./additions { Addition }
import ./gathering { Gathering }
import ./leaf { Leaf }
import ./manuscript { Manuscript, Refusal }
import ./sketch { sew_as_sheets }
import ./stored

fn six_leaves() -> Manuscript { sew_as_sheets(["o x", "o o c o"]) }

test "a run is read in its bound order, wherever its leaves were read before" {
  var book = six_leaves()
  book.read_after(4, 5, 0)
  expect book.order() == [0, 4, 5, 1, 2, 3]
  book.read_after(3, 4, none)
  expect book.order() == [3, 4, 0, 5, 1, 2] and book.turns() == [2, 4, 5, 0, 1, 3]
  book.read_as_bound()
  expect book == six_leaves()
}

test "a run can't end before it starts, or follow one of its own leaves" {
  var book = six_leaves()
  expect book.read_after(3, 2, none) fails Refusal.ends_too_soon
  expect book.read_after(2, 4, each(2, 3, 4)) fails Refusal.follows_itself
  expect book == six_leaves()
}

test "a run that's read in its old place again leaves the book as it was" {
  var book = six_leaves()
  book.read_after(1, 2, 5)
  expect not book.is_read_as_bound()
  book.read_after(1, 2, 0)
  expect book == six_leaves() and book.is_read_as_bound()
}

fn with_order(listed: Str) -> Text {
  "\{\"reading_order\":{listed},{json.encode(sew_as_sheets(["o x o"]))[1..]}"
}

test "a file or a stored manuscript is damaged if its order misses or repeats a leaf" {
  sound = with_order("[2,0,1]")
  expect json.decode<Manuscript>(sound).order() == [2, 0, 1]
  damaged =
    with_order(each("[]", "[2,0]", "[2,0,0]", "[2,0,1,1]", "[3,0,1]", "[2,0,1,3]", "[-1,0,1]"))
  expect json.try_decode<Manuscript>(damaged) is none
  found = stored.read("\{\"books\":[{damaged},{sound}],\"open\":0}")
  expect found.books.values().map(book => book.order()) == [[2, 0, 1]]
  expect found.unreadable == [damaged]
  expect stored.read("\{\"books\":[{damaged},{sound}").books.size == 1
}

test "a book that's read as bound is saved as it always was" {
  expect json.encode(Manuscript([])).ends_with(`"numbering":"leaves","gatherings":[]}`)
  expect json.decode<Manuscript>(with_order("[0,1,2]")).is_read_as_bound()
}

// The model below knows each leaf by its note, and keeps those in the order that they're read.
fn notes(leaves: [Leaf]) -> List<Text> { leaves.map(leaf => leaf.note) }

fn name_new_leaves(edit book: Manuscript, step: Int) {
  for at, place in book.places() {
    if book.leaf_at(place).note.is_empty() { book.set_note(place, "{step}.{at}") }
  }
}

fn turn_of(note: Text, model: [Text]) -> Size { model.find(note) else panic("it isn't read") }

type Edit = misbind | add_leaves | add_gatherings | remove_leaf | remove_gathering | rebind

fn take_step(edit book: Manuscript, edit model: List<Text>, step: Int, edit rng: random.Rng) {
  bound = notes(book.leaves())
  kind = if bound.size < 4 { Edit.add_gatherings } else { Edit.all[rng.below(Edit.all.size)] }
  match kind {
    :misbind => {
      (first, last) = (rng.below(bound.size), rng.below(bound.size))
      after = if rng.chance(0.2) { none } else { some(rng.below(bound.size)) }
      if last < first or (after is some(own) and first <= own <= last) { return }
      book.read_after(first, last, after) catch _ { panic("a fair run was refused") }
      model.retain(note => not bound[first..last + 1].has(note))
      at = after.map(it => turn_of(bound[it], model) + 1) else 0
      model.replace_range(at, at, bound[first..last + 1].list())
    }
    :add_leaves => {
      place = book.places()[rng.below(bound.size)]
      _ = book.add_leaves(place, Addition.all[rng.below(Addition.all.size)], Leaf {})
      name_new_leaves(edit book, step)
      own = notes(book.gatherings[place.gathering].leaves)
      for at, note in own {
        if model.has(note) { continue }
        model.insert(
          if at > 0 { turn_of(own[at - 1], model) + 1 } else { turn_of(own[1], model) },
          note,
        )
      }
    }
    :add_gatherings => {
      index = rng.below(book.gatherings.size + 1)
      at = book.gatherings.get(index).map(next => turn_of(next.leaves[0].note, model))
        else model.size
      book.add_gatherings(index, List.filled(rng.between(1, 2), Gathering(rng.between(1, 5))))
      name_new_leaves(edit book, step)
      model.replace_range(at, at, notes(book.leaves()).filter(note => not bound.has(note)))
    }
    :remove_leaf => book.remove_leaf(book.places()[rng.below(bound.size)])
    :remove_gathering => book.remove_gathering(rng.below(book.gatherings.size))
    :rebind => {
      var binding = List.filled_by(book.gatherings.size, was => Size(was))
      rng.shuffle(edit binding)
      book.reorder(binding)
      if model == bound { model = notes(book.leaves()) }
    }
  }

  left = notes(book.leaves())
  model.retain(note => left.has(note))
}

test "whatever is edited, the reading order agrees with a plain list" (seed: Int) {
  var rng = random.new(seed), book = Manuscript([]), model = List<Text>()
  for step in 0..40 {
    take_step(edit book, edit model, step, edit rng)
    bound = notes(book.leaves())
    expect book.order().map(at => bound[at]) == model
    expect book.is_read_as_bound() == (model == bound)
  }

  expect json.decode<Manuscript>(json.encode(book)) == book
}

test "a file that spells out the bound order is still read as bound after Reorder" {
  var book =
    json.decode<Manuscript>("\{\"reading_order\":[0,1,2,3,4,5],{json.encode(six_leaves())[1..]}")
  book.reorder([1, 0])
  expect book.is_read_as_bound()
}
