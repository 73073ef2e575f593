import json
import random
import ./leaf { DiscrepancyKey, Leaf }
import ./manuscript { Manuscript }
import ./sketch { random_books, random_misbound_books }

// A book in which each leaf is known by its note. Each sheet is listed from both of its leaves.
data Model { bound: List<List<Leaf>>, as_read: List<Leaf>, sheets: List<(Text, Text)> }

fn model_of(book: Manuscript) -> Model {
  var sheets = List<(Text, Text)>()
  for gathering in book.gatherings {
    for fold in gathering.folds {
      (a, b) = (gathering.leaves[fold.first].note, gathering.leaves[fold.last].note)
      sheets.extend([(a, b), (b, a)])
    }
  }

  leaves = book.leaves()
  Model {
    bound: book.gatherings.map(gathering => gathering.leaves),
    as_read: book.order().map(at => leaves[at]),
    sheets: sheets.sorted(),
  }
}

fn index_of(note: Text, leaves: [Leaf]) -> Size {
  leaves.find_where(leaf => leaf.note == note) else panic("it isn't there")
}

// Takes the leaf out, puts it in again, and only then asks whether that could be sewn.
fn Model.moved(self, leaf: Leaf, beside: Beside, other: Leaf) -> Model {
  if leaf == other { fail Obstacle.itself }
  var bound = @bound.map(row => row.filter(it => it != leaf))
  var as_read = @as_read.filter(it => it != leaf)
  for edit row in bound {
    found = row.find(other) else continue
    at = if beside == :before { found } else { found + 1 }
    row.insert(at, leaf)
    as_read.insert(
      if at > 0 { index_of(row[at - 1].note, as_read) + 1 } else { index_of(row[1].note, as_read) },
      leaf,
    )
  }

  if bound == @bound { return self }
  for (a, b) in @sheets {
    if bound.any(row => row.any(it => it.note == a) != row.any(it => it.note == b)) {
      fail Obstacle.mate
    }
  }

  all = bound.flat_map(row => row)
  spans = @sheets.map(((a, b)) => (index_of(a, all), index_of(b, all)))
  if spans.any(a => spans.any(b => a.0 < b.0 < a.1 < b.1)) { fail Obstacle.fold }
  Model { bound: bound.filter(row => not row.is_empty()), as_read, sheets: @sheets }
}

// Gives each leaf its own note and explanation, and adds a gathering of one leaf.
fn prepare(edit book: Manuscript, edit rng: random.Rng) {
  book.add_gatherings(rng.below(book.gatherings.size + 1), [Gathering(1)])
  for at, place in book.places() {
    book.set_note(place, "{at}")
    book.explain(place, DiscrepancyKey { finding: "single" }, "Reason {at}")
    if rng.chance(0.1) { book.separate(place) }
  }
}

fn check_move(edit book: Manuscript, place: Place, beside: Beside, other: Place) {
  before = copy book
  leaf = before.leaf_at(place)
  wanted = model_of(before).moved(leaf, beside, before.leaf_at(other)) catch why {
    var given: Obstacle? = none
    _ = book.move_leaf(place, beside, other) catch refusal { given = refusal }
    expect given == why and book == before
    return
  }

  to = book.move_leaf(place, beside, other)
  expect model_of(book) == wanted and book.leaf_at(to) == leaf
  if before.is_read_as_bound() { expect book.reading_order is none }
}

test "any moves agree with a plain model, in a book that's misbound or not" (seed: Int) {
  var rng = random.new(seed), books = random_books(seed)[..3] + random_misbound_books(seed)[3..]
  for edit book in books {
    prepare(edit book, edit rng)
    for _ in 0..15 {
      places = book.places()
      from = rng.below(places.size)
      near = (from + rng.between(-2, 2)).clamp(0, places.size - 1)
      other = if rng.chance(0.5) { near } else { rng.below(places.size) }
      check_move(edit book, places[from], Beside.all[rng.below(2)], places[other])
    }

    expect json.decode<Manuscript>(json.encode(book)) == book
  }
}
