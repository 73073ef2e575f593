// What's reported of a book after one of its leaves is moved.
import random
import ../rules/manuscript { Manuscript }
import ../rules/moves { Beside, Obstacle }
import ../rules/place { Place }
import ../rules/samples { egil_with_slip }
import ../rules/scribe_model { given_away }
import ../rules/scribes
import ../rules/sketch { misbind, random_books, random_misbound_books, sew_with_singles }
import ../rules/survey { Survey }
import ./reports { part_of }

// Both leaves are counted as bound, from 1, and lost leaves count too.
fn move_leaf(edit book: Manuscript, leaf: Size, beside: Beside, other: Size) -> Place {
  places = book.places()
  book.move_leaf(places[leaf - 1], beside, places[other - 1])
}

test "a slip takes its number, its note and its verse with it" {
  var book = egil_with_slip()
  expect move_leaf(edit book, 2, :after, 4) == Place { gathering: 0, leaf: 3 }
  expect part_of(book, :contents)
    == ["1. Egils saga (1r–5v): complete.", "2. Vísa 1 (4r–4v): complete."]
  expect part_of(book, :collation)[1]
    == "I, ff. 1–5. Sheets: 1+5, 2+3. Single: 4. F. 4 is inserted."
  expect part_of(book, :numbering)[0].contains("f. 4 as 1bis")
  expect part_of(book, :notes) == ["On f. 4: A paper slip."] and part_of(book, :order).is_empty()
}

test "the last leaf of one gathering can become the first of the next" {
  var book = sew_with_singles(["o o o o i", "o o o o"])
  expect part_of(book, :collation)[0] == "2 gatherings: I⁴⁺¹, II⁴."
  expect move_leaf(edit book, 5, :before, 6) == Place { gathering: 1, leaf: 0 }
  expect part_of(book, :collation) == [
    "2 gatherings: I⁴, II⁴⁺¹.",
    "I, ff. 1–4. Sheets: 1+4, 2+3.",
    "II, ff. 5–9. Sheets: 6+9, 7+8. Single: 5. F. 5 is inserted.",
  ]
}

test "a joined leaf takes its fold and its text with it" {
  var book = sew_with_singles(["<N i o o N>"])
  _ = move_leaf(edit book, 1, :after, 2)
  expect part_of(book, :contents) == ["1. Njáls saga (2r–5v): complete."]
  expect part_of(book, :collation)[1]
    == "I, ff. 1–5. Sheets: 2+5, 3+4. Single: 1. F. 1 is inserted."
}

test "a replacement that's moved beside a loss makes it good" {
  var book = sew_with_singles(["<N o x x o N> r"])
  expect part_of(book, :to_examine).size == 2
  _ = move_leaf(edit book, 7, :after, 4)
  expect part_of(book, :to_examine).is_empty() and part_of(book, :order).is_empty()
  expect part_of(book, :contents) == ["1. Njáls saga (1r–5v): partly supplied."]
  expect part_of(book, :lacunae)
    == ["2 leaves lost after f. 2, and replaced. Njáls saga has no break."]
}

test "a gathering that's left with no leaves is removed" {
  var book = sew_with_singles(["o o o o", "i", "o o o o"])
  expect part_of(book, :collation)[0] == "3 gatherings: I⁴, II⁰⁺¹, III⁴."
  expect move_leaf(edit book, 5, :after, 4) == Place { gathering: 0, leaf: 4 }
  expect part_of(book, :collation)[0] == "2 gatherings: I⁴⁺¹, II⁴."
}

test "a gathering's only leaf is read with the gathering that takes its place" {
  var book = sew_with_singles(["o o", "i", "o o"])
  misbind(edit book, 3, 3, none)
  expect move_leaf(edit book, 3, :before, 4) == Place { gathering: 1, leaf: 0 }
  expect part_of(book, :collation)[0] == "2 gatherings: I², II²⁺¹." and book.is_read_as_bound()
}

test "a leaf that's moved in a misbound book is read with its new neighbors" {
  var book = sew_with_singles(["o i o o o", "o o o o", "o o o o"])
  misbind(edit book, 10, 13, 5)
  expect part_of(book, :order) == ["Bound out of order. Read ff. 1–5, 10–13, 6–9."]
  _ = move_leaf(edit book, 2, :after, 11)
  expect part_of(book, :order) == ["Bound out of order. Read ff. 1–4, 9–13, 5–8."]
  expect part_of(book, :collation)[3]
    == "III, ff. 9–13. Sheets: 9+13, 10+12. Single: 11. F. 11 is inserted."
}

test "a move that's refused, or that goes nowhere, leaves the reading order as it was" {
  var book = sew_with_singles(["<N o x x o N> r"])
  misbind(edit book, 7, 7, 4)
  before = copy book
  expect move_leaf(edit book, 7, each(Beside.before, Beside.after), 7) fails Obstacle.itself
  expect book == before
  expect move_leaf(edit book, 7, :after, 6) == Place { gathering: 0, leaf: 6 } and book == before
  expect move_leaf(edit book, 6, :before, 7) == Place { gathering: 0, leaf: 5 } and book == before
  expect part_of(book, :order) == ["Bound out of order. Read ff. 1–2, 5, 3–4."]
}

test "a joined leaf can't leave its gathering, or cross another's fold" {
  before = sew_with_singles(["<E o o o", "o o o E>"])
  var book = copy before
  expect move_leaf(edit book, 4, :before, 5) fails Obstacle.mate
  expect move_leaf(edit book, 1, :after, 2) fails Obstacle.fold
  expect book == before
}

test "a move names just the leaves whose scribes it changes, in any book" (seed: Int) {
  var rng = random.new(seed)
  for book in random_books(seed) + random_misbound_books(seed) {
    (places, folios) = (book.places(), Survey(book).folios)
    for place in places.filter(it => book.gatherings[it.gathering].mate_of(it.leaf) is none) {
      (beside, other) = (Beside.all[rng.below(2)], places[rng.below(places.size)])
      expect scribes.changed_by_move(book, place, beside, other).map(at => Int(folios[at]))
        == given_away(book, place, beside, other)
    }
  }
}
