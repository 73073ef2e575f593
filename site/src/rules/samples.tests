// Books that the tests of the reports and those of the page both use.
import ./leaf { Mark }
import ./manuscript { Manuscript }
import ./sketch { sew_with_singles }

// Its second and third gatherings were swapped, but it's still read as bound.
pub fn swapped_njal() -> Manuscript {
  var book = sew_with_singles(["<N o o o", "o o o N>", "o o o o"])
  book.add_mark(book.places()[0], Mark { event: :new_scribe, name: "Hand A" })
  book.add_mark(book.places()[10], Mark { event: :new_scribe, name: "Hand B" })
  book
}

// Writes the numbers that its leaves were given before the swap.
pub fn number_before_swap(edit njal: Manuscript) {
  for at, number in [1, 2, 3, 4, 9, 10, 11, 12, 5, 6, 7, 8] {
    njal.renumber(njal.places()[at], "{number}")
  }
}

// F. 2 is a slip in Egils saga, and has a number, a note and a verse.
pub fn egil_with_slip() -> Manuscript {
  var book = sew_with_singles(["<E i o o E>"])
  slip = book.places()[1]
  book.renumber(slip, "1bis")
  book.set_note(slip, "A paper slip.")
  book.add_mark(slip, Mark { event: :begins, name: "Vísa 1" })
  book.add_mark(slip, Mark { event: :ends, name: "Vísa 1", side: :verso })
  book
}
