// The manuscripts that are kept in this browser. One of them is always open.
import json { Json }
import ./manuscript { Manuscript }

pub type Shelf { pub readonly books: List<Manuscript>, pub readonly open: Size }
  claim @open < @books.size

pub Shelf is Json

pub fn Shelf.new(take book: Manuscript) -> Shelf { Shelf { books: [book], open: 0 } }

pub fn Shelf.open_book(self) -> read Manuscript { @books[@open] }

// Replaces the open manuscript, and leaves the others alone.
pub fn Shelf.revise(edit self, take book: Manuscript) {
  claim @open == old @open and @books.size == old @books.size
  claim every at, kept in @books {
    kept == if at == @open { old book } else { old @books[at] }
  }

  @books[@open] = book
}
