// The manuscripts that are kept in this browser. One of them is always open.
import ./manuscript { Manuscript }

// `unreadable` has the stored text that couldn't be read, until that's set aside or discarded.
pub type Shelf {
  pub readonly books: List<Manuscript>,
  pub readonly open: Size,
  pub readonly unreadable: List<Text> = [],
}
  claim @open < @books.size

pub fn Shelf.new(take book: Manuscript) -> Shelf { Shelf { books: [book], open: 0 } }

pub fn Shelf.of(take books: List<Manuscript>, open: Size, take unreadable: List<Text>) -> Shelf {
  require open < books.size

  Shelf { books, open, unreadable }
}

pub fn Shelf.let_go(edit self, pieces: [Text]) { @unreadable.retain(it => not pieces.has(it)) }

pub fn Shelf.open_book(self) -> read Manuscript { @books[@open] }

// Replaces the open manuscript, and leaves the others alone.
pub fn Shelf.revise(edit self, take book: Manuscript) {
  claim @open == old @open and @books.size == old @books.size
  claim every at, kept in @books {
    kept == if at == @open { old book } else { old @books[at] }
  }

  @books[@open] = book
}

// Adds a manuscript, and opens it.
pub fn Shelf.add(edit self, take book: Manuscript) {
  claim @books == old @books + [old book] and @open == old @books.size

  @books.push(book)
  @open = @books.size - 1
}

pub fn Shelf.take_down(edit self, index: Size) {
  require index < @books.size
  claim @books == old @books and @open == index

  @open = index
}

// Deletes the open manuscript. If that was the only one, a blank one takes its place.
pub fn Shelf.discard(edit self) {
  claim if old @books.size > 1 {
    @books == old @books[..old @open] + old @books[old @open + 1..]
  } else {
    @books == [Manuscript { gatherings: [] }]
  }

  @books.remove(@open)
  if @books.is_empty() { @books.push(Manuscript { gatherings: [] }) }
  @open = min(@open, @books.size - 1)
}
