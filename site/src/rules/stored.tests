import ./manuscript { Details }
import ./sketch { bind, random_books }

// Its name looks like JSON, and like the start of another manuscript.
fn awkward(shelfmark: Str) -> Manuscript {
  name = `} \" {"gatherings": []} \`
  Manuscript { ..bind(["<A,A> x"]), details: Details { shelfmark, name } }
}

fn shelf_of(books: [Manuscript]) -> Shelf { Shelf.of(books, books.size - 1, []) }

test "a shelf reads back as it was written, with any unreadable work" (seed: Int, piece: Text) {
  books = random_books(seed)
  shelf = Shelf.of(books, 1, [piece])
  expect read(write(shelf)) == shelf
}

test "no slip at any byte loses a manuscript that it isn't in, or goes unkept" {
  set_time_limit(120s)
  books = [awkward("AM 1"), awkward("AM 2"), awkward("AM 3")]
  text = write(shelf_of(books))
  slip = each("", "\"", "\\", "\{", "}", "]", "x")
  for at in 0..text.size {
    found = read(text[..at] + slip + text[at + 1..])
    expect found.books.size == 3 or not found.unreadable.is_empty()
    for book in books {
      own = json.encode(book)
      if text[..at].contains(own) or text[at + 1..].contains(own) { expect found.books.has(book) }
    }
  }
}

test "text that's cut short gives each manuscript before the cut, and is kept whole" {
  books = [awkward("AM 1"), awkward("AM 2")]
  text = write(shelf_of(books))
  for at in 0..text.size {
    found = read(text[..at])
    whole = books.filter(book => text[..at].contains(json.encode(book)))
    expect found.books == if whole.is_empty() { [example.manuscript()] } else { whole }
    expect found.unreadable == [text[..at]]
  }
}

test "if no manuscript can be read, the example opens and the whole text is kept" {
  text = each(`{"books": [{"gatherings": 7}, 5], "open": 1}`, `{"books": [], "open": 0}`, "null")
  found = read(text)
  expect found.books == [example.manuscript()] and found.unreadable == [text]
}

test "a manuscript with a field that can't be read is listed, and its text is kept too" {
  book = `{"details": {"shelfmark": "AM 1", "ogirin": "Hólar"}, "gatherings": []}`
  found = read("\{\"books\": [{book}], \"open\": 0}")
  expect found.open_book().details == Details { shelfmark: "AM 1" } and found.unreadable == [book]
}

test "damage to the number of the open manuscript hides none" {
  open = each("7", "-1", "null")
  expect read("\{\"books\": [{json.encode(awkward("AM 1"))}], \"open\": {open}}").books
    == [awkward("AM 1")]
}
