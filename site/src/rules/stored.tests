import ./manuscript { Details }
import ./sketch { random_books, sew_as_sheets }

// Its name looks like JSON, and like the start of another manuscript.
fn awkward(shelfmark: Str) -> Manuscript {
  name = `} \" {"gatherings": []} \`
  Manuscript(sew_as_sheets(["<A,A> x"]).gatherings, details: Details { shelfmark, name })
}

// The same manuscripts with ids, or as earlier versions of the page wrote them.
fn volumes(shelfmarks: [Str], has_ids: Bool) -> List<Volume> {
  shelfmarks.map(it => Volume {
    id: if has_ids { Text(it) } else { none },
    book: Flat(awkward(it)),
  })
}

// Whether a manuscript was read as it would be by itself, with the same id.
fn has_volume(found: Shelf, volume: Volume) -> Bool {
  found.books.get(shelve(Stored { books: [volume] }).open) == volume.book.value
}

test "a shelf reads back as it was written, with any unreadable work" (seed: Int, piece: Text) {
  var kept = read(piece)
  for book in random_books(seed) { kept.add(book, "twin") }
  expect kept.take_down("twin+")
  kept.discard("blank")
  found = read(write(kept))
  expect found == kept and found.books.keys() == kept.books.keys()
}

test "no slip at any byte loses a manuscript that it isn't in, or goes unkept" {
  set_time_limit(120s)
  books = volumes(["AM 1", "AM 2", "AM 3"], each(true, false))
  text = json.encode(Stored { books })
  slip = each("", "\"", "\\", "\{", "}", "]", "x")
  for at in 0..text.size {
    found = read(text[..at] + slip + text[at + 1..])
    expect found.books.size == 3 or not found.unreadable.is_empty()
    for volume in books {
      own = json.encode(volume)
      is_spared = text[..at].contains(own) or text[at + 1..].contains(own)
      if is_spared { expect has_volume(found, volume) }
    }
  }
}

test "text that's cut short gives each manuscript before the cut, and is kept whole" {
  books = volumes(["AM 1", "AM 2"], each(true, false))
  text = json.encode(Stored { books })
  for at in 0..text.size {
    found = read(text[..at])
    whole = books.filter(it => text[..at].contains(json.encode(it))).map(it => it.book.value)
    expect found.books.values() == if whole.is_empty() { [example.manuscript()] } else { whole }
    expect found.unreadable == [text[..at]]
  }
}

test "two manuscripts that are alike, or have the same id, are both listed" {
  books = volumes(["AM 1", "AM 1"], each(true, false))
  expect read(json.encode(Stored { books })).books.size == 2
}

test "if no manuscript can be read, the example opens and the whole text is kept" {
  text = each(`{"books": [{"gatherings": 7}, 5], "open": 1}`, `{"books": [], "open": 0}`, "null")
  found = read(text)
  expect found.books.values() == [example.manuscript()] and found.unreadable == [text]
}

test "a manuscript with a field that can't be read is listed, and its text is kept too" {
  book = `{"details": {"shelfmark": "AM 1", "ogirin": "Hólar"}, "gatherings": []}`
  found = read("\{\"books\": [{book}], \"open\": 0}")
  expect found.open_book().details == Details { shelfmark: "AM 1" } and found.unreadable == [book]
}

test "damage to the number of the open manuscript hides none" {
  open = each("7", "-1", "null")
  expect read("\{\"books\": [{json.encode(awkward("AM 1"))}], \"open\": {open}}").books.values()
    == [awkward("AM 1")]
}
