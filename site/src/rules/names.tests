import ./sketch { random_books, sew_as_sheets }

// The scribe has the same name as the first text.
fn renamed_to(role: Role, typed: Str) -> List<Text> {
  var book = sew_as_sheets(["<A A>", "<B,B>"])
  book.add_mark(book.places()[0], Mark { event: :new_scribe, name: "A" })
  rename(edit book, role, "A", typed)
  book.leaves().flat_map(leaf => leaf.marks.map(mark => copy mark.name))
}

test "a new name is tidied, and takes the spelling of another of its kind" {
  expect renamed_to(:text, " Egils  saga ") == ["Egils saga", "A", "Egils saga", "B", "B"]
  expect renamed_to(:text, "b") == ["B", "A", "B", "B", "B"]
  expect renamed_to(:text, "a") == ["a", "A", "a", "B", "B"]
  expect renamed_to(:scribe, "b") == ["A", "b", "A", "B", "B"]
  expect renamed_to(:text, " ") == ["A", "A", "A", "B", "B"]
}

test "spellings are unified among texts and among scribes, but not between them" {
  var book = sew_as_sheets(["<A a>", "<B,B>"])
  for name in ["b  c", "a", "B C"] {
    book.add_mark(book.places()[2], Mark { event: :new_scribe, name })
  }

  unify_spellings(edit book)
  expect in_use(book, :text) == ["A", "B"] and in_use(book, :scribe) == ["b  c", "a"]
}

test "a book that spells each name in one way is opened as it is" (seed: Int) {
  for book in random_books(seed) {
    var opened = copy book
    unify_spellings(edit opened)
    expect opened == book
  }
}
