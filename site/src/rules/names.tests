import ./sketch { bind }

// The scribe has the same name as the first text.
fn renamed_to(role: Role, typed: Str) -> List<Text> {
  var book = bind(["<A A>", "<B,B>"])
  book.add_mark(book.places()[0], Mark { event: :new_scribe, name: "A" })
  rename(edit book, role, "A", typed)
  book.leaves().flat_map(leaf => leaf.marks.map(mark => copy mark.name))
}

test "a new name is tidied, and takes the spelling of another of its kind" {
  expect renamed_to(:text, " Egils  saga ") == ["Egils saga", "A", "Egils saga", "B", "B"]
  expect renamed_to(:text, "b") == ["B", "A", "B", "B", "B"]
  expect renamed_to(:text, "a") == ["a", "A", "a", "B", "B"]
  expect renamed_to(:scribe, "b") == ["A", "b", "A", "B", "B"]
  expect renamed_to(:text, " ") == ["A", "A", "A", "B", "B"]
}
