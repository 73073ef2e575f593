import ./sketch { random_books }

const saga = Mark { event: :begins, name: "Njáls saga" }
const second_leaf = Place { gathering: 1, leaf: 0 }

fn with_saga() -> Manuscript {
  var book = Manuscript { gatherings: [Gathering(1), Gathering(2)] }
  book.add_mark(second_leaf, saga)
  book
}

fn marked_leaves(book: Manuscript) -> List<Bool> { book.leaves().map(leaf => leaf.marks.size > 0) }

test "a text stays on its leaf when that leaf's number is given to another" {
  var book = with_saga()
  book.renumber(second_leaf, "2")
  book.renumber_all([(Place { gathering: 0, leaf: 0 }, "2"), (second_leaf, "3")])
  expect book.leaves().map(leaf => leaf.number) == ["2", "3", ""]
  expect marked_leaves(book) == [false, true, false]
}

test "a leaf can't be lost until its marks are removed" {
  var book = with_saga()
  expect not book.set_status(second_leaf, :lost)
  book.remove_mark(second_leaf, 0)
  expect book.set_status(second_leaf, :lost)
}

test "a text moves with its gathering" {
  var book = with_saga()
  book.reorder([1, 0])
  expect marked_leaves(book) == [true, false, false]
}

test "removing a gathering's only leaf removes the gathering" {
  var book = with_saga()
  book.remove_leaf(Place { gathering: 0, leaf: 0 })
  expect book.places() == [Place { gathering: 0, leaf: 0 }, Place { gathering: 0, leaf: 1 }]
}

test "a saved file reads back as the same manuscript" (seed: Int, any_book: Manuscript) {
  for book in random_books(seed) + [any_book] {
    expect json.decode<Manuscript>(json.encode(book)) == book
  }
}

test "a file can't put a text on a leaf that's gone" {
  file = `{"gatherings": [{"folds": [], "leaves": [{"status": "STATUS", "marks": [MARK]}]}]}`
  for status in Status.all {
    text = file.replace("STATUS", status.name).replace("MARK", `{"event": "begins", "name": "A"}`)
    expect (json.try_decode<Manuscript>(text) is none) == (status is :lost | :cancelled)
  }
}
