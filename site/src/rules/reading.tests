import ./sketch { sketch }

fn read_out(row: Str) -> List<Text> {
  leaves = sketch(row)
  passages(leaves, text_marks(leaves)).map(passage => {
    from = if passage.opening is none { "?" } else { "" }
    to = if passage.closing is none { "?" } else { "" }
    "{passage.title} {passage.from.leaf}{from}-{passage.to.leaf}{to}"
  })
}

fn order_on_page(running: Str, marks: [Mark]) -> List<Text> {
  leaves = sketch(running) + [Leaf { marks }]
  text_marks(leaves)
    .filter(placed => placed.leaf == 1)
    .map(placed => { "{placed.mark.name} {placed.mark.event.verb}" })
}

expect read_out("o x o").is_empty()
expect read_out("<A o A] x [A A> <B,B>") == ["A 0-2", "A 4-5", "B 6-6"]

test "a text on an inserted leaf doesn't interrupt the one around it" {
  expect read_out("<A i:<B,B> A>") == ["A 0-2", "B 1-1"]
}

test "a text that isn't closed runs to the next one, or to the last surviving leaf" {
  expect read_out("<A o <B o x") == ["A 0-2?", "B 2-3?"]
}

test "an end with no start is still listed" { expect read_out("o A> o A]") == ["A 1?-1", "A 3?-3"] }

test "marks that have no lines are read in the order that makes sense" {
  marks = [
    Mark { event: :breaks_off, name: "C" },
    Mark { event: :begins, name: "C" },
    Mark { event: :ends, name: "A" },
  ]

  expect order_on_page("<A", marks) == ["A ends", "C begins", "C breaks off"]
  expect order_on_page("A]", marks + [Mark { event: :resumes, name: "A" }])
    == ["A resumes", "A ends", "C begins", "C breaks off"]
}

test "a text that's whole on one page comes before one that runs on from it" {
  marks = [
    Mark { event: :begins, name: "B" },
    Mark { event: :begins, name: "A" },
    Mark { event: :ends, name: "A" },
  ]

  expect order_on_page("o", marks) == ["A begins", "A ends", "B begins"]
}

test "line numbers come first, even if the texts then overlap" {
  marks = [Mark { event: :ends, name: "A", line: 20 }, Mark { event: :begins, name: "B", line: 3 }]
  expect order_on_page("<A", marks) == ["B begins", "A ends"]
}

test "written numbers never change where a text is read to be" (book: List<Leaf>, number: Text) {
  renumbered = book.map(leaf => Leaf { ..leaf, number })
  expect passages(renumbered, text_marks(renumbered)) == passages(book, text_marks(book))
}
