import ./leaf { Mark, Side }

fn change(name: Str, side: Side, line: Line?) -> Mark {
  Mark { event: :new_scribe, name, side, line }
}

test "a stint stops on the line, side or surviving leaf before the next hand" {
  leaves = [
    Leaf { marks: [change("B", :verso, 12), change("A", :recto, none)] },
    Leaf { marks: [change("C", :verso, 1)] },
    Leaf { status: :lost },
    Leaf { marks: [change("A", :recto, none)] },
    Leaf { status: :lost },
  ]

  expect stints(leaves).map(stint => (stint.scribe, stint.to)) == [
    ("A", Point { leaf: 0, side: :verso, line: 11 }),
    ("B", Point { leaf: 1, side: :recto }),
    ("C", Point { leaf: 1, side: :verso }),
    ("A", Point { leaf: 3, side: :verso }),
  ]

  expect names(stints(leaves)) == ["A", "B", "C"]
}

test "hands that change on one page share it by lines" {
  marks = [change("A", :recto, 3), change("B", :recto, 9), change("C", :recto, 9)]
  expect stints([Leaf { marks }]).map(stint => (stint.scribe, stint.to.side, stint.to.line))
    == [("A", :recto, 8), ("B", :recto, 9), ("C", :verso, none)]
}

test "no stint stops before it starts, or on a leaf that's gone" (leaves: List<Leaf>) {
  for stint in stints(leaves) {
    expect stint.from.page() <= stint.to.page() and leaves[stint.to.leaf].status.survives
  }
}
