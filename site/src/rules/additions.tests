// The written numbers of each sheet's two leaves.
fn pairs(gathering: Gathering) -> List<Text> {
  leaves = gathering.leaves
  gathering.folds.map(fold => "{leaves[fold.first].number}+{leaves[fold.last].number}")
}

test "any leaves can be added anywhere, and those already there keep their mates" (
  size: u8,
  steps: List<(u8, Addition)>,
) {
  var gathering = Gathering(Int(size) % 9 + 1)
  for (choice, addition) in steps {
    for at, leaf in copy gathering.leaves {
      gathering.set_leaf(at, Leaf { ..leaf, number: "{at}" })
    }

    before = pairs(gathering)
    first = add(edit gathering, Int(choice) % gathering.leaves.size, addition, Leaf {})
    expect gathering.leaves[first] == Leaf {}
    expect pairs(gathering).filter(pair => pair != "+") == before
  }
}

test "each addition goes where its label says" {
  outcomes = Addition.all.map(addition => {
    var gathering = Gathering(4)
    first = add(edit gathering, 3, addition, Leaf {})
    (first, gathering.mate_of(first))
  })

  expect outcomes == [(4, none), (3, none), (1, 4), (0, 5), (4, 5)]
}
