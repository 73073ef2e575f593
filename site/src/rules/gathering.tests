import json

fn mates(gathering: Gathering) -> List<Int> {
  List.filled_by(gathering.leaves.size, at => gathering.mate_of(at) else -1)
}

test "a new gathering is nested sheets, with any odd leaf at the end" {
  expect mates(Gathering(8)) == [7, 6, 5, 4, 3, 2, 1, 0]
  expect mates(Gathering(5)) == [3, 2, 1, 0, -1]
  expect mates(Gathering(1)) == [-1]
}

test "putting a leaf in or taking one out keeps the other pairs" {
  var gathering = Gathering(4)
  gathering.insert(1, Leaf { status: :inserted })
  expect mates(gathering) == [4, -1, 3, 2, 0]
  gathering.remove(2)
  expect mates(gathering) == [3, -1, -1, 0]
}

test "a join is refused if it would cross a fold or give a leaf two mates" {
  var gathering = Gathering(2)
  for at in [2, 1, 0] { gathering.insert(at, Leaf {}) }
  expect mates(gathering) == [-1, 3, -1, 1, -1]
  expect not gathering.join(0, 2) and not gathering.join(0, 1) and not gathering.join(2, 2)
  expect gathering.join(4, 0)
  expect mates(gathering) == [4, 3, -1, 1, 0]
}

test "a sheet goes at the center or around another, but not across one" {
  var gathering = Gathering(2)
  expect gathering.wrap(1, 1, Leaf {}) and gathering.wrap(0, 4, Leaf {})
  expect mates(gathering) == [5, 4, 3, 2, 1, 0]
  expect not gathering.wrap(0, 2, Leaf {})
}

test "a single leaf can be moved anywhere in its gathering, and the others keep their mates" {
  var gathering = Gathering(5)
  gathering.set_leaf(4, Leaf { note: "Single" })
  expect gathering.move(4, 1)
  expect mates(gathering) == [4, -1, 3, 2, 0] and gathering.leaves[1].note == "Single"
}

test "a joined leaf keeps its mate when it's moved, even to the mate's other side" {
  var gathering = Gathering(4)
  gathering.set_leaf(0, Leaf { note: "Outer" })
  expect gathering.move(0, 3)
  expect mates(gathering) == [1, 0, 3, 2] and gathering.leaves[3].note == "Outer"
}

test "a move is refused if the leaf's fold would cross another" {
  var gathering = Gathering(4)
  (from, to) = each((0, 1), (1, 0), (1, 3), (3, 2))
  expect not gathering.move(from, to) and gathering == Gathering(4)
}

test "a file can't hold a gathering that couldn't be sewn" {
  file = `{"leaves": [{}, {}, {}, {}], "folds": [{"first": 0, "last": 3}, SECOND]}`
  expect json.try_decode<Gathering>(file.replace("SECOND", `{"first": 1, "last": 2}`)) is not none
  for second in [`{"first": 1, "last": 3}`, `{"first": 2, "last": 1}`, `{"first": 4, "last": 5}`] {
    expect json.try_decode<Gathering>(file.replace("SECOND", second)) is none
  }

  crossed = file.replace("3}", "2}").replace("SECOND", `{"first": 1, "last": 3}`)
  expect json.try_decode<Gathering>(crossed) is none
}
