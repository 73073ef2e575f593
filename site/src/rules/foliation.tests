import ./sketch { sketch }

// A word is a leaf's written number, or else a bare leaf as in a sketch.
fn numbered(row: Str) -> List<Leaf> {
  row.words().list().map(word => {
    if word[0].is_digit() { Leaf { number: word } } else { copy sketch(word)[0] }
  })
}

fn steps(row: Str, numbering: Numbering = :leaves) -> List<(Size, Step)> {
  irregularities(numbered(row), numbering).map(found => (found.leaf, found.step))
}

test "numbers can pass over insertions, labels and losses, and needn't be on every leaf" {
  for row in ["1 2 3", "o o 3 o 5", "1 i 2 r 4", "1 1bis 2", "x 1 x x 2 c 3", "o o", ""] {
    expect steps(row).is_empty()
  }
}

test "a jump is matched with the leaves that are lost there" {
  expect steps("x 2 x x 5") == [(1, :counts_losses), (4, :counts_losses)]
  expect steps("1 x 5 6") == [(2, :skips(3, 1))]
  expect steps("1 x x 3 4") == [(3, :skips(1, 2))]
  expect steps("1 c 3 4") == [(2, :skips(1, 0))]
  expect steps("4 5") == [(0, :skips(3, 0))]
}

test "numbers that count a loss may count an insertion beside it, or pass over it" {
  expect steps("1 x i 3") == [] and steps("1 x i 4") == [(3, :counts_losses)]
  expect steps("1 x x i 4") == [(4, :counts_losses)] and steps("1 x x i 5") == [(4, :counts_losses)]
  expect steps("1 x x i 6") == [(4, :skips(3, 2))]
}

test "a number that's left on a lost leaf, or is too long for a folio's, is outside the sequence" {
  var leaves = numbered("1 9 2")
  leaves[1].status = :lost
  expect irregularities(leaves, :leaves).is_empty()
  expect steps("1 9223372036854775807 2").is_empty()
}

test "each slip is reported once" {
  expect steps("0 1") == [(0, :goes_back)]
  expect steps("1 2 2 3") == [(2, :repeats)]
  expect steps("1 2 3 2 3") == [(3, :goes_back)]
  expect steps("1 o o 2 3") == [(3, :passes_over(2))]
  expect steps("1 2 31 4 5") == [(2, :stray)]
}

test "page numbers go up by two" {
  expect steps("1 3 o 7 x 11", numbering: :pages) == [(5, :counts_losses)]
  expect steps("1 3 4 6", numbering: :pages) == [(2, :wrong_side)]
  expect steps("1 3 9 11", numbering: :pages) == [(2, :skips(2, 0))]
}

test "a sequence counts lost and inserted leaves only if it's asked to" {
  leaves = sketch("o x i c o")
  expect Sequence { first: 5, counts_lost: true, counts_inserted: false }.numbers(leaves, :leaves)
    == [(0, "5"), (4, "7")]
  expect Sequence { first: 1, counts_lost: false, counts_inserted: true }.numbers(leaves, :pages)
    == [(0, "1"), (2, "3"), (4, "5")]
}

test "a book that's numbered in sequence has no slips" (
  statuses: List<leaf.Status>,
  numbering: Numbering,
  counts_lost: Bool,
  counts_inserted: Bool,
) {
  var leaves = statuses.map(status => Leaf { status })
  numbers = Sequence { first: 1, counts_lost, counts_inserted }.numbers(leaves, numbering)
  for (at, number) in numbers { leaves[at].number = number }
  expect irregularities(leaves, numbering).all(found => found.step == :counts_losses)
}

test "runs break wherever the sequence does" {
  expect runs(numbered("1 2 x 3 5 o i 5a 6"), :leaves).map(run => (run.first, run.last))
    == [(0, 3), (4, 4), (5, 6), (7, 7), (8, 8)]
}
