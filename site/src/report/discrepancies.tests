import ../rules/example
import ../rules/gathering { Gathering }
import ../rules/leaf { Leaf }
import ../rules/manuscript { Manuscript }
import ../rules/sketch { bind }

fn told(book: Manuscript) -> List<Text> {
  find(Survey(book)).map(found => "{found.title}, {found.location}")
}

fn advice(rows: [Str]) -> Text { find(Survey(bind(rows)))[0].advice }

test "the example has five puzzles, in the order of the book" {
  expect told(example.manuscript()) == [
    "The number 91 is out of sequence, at f. 17",
    "Hrafnkels saga lacks text for about 3 leaves, but only 1 leaf is lost, after f. 28",
    "Bandamanna saga has a gap, but no leaf is lost, at f. 40",
    "The numbers go from 40 to 43, skipping 2 leaves, but none is lost, at f. 41",
    "1 leaf is lost, but Auðunar þáttr has no break, after f. 45",
  ]
}

test "a sound book has none, and nor has an empty one" {
  expect told(bind(["<A A]=2 x x", "[A c A> <B,B>"])).is_empty() and told(bind([])).is_empty()
}

test "marks that don't pair up are reported" {
  expect told(bind(["<A o B> o"])) == [
    "A starts, but its end isn't marked, at f. 1",
    "B stops, but its start isn't marked, at f. 3",
  ]

  expect told(bind(["<A <B A> B>"])) == ["B starts in the middle of A, at f. 2"]
  expect told(bind(["x [A A> o"])) == ["A resumes, but hasn't broken off, at f. 1"]
}

test "a gap that two texts share names them both" {
  expect told(bind(["<A,A]=1 x (B=2 B>"]))
    == ["A and B lack text for about 3 leaves, but only 1 leaf is lost, after f. 1"]
}

test "a gathering that's oddly made up is reported" {
  expect told(bind(["o o o"])) == ["An original leaf has no mate, at f. 3"]
  expect told(bind(["o i"])) == ["A later leaf is joined to an original one, at f. 2"]
  expect told(bind(["o o", "r r"])) == ["A replacement stands where no leaf is lost, at f. 3"]
  expect told(bind(["r r", "x x"])).is_empty()
}

test "the advice for a gap depends on where in the gathering it falls" {
  expect advice(["<A A] [A A>"]).starts_with("This is the middle of a gathering")
  expect advice(["<A A]", "[A A>"]).starts_with("A gathering ends here")
  expect advice(["<A,A] [A o A>"]).starts_with("Look for a stub")
  expect advice(["(A A>"]).starts_with("Leaves may be gone from the front")
}

test "every lacuna that isn't settled is listed, in any book" (leaves: List<Leaf>) {
  var gathering = Gathering(1)
  for leaf in leaves { gathering.insert(0, leaf) }
  survey = Survey(Manuscript { gatherings: [gathering] })
  found = find(survey)
  for lacuna in survey.lacunae {
    is_listed =
      found.any(it => it.leaf == lacuna.leaf and it.finding.starts_with(lacuna.verdict.name))
    expect is_listed != lacuna.verdict.is_settled
  }
}
