import ../rules/example
import ../rules/gathering { Gathering }
import ../rules/leaf { Leaf }
import ../rules/manuscript { Manuscript, Numbering }
import ../rules/sketch { random_books, random_nestings, sew_as_sheets }

fn listed(book: Manuscript) -> List<Text> {
  find(Survey(book)).map(found => "{found.title}, {found.location}")
}

fn listed_for(rows: [Str]) -> List<Text> { listed(sew_as_sheets(rows)) }

fn advice(rows: [Str]) -> Text { find(Survey(sew_as_sheets(rows)))[0].advice }

test "the example has five puzzles, in the order of the book" {
  expect listed(example.manuscript()) == [
    "The number 91 is out of sequence, at f. 17",
    "Hrafnkels saga lacks text for about 3 leaves, but only 1 leaf is lost, after f. 28",
    "Bandamanna saga has a gap, but no leaf is lost, at f. 40",
    "The numbers go from 40 to 43, skipping 2 leaves, but none is lost, at f. 41",
    "1 leaf is lost, but Auðunar þáttr has no break, after f. 45",
  ]
}

test "a sound book has none, and nor has an empty one" {
  expect listed_for(["<A A]=2 x x", "[A c A> <B,B>"]).is_empty() and listed_for([]).is_empty()
}

test "marks that don't pair up are reported" {
  expect listed_for(["<A o B> o"]) == [
    "A starts, but its end isn't marked, at f. 1",
    "B stops, but its start isn't marked, at f. 3",
  ]

  expect listed_for(["<A <B A> B>"]) == ["B starts in the middle of A, at f. 2"]
  expect listed_for(["x [A A> o"]) == ["A resumes, but hasn't broken off, at f. 1"]
  expect listed_for(["<A A> x [A,A>"]) == ["A resumes, but hasn't broken off, at f. 3"]
}

test "the queries about one leaf's starts are listed start by start" {
  expect listed_for(["<A [B,B>,[C C> A>"]) == [
    "B has a gap, but no leaf is lost, at f. 2",
    "C has a gap, but no leaf is lost, at f. 2",
    "B resumes, but hasn't broken off, at f. 2",
    "B starts in the middle of A, at f. 2",
    "C resumes, but hasn't broken off, at f. 2",
    "C starts in the middle of A, at f. 2",
  ]
}

test "only a text that keeps to inserted leaves may start in the middle of another" {
  expect listed_for(["<A o", "i:<B r:B>", "x A>"]).has("B starts in the middle of A, at f. 3")
  expect listed_for(["<A o", "i:<B i", "o A>"]) == ["B starts, but its end isn't marked, at f. 3"]
  expect listed_for(["<A o", "i:<B i:B>", "o A>"]).is_empty()
  expect listed_for(["<A x", "r:<B r:B>", "o A>"]) == ["B starts in the middle of A, at f. 2"]
}

// Where the text that opens at this mark is marked as stopping, as a position among the marks.
fn marked_stop(start: Size, survey: Survey) -> Size? {
  marks = survey.marks
  if not marks[start].mark.event.opens { return none }
  for later in start + 1..marks.size {
    if marks[later].mark.name != marks[start].mark.name { continue }
    return if marks[later].mark.event.closes { later } else { none }
  }

  none
}

// The leaf and title of each start that lies inside another text, and isn't let off.
fn true_overlaps(survey: Survey) -> List<(Size, Text)> {
  var found = List<(Size, Text)>()
  for start, placed in survey.marks {
    is_inside = any earlier in 0..start { (marked_stop(earlier, survey) else 0) > start }
    last = survey.marks[marked_stop(start, survey) else start].leaf
    is_let_off = every at in placed.leaf..=last {
      survey.leaves[at].status is :inserted | :lost | :cancelled
    }

    if placed.mark.event.opens and is_inside and not is_let_off {
      found.push((placed.leaf, placed.mark.name))
    }
  }

  found
}

fn overlaps_are_told(book: Manuscript) -> Bool {
  survey = Survey(book)
  overlaps = find(survey).filter(it => it.key.finding == "overlap")
  overlaps.map(it => (it.leaf, it.key.subject)) == true_overlaps(survey)
}

test "a start in the middle of another text is queried, unless it keeps to slips" (seed: Int) {
  expect random_nestings(seed).filter(row => not overlaps_are_told(sew_as_sheets([row]))) == []
  expect random_books(seed).all(book => overlaps_are_told(book))
}

test "each text that runs across a loss is queried once, unless the loss is replaced" {
  expect listed_for(["<A <B x x B> A>"]) == [
    "B starts in the middle of A, at f. 2",
    "2 leaves are lost, but B has no break, after f. 2",
    "2 leaves are lost, but A has no break, after f. 2",
  ]

  expect listed_for(["<A o", "i i:<B,B]", "x x", "r r", "o A>"]).is_empty()
}

test "a gap that two texts share names them both" {
  expect listed_for(["<A,A]=1 x (B=2 B>"])
    == ["A and B lack text for about 3 leaves, but only 1 leaf is lost, after f. 1"]
}

test "a gathering that's oddly made up is reported" {
  expect listed_for(["o o o"]) == ["An original leaf has no mate, at f. 3"]
  expect listed_for(["c i"]) == ["A later leaf is joined to an original one, at f. 1"]
  expect listed_for(["o i"]) == ["A later leaf is joined to an original one, at f. 2"]
  expect listed_for(["o o", "r r"]) == ["A replacement stands where no leaf is lost, at f. 3"]
  expect listed_for(["r r", "x x"]).is_empty()
}

test "a replacement isn't queried if only cancelled leaves part it from its loss" {
  expect listed_for(["<A,A> x", "c c", "r r"]).is_empty()
  expect listed_for(["r r", "c c", "x <A,A>"]).is_empty()
  expect listed_for(["x x", "r r", "c c", "r r"]).is_empty()
  expect listed_for(["o c", "r r", "c c", "r r"])
    == ["A replacement stands where no leaf is lost, at f. 2"]
  expect listed_for(["x x", "i r"]) == [
    "2 leaves are lost where no text is recorded, at the front of the book",
    "A replacement stands where no leaf is lost, at f. 2",
  ]
}

test "the advice for a gap depends on where in the gathering it falls" {
  expect advice(["<A A] [A A>"]).starts_with("This is the middle of a gathering")
  expect advice(["<A A]", "[A A>"]).starts_with("A gathering ends here")
  expect advice(["<A,A] [A o A>"]).starts_with("Look for a stub")
  expect advice(["(A A>"]).starts_with("Leaves may be gone from the front")
}

test "every lacuna that isn't settled is listed, in any book" (leaves: List<Leaf>) {
  var gathering = Gathering(1)
  for leaf in leaves { gathering.insert(0, leaf) }
  survey = Survey(Manuscript([gathering]))
  found = find(survey)
  for lacuna in survey.lacunae {
    is_listed =
      found.any(it => it.leaf == lacuna.leaf and it.key.finding.starts_with(lacuna.verdict.name))
    expect is_listed != lacuna.verdict.is_settled
  }
}

test "each kind of mismatch gives its own figures" {
  expect listed_for(["<A,A]=1 x x [A,A>"])
    == ["A lacks text for about 1 leaf, but 2 leaves are lost, after f. 1"]
  expect listed_for(["<A,A] o x [A,A>"])
    == ["The gap in A doesn't meet the lost leaves, after f. 2"]
  expect listed_for(["x x"])
    == ["2 leaves are lost where no text is recorded, at the front of the book"]
}

fn listed_for_numbers(numbers: [Str], numbering: Numbering = :leaves) -> List<Text> {
  var book = Manuscript([Gathering(numbers.size)], numbering: numbering)
  for at, place in book.places() { book.renumber(place, numbers[at]) }
  listed(book)
}

test "each slip in the numbers is told with the numbers themselves" {
  expect listed_for_numbers(["1", "", "", "2"])
    == ["The numbers go from 1 to 2, passing over 2 leaves, at f. 4"]
  expect listed_for_numbers(["1", "1"]) == ["The number 1 is used twice, at f. 2"]
  expect listed_for_numbers(["5", "2"]) == ["The number 5 is out of sequence, at f. 1"]
  expect listed_for_numbers(["3", "4"])
    == ["The numbers start at 3, skipping 2 leaves, but none is lost, at f. 1"]
  expect listed_for_numbers(["1", "2", "3", "1"]) == ["The numbers go from 3 to 1, at f. 4"]
  expect listed_for_numbers(["1", "4"], numbering: :pages)
    == ["The page numbers go from 1 to 4, which is a page out, at f. 2"]
}
