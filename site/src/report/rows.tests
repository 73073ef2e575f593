import ../rules/leaf { Mark, Side }
import ../rules/manuscript { Manuscript }
import ../rules/sketch { random_rows, sew_as_sheets }

fn state(row: Str) -> Text { texts(Survey(sew_as_sheets([row])))[0].state }

test "a text is only called complete if nothing of it is known to be missing" {
  expect state("<A c A> o") == "complete"
  expect state("(A A] x [A,A]") == "begins imperfectly, 1 gap, ends imperfectly"
  expect state("<A A] <A A>") == "1 gap"
  expect state("<A o") == "not fully marked"
  expect state("<A x r A>") == "partly supplied"
}

fn states(row: Str) -> List<Text> { texts(Survey(sew_as_sheets([row]))).map(text => text.state) }

test "a supply takes the place of the gap, beginning or end that it fills, and no other" {
  expect state("r x (A A>") == "partly supplied"
  expect state("<A A] x r") == "partly supplied"
  expect state("x (A A] x r [A A] x [A A] x")
    == "begins imperfectly, 1 gap, ends imperfectly, partly supplied"
  expect state("x r (A A] x r [A A] x r") == "partly supplied"
  expect states("<A A] x r (B B>") == ["partly supplied", "partly supplied"]
  expect states("<A A] x r o x (B B>") == ["partly supplied", "begins imperfectly"]
}

test "a text that breaks off around another keeps its gap until both sides are supplied" {
  expect state("<A A] x r <B,B> x [A A>") == "1 gap, partly supplied"
  expect state("<A A] x <B,B> x r [A A>") == "1 gap, partly supplied"
  expect state("<A A] x r <B,B> x r [A A>") == "partly supplied"
}

test "a text is wholly supplied if every leaf of its own is a replacement" {
  expect state("r:<A x c r:A>") == "wholly supplied"
  expect state("r:<A,A] x r:[A,A>") == "1 gap, wholly supplied"
  expect state("r:<A,A] x [A,A>") == "1 gap, partly supplied"
  expect state("r:<A i r:A>") == "partly supplied"
  expect states("r:<A i:<B i i:B> r:A>") == ["wholly supplied", "complete"]
}

test "a text that isn't closed isn't on the leaf where the next one starts" {
  expect states("<A o r:<B r:B>") == ["not fully marked", "wholly supplied"]
  expect states("r:<A r <B B>") == ["not fully marked, wholly supplied", "complete"]
}

// What each row of the table of gaps says of the text, and of how much is missing.
fn gap_table(row: Str) -> List<Text> {
  lacunae(Survey(sew_as_sheets([row]))).map(it => "{it.text}: {it.missing}")
}

test "a replaced loss names the text across it, or else the first on its replacement" {
  expect gap_table("<A <B x r B> A>") == ["B has no break: none"]
  expect gap_table("r:<A,A>,<B x B>") == ["B has no break: none"]
  expect gap_table("<A r:A>,<B,B> x r:<C,C>") == ["A has no break: none"]
  expect gap_table("<A,A> r x r:<B,B>") == ["B has no break: none"]
  expect gap_table("x r:<A,A> x") == ["A has no break: none", "A has no break: none"]
  expect gap_table("<A x r:A> x r:<B,B>") == ["A has no break: none", "B has no break: none"]
  expect gap_table("<A,A> x r <B,B>") == ["No text is recorded: unknown"]
}

// The leaves that a text is surely on: those with its marks, and those between a start and a stop.
fn known_leaves(title: Str, survey: Survey) -> List<Size> {
  var known = List<Size>(), opened: Size? = none
  for placed in survey.marks.filter(it => it.mark.name == title) {
    from = if placed.mark.event.closes { opened else placed.leaf } else { placed.leaf }
    for at in from..=placed.leaf { known.push(at) }
    opened = if placed.mark.event.opens { placed.leaf } else { none }
  }

  known
}

// Whether a replacement's run has another loss on its far side, which it may serve instead.
fn has_loss_beyond(supply: Size, loss: Lacuna, survey: Survey) -> Bool {
  beyond = if supply < loss.from {
    survey.leaves[..supply].reversed()
  } else {
    survey.leaves[supply..].list()
  }

  beyond.first_where(leaf => leaf.status is not :replacement | :cancelled)?.status == :lost
}

fn supplies_are_told(row: Str) -> Bool {
  survey = Survey(sew_as_sheets([row]))
  texts(survey).all(text => {
    known = known_leaves(text.title, survey)
    statuses = known.map(at => survey.leaves[at].status)
    is_partly = text.state.contains("partly supplied")
    is_wholly = text.state.contains("wholly supplied")
    is_all_new = statuses.all(status => status is not :original | :inserted)
    beside = survey.lacunae.filter(it => {
      known.any(at => {
        survey.leaves[at].status == :replacement
          and (at + 1 == it.from or at == it.to)
          and not has_loss_beyond(at, it, survey)
      })
    })

    (is_partly != is_wholly or not statuses.has(:replacement))
      and not (is_wholly and statuses.has(:original))
      and (is_wholly or not is_all_new or text.state.contains("not fully marked"))
      and (row.contains("r") or not (is_partly or is_wholly))
      and beside.all(it => not it.titles().is_empty())
  })
}

test "a text on a replacement is always called supplied, and its loss names a text" (seed: Int) {
  expect random_rows(seed).filter(row => not supplies_are_told(row)) == []
}

test "a leaf that's gone shows no number, though it had one" {
  var book = sew_as_sheets(["o x"])
  for place in book.places() { book.renumber(place, "7") }
  expect leaves(Survey(book)).map(row => (row.folio, row.number)) == [(1, "7"), (none, "")]
}

test "a loss is charged to each text that runs across it, unless that's all on inserted leaves" {
  expect states("<A x i:(B,B> A>") == ["runs across a loss", "begins imperfectly"]
  expect states("<A <B x B> A>") == ["runs across a loss", "runs across a loss"]
  expect state("<A i:<B o x A>") == "runs across a loss"
  expect state("<A i:<B,B]=3 x r A>") == "partly supplied"
  expect states("<A A] i:<B x i:B> [A A>") == ["1 gap", "complete"]
}

// A row whose text has a hole in the page before its gap, and another in the page after it.
fn with_holes(row: Str) -> Manuscript {
  var book = sew_as_sheets(["<A A],[A,A] {row} [A,A],[A A>"])
  places = book.places()
  for (place, side) in [(places[1], Side.verso), (places[places.size - 2], Side.recto)] {
    for index, mark in copy book.leaf_at(place).marks {
      book.change_mark(place, index, place, Mark { ..mark, side })
    }
  }

  book
}

test "a replaced gap isn't counted, though its pages have other marks just like its own" {
  expect texts(Survey(with_holes("x r")))[0].state == "2 gaps, partly supplied"
}

test "telling marks apart by their words never changes a text's state" (seed: Int) {
  for row in random_rows(seed) {
    book = with_holes(row)
    var quoted = copy book
    for place in book.places() {
      for index, mark in book.leaf_at(place).marks {
        quoted.change_mark(place, index, place, Mark { ..mark, words: "{index}" })
      }
    }

    expect texts(Survey(quoted)) == texts(Survey(book))
  }
}
