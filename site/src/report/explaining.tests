// Which discrepancy an explanation sets aside, and which edits it outlasts.
import ../rules/gathering { Gathering }
import ../rules/leaf { DiscrepancyKey, Event, Leaf, Mark, MarkKey, Side }
import ../rules/manuscript { Manuscript, Numbering }
import ../rules/names
import ../rules/place { Place }
import ../rules/sketch {
  misbind, random_books, random_misbound_books, sew_as_sheets, sew_with_singles,
}
import ../rules/survey { Survey }
import ./discrepancies
import ./reports { discrepancies_of, part_of }

fn reasons(book: Manuscript) -> List<Text> {
  discrepancies_of(book).filter_map(it => it.explanation)
}

// For each discrepancy in the numbers, whether it's explained.
fn are_explained(book: Manuscript) -> List<Bool> {
  discrepancies_of(book).filter(it => it.topic == :numbers).map(it => it.explanation is not none)
}

test "an explanation of the numbers lapses when either of them changes, or the leaves between" {
  var book = sew_as_sheets(["o c c o"])
  [first, second, _, last] = book.places() else panic("there are four leaves")
  book.renumber_all([(first, "1"), (last, "6")])
  finding = discrepancies_of(book)[0].key.finding
  book.explain(last, DiscrepancyKey { finding }, "A slip.")
  expect are_explained(book) == [true]

  var shifted = copy book
  shifted.renumber_all([(first, "2"), (last, "7")])
  expect are_explained(shifted) == [false, false]
  expect book.set_status(second, :lost) and are_explained(book) == [false]
}

// Explains each discrepancy in turn, in words of its own.
fn is_explained_one_by_one(take book: Manuscript) -> Bool {
  all = discrepancies_of(book)
  var expected: List<Text?> = List.filled(all.size, none)
  for at, found in all {
    discrepancies.explain(edit book, found, "Reason {at}")
    expected[at] = "Reason {at}"
    if discrepancies_of(book).map(it => it.explanation) != expected { return false }
  }

  true
}

test "an explanation sets aside just its own discrepancy, however crowded the leaf" (
  marks: List<(Event, Side)>,
) {
  var book = sew_as_sheets([each("o o o", "x o x", "<B o B>")])
  for (event, side) in marks[..min(marks.size, 8)] {
    book.add_mark(book.places()[1], Mark { event, side, name: "A" })
  }

  expect is_explained_one_by_one(book)
}

test "an explanation sets aside just its own discrepancy, in any book" (seed: Int) {
  expect is_explained_one_by_one(random_books(seed)[0])
}

fn located_reasons(book: Manuscript) -> List<Text> {
  discrepancies_of(book).map(it => "{it.location}: {it.explanation else "open"}")
}

test "an explanation stays with its mark when another is added or settled, or it's given a line" {
  var book = sew_as_sheets(["o <A,A]"])
  [before, place] = book.places() else panic("there are two leaves")
  discrepancies.explain(edit book, discrepancies_of(book)[0], "Unfinished")
  book.change_mark(place, 0, place, Mark { event: :begins_midway, name: "A" })
  book.change_mark(place, 1, place, Mark { ..book.leaf_at(place).marks[1], line: 9 })
  expect located_reasons(book)
    == ["where it begins imperfectly at 2r: open", "where it breaks off at 2v:9: Unfinished"]
  discrepancies.explain(edit book, discrepancies_of(book)[0], "Bad exemplar")
  expect book.set_status(before, :lost) and located_reasons(book) == ["at f. 1: Unfinished"]
}

test "an overlap's explanation leaves its mark's other queries, and outlasts a line but not a side" {
  var book = sew_with_singles(["<E [G G> E>"])
  queries: List<Text> = [
    "Gísla saga has a gap, but no leaf is lost (at f. 2).",
    "Gísla saga resumes, but hasn't broken off (at f. 2).",
    "Gísla saga starts in the middle of Egils saga (at f. 2).",
  ]

  expect part_of(book, :to_examine) == queries
  discrepancies.explain(edit book, discrepancies_of(book)[2], "In the margin.")
  expect part_of(book, :to_examine) == queries[..2]

  place = book.places()[1]
  resumption = copy book.leaf_at(place).marks[0]
  book.change_mark(place, 0, place, Mark { ..resumption, line: 5 })
  expect part_of(book, :explained) == ["{queries[2]} In the margin."]
  book.change_mark(place, 0, place, Mark { ..resumption, side: :verso })
  expect reasons(book) == []
}

// One of a gap's marks, in a book where just that gap has been explained.
data Explained { book: Manuscript, place: Place, index: Size }

fn Explained.mark(self) -> Mark { @book.leaf_at(@place).marks[@index] }

fn Explained.changed(self, to: Place, mark: Mark) -> Manuscript {
  var book = copy @book
  book.change_mark(@place, @index, to, mark)
  book
}

// Explains each queried gap in turn. Every mark is first given words of its own, to be known by.
fn explained_gaps(take book: Manuscript) -> List<Explained> {
  for at, place in book.places() {
    for index, mark in copy book.leaf_at(place).marks {
      book.change_mark(place, index, place, Mark { ..mark, words: "{at}.{index}" })
    }
  }

  survey = Survey(book)
  var all = List<Explained>()
  for gap in survey.lacunae.filter(it => not it.verdict.is_settled) {
    marks = [gap.broken, gap.resumed].filter_map(placed => placed)
    first = marks.first() else continue
    found = discrepancies_of(book).first_where(it => {
      it.leaf == survey.order[gap.leaf]
        and it.key.finding.starts_with(gap.verdict.name)
        and (gap.lost > 0 or it.evidence.own_mark() == first)
    })

    var explained = copy book
    discrepancies.explain(edit explained, found else panic("the gap is queried"), "Rubbed.")
    for placed in marks {
      place = survey.places[survey.order[placed.leaf]]
      index = book.leaf_at(place).marks.find(placed.mark) else panic("it's on its leaf")
      all.push(Explained { book: explained, place, index })
    }
  }

  all
}

fn random_explained_gaps(seed: Int) -> List<Explained> {
  explained_gaps(random_books(seed)[0]) + explained_gaps(random_misbound_books(seed)[1])
}

// The book with this mark given another side, kind, text or nearby leaf.
fn corrections(gap: Explained) -> List<Manuscript> {
  mark = gap.mark()
  others = Side.all.map(side => Mark { ..mark, side })
    + Event.all.map(event => Mark { ..mark, event })
    + ["A", "B"].map(name => Mark { ..mark, name })
  var books = others.filter(it => it != mark).map(it => gap.changed(gap.place, it))
  for to in gap.book.places() {
    is_near = to.gathering == gap.place.gathering and 0 < (to.leaf - gap.place.leaf).abs() <= 2
    if not is_near or not gap.book.leaf_at(to).status.survives { continue }
    var moved = gap.changed(to, mark)
    books.push(moved)

    // The gap may then have its old shape again, though the mark has another leaf.
    moved.remove_leaf(gap.place)
    books.push(moved)
  }

  books
}

test "a gap's explanation lapses when either mark has another leaf, side, kind or text" (
  seed: Int,
) {
  set_time_limit(120s)
  for gap in random_explained_gaps(seed) {
    expect reasons(gap.book) == ["Rubbed."]
    for book in corrections(gap) { expect reasons(book) == [] }
  }
}

// The findings, and the order of the marks.
fn outline(book: Manuscript) -> (List<Text>, List<Text>) {
  (
    discrepancies_of(book).map(it => it.key.finding),
    Survey(book).marks.map(placed => placed.mark.words),
  )
}

test "a gap's explanation outlasts a line, a new title and leaves outside it" (seed: Int) {
  set_time_limit(120s)
  for gap in random_explained_gaps(seed) {
    // A line can change the finding, or the order of a page's marks.
    lined = gap.changed(gap.place, Mark { ..gap.mark(), line: 12 })
    if outline(lined) == outline(gap.book) { expect reasons(lined) == ["Rubbed."] }

    var book = copy gap.book
    names.rename(edit book, :text, gap.mark().name, "Egla")
    book.add_gatherings(book.gatherings.size, [Gathering(2)])
    if book.is_read_as_bound() { book.add_gatherings(0, [Gathering(2)]) }
    expect reasons(book) == ["Rubbed."]
  }
}

test "a lapsed explanation doesn't come back when its leaves' marks get new ids" {
  var book = sew_as_sheets(["<A o A]=5 x x [A o A>"])
  places = book.places()
  discrepancies.explain(edit book, discrepancies_of(book)[0], "Abridged.")
  book.change_mark(places[2], 0, places[1], book.leaf_at(places[2]).marks[0])
  discrepancies.explain(edit book, discrepancies_of(book)[0], "3 is rubbed.")
  book.remove_leaf(places[2])
  expect discrepancies_of(book)[0].key.finding == "too_few_lost 2 5" and reasons(book) == []
}

test "an explanation stays with its gap, though a page has two that are alike" {
  var book = sew_as_sheets(["<A o o A>"])
  place = book.places()[1]
  for (event, line) in [(Event.breaks_off, 5), (:resumes, 8), (:breaks_off, 20), (:resumes, 25)] {
    book.add_mark(place, Mark { event, name: "A", line })
  }

  explained = each(0, 1)
  discrepancies.explain(edit book, discrepancies_of(book)[explained], "A hole.")
  for _ in 0..2 { book.remove_mark(place, 0) }
  expect discrepancies_of(book).size == 1 and reasons(book).size == explained
}

test "a gap's explanation outlasts a slip inside it, but not another original leaf" {
  var book = sew_as_sheets(["<A o A] o x [A o A>"])
  discrepancies.explain(edit book, discrepancies_of(book)[0], "4 is rubbed.")
  _ = book.add_leaves(book.places()[2], :leaf_after, Leaf { status: :inserted })
  expect reasons(book) == ["4 is rubbed."]
  misbind(edit book, 2, 2, 3)
  expect reasons(book) == []
}

test "a saved explanation that names no mark holds for both gaps, until one is reworded" {
  var book = sew_as_sheets(["(A,A] o"])
  place = book.places()[0]
  book.explain(place, DiscrepancyKey { finding: "no_loss 0 0", subject: "A" }, "Old")
  expect discrepancies_of(book).map(it => it.explanation else "open") == ["Old", "Old"]
  discrepancies.explain(edit book, discrepancies_of(book)[1], "New")
  expect discrepancies_of(book).map(it => it.explanation else "open") == ["open", "New"]
}

test "a saved explanation that names a mark but no gap holds for just that mark's gap" {
  var book = sew_as_sheets(["(A,A] o"])
  mark = MarkKey { event: :breaks_off, side: :verso, repeat: 0 }
  book.explain(
    book.places()[0],
    DiscrepancyKey { finding: "no_loss 0 0", subject: "A", mark },
    "Old",
  )

  discrepancies.explain(edit book, discrepancies_of(book)[0], "New")
  expect discrepancies_of(book).map(it => it.explanation else "open") == ["New", "Old"]
}

fn findings(book: Manuscript) -> List<Text> { discrepancies_of(book).map(it => it.key.finding) }

// Saved explanations are found by these spellings, so a change to one would lose people's work.
test "each finding about the texts and the folds is spelled as it's saved" {
  for (row, spelled) in [
    ("<A,A]=2 [A,A>", "no_loss 0 2"),
    ("<A,A] o x [A,A>", "away_from_loss 1 0"),
    ("<A A]=3 x [A,A>", "too_few_lost 1 3"),
    ("<A,A]=1 x x [A,A>", "too_many_lost 2 1"),
    ("<A,A] x r i x [A,A>", "partly_supplied 2 0"),
    ("<A x x A>", "runs_on 2 0"),
    ("x o", "outside_texts 1 0"),
    ("o A>", "no_start"),
    ("<A o", "no_end"),
    ("x [A,A>", "no_break"),
    ("<A <B B> A>", "overlap"),
    ("o", "single"),
    ("o r o", "replaces_nothing"),
  ] {
    expect findings(sew_with_singles([row])) == [spelled]
  }

  expect findings(sew_as_sheets(["o i"])) == ["mixed_sheet"]
  var misbound = sew_as_sheets(["o o o o"])
  misbind(edit misbound, 1, 1, 2)
  expect findings(misbound) == ["crossed"]
}

test "each finding about the numbers is spelled as it's saved" {
  for (numbers, numbering, spelled) in [
    ("1,2,3,3", Numbering.leaves, "repeats 3 3"),
    ("1,2,3,1", :leaves, "goes_back 3 1"),
    ("1,3,5,8", :pages, "wrong_side 5 8"),
    ("3,4,5,6", :leaves, "skips 2 0 start 3"),
    ("1,,,2", :leaves, "passes_over 2 1 2"),
    ("1,9,3,4", :leaves, "stray 1 9"),
  ] {
    var book = Manuscript([Gathering(4)], numbering: numbering)
    for at, number in numbers.split(',').list() { book.renumber(book.places()[at], number) }
    expect findings(book) == [spelled]
  }
}
