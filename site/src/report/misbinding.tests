// What's reported of books that aren't read as they're bound.
import ../rules/gathering { Gathering }
import ../rules/leaf { Leaf, Mark }
import ../rules/manuscript { Manuscript }
import ../rules/samples { number_before_swap, swapped_njal }
import ../rules/sketch { misbind, random_misbound_books, sew_with_singles }
import ../rules/survey { Survey }
import ./cite
import ./description { Rubric }
import ./discrepancies
import ./reports { discrepancies_of, entry_of, part_of, tei_lines }
import ./rows

fn loci(book: Manuscript) -> List<Text> {
  tei_lines(book).filter(line => line.starts_with("<locus"))
}

fn njal() -> Manuscript {
  var book = swapped_njal()
  misbind(edit book, 9, 12, 4)
  book
}

test "a saga whose gatherings were swapped is complete, and is cited as it's read" {
  var book = njal()
  expect part_of(book, :contents) == ["1. Njáls saga (1r–4v, 9r–12v, 5r–8v): complete."]
  expect part_of(book, :scribes) == ["Hand A: 1r–4v, 9r–10v.", "Hand B: 11r–12v, 5r–8v."]
  expect part_of(book, :order) == ["Bound out of order. Read ff. 1–4, 9–12, 5–8."]
  expect entry_of(book).parts.map(part => part.rubric)[2..4] == [:collation, :order]
  expect part_of(book, :to_examine).is_empty()
  expect loci(book) == [
    `<locus from="1r" to="4v">1r–4v</locus>`,
    `<locus from="9r" to="12v">9r–12v</locus>`,
    `<locus from="5r" to="8v">5r–8v</locus>`,
  ]

  book.read_as_bound()
  expect part_of(book, :contents) == ["1. Njáls saga (1r–8v): complete."]
  expect part_of(book, :order).is_empty()
}

test "numbers are checked as bound, unless they're older than the misbinding" {
  var book = njal()
  number_before_swap(edit book)
  concordance: List<Text> = [
    "Leaves are cited here by their true count. Written numbers: ff. 1–4 as 1–4; ff. 5–8 as 9–12; ff. 9–12 as 5–8.",
  ]

  expect part_of(book, :numbering) == concordance
  expect part_of(book, :to_examine) == [
    "The numbers go from 12 to 5 (at f. 9).",
    "The numbers go from 4 to 9, skipping 4 leaves, but none is lost (at f. 5).",
  ]

  book.numbers_are_older = true
  expect part_of(book, :numbering) == concordance and part_of(book, :to_examine).is_empty()
  for at, number in ["8", "9", "10", "11"] { book.renumber(book.places()[4 + at], number) }
  expect part_of(book, :to_examine) == ["The number 8 is used twice (at f. 5)."]
}

test "leaves that are lost far apart make one gap if they're read together" {
  var book = sew_with_singles(["<E o E]=2 x", "o o o E>", "x [E o o"])
  misbind(edit book, 9, 12, 4)
  expect part_of(book, :contents) == ["1. Egils saga (1r–3v, 8r–10v, 4r–7v): 1 gap."]
  expect part_of(book, :lacunae) == [
    "2 leaves lost after f. 3. Egils saga breaks off at 3v and resumes at 8r, lacking text for about 2 leaves.",
  ]

  expect part_of(book, :to_examine).is_empty()
  expect part_of(book, :order) == ["Bound out of order. Read ff. 1–3, 8–10, 4–7."]
  expect part_of(book, :collation)[3].ends_with(" 1 leaf lost before f. 8.")
}

test "replacements that are bound elsewhere make good the loss where they're read" {
  var book = sew_with_singles(["<N o x x o N> r r"])
  expect part_of(book, :to_examine) == [
    "2 leaves are lost, but Njáls saga has no break (after f. 2).",
    "A replacement stands where no leaf is lost (at f. 5).",
  ]

  misbind(edit book, 7, 8, 4)
  expect part_of(book, :to_examine).is_empty()
  expect part_of(book, :contents) == ["1. Njáls saga (1r–2v, 5r–6v, 3r–4v): partly supplied."]
  expect part_of(book, :lacunae)
    == ["2 leaves lost after f. 2, and replaced. Njáls saga has no break."]
}

test "texts are listed as they're read, and keep their lines" {
  var book = sew_with_singles(["o o o G>", "<E o o o"])
  book.add_mark(book.places()[1], Mark { event: :ends, name: "Egils saga", line: 10 })
  book.add_mark(book.places()[1], Mark { event: :begins, name: "Gísla saga", line: 11 })
  misbind(edit book, 5, 8, none)
  expect part_of(book, :contents)
    == ["1. Egils saga (5r–8v, 1r–2r:10): complete.", "2. Gísla saga (2r:11–4v): complete."]
  expect part_of(book, :to_examine).is_empty()
  expect part_of(book, :order) == ["Bound out of order. Read ff. 5–8, 1–4."]
  expect rows.texts(Survey(book)).map(row => row.leaf) == [4, 1]
}

test "leaves that are added or removed leave the others in their order" {
  var book = njal()
  _ = book.add_leaves(book.places()[8], :leaf_before, Leaf { status: :inserted })
  expect part_of(book, :order) == ["Bound out of order. Read ff. 1–4, 9–13, 5–8."]
  book.add_gatherings(3, [Gathering(4)])
  expect part_of(book, :order) == ["Bound out of order. Read ff. 1–4, 9–13, 5–8, 14–17."]
  book.remove_gathering(0)
  expect part_of(book, :order) == ["Bound out of order. Read ff. 5–9, 1–4, 10–13."]
}

test "there's no Order if only leaves that are gone are out of place" {
  var book = sew_with_singles([each("o o", "x x"), "x c"])
  misbind(edit book, 3, 4, 1)
  expect part_of(book, :order).is_empty() and not book.is_read_as_bound()
}

test "Reorder changes only the binding of a misbound book" {
  var book = njal()
  book.reorder([2, 0, 1])
  expect part_of(book, :contents) == ["1. Njáls saga (5r–8v, 1r–4v, 9r–12v): complete."]
  book = njal()
  book.reorder([0, 2, 1])
  expect part_of(book, :contents) == ["1. Njáls saga (1r–12v): complete."]
  expect part_of(book, :order).is_empty() and book.is_read_as_bound()
}

test "a passage with an unmarked start or stop is cited by its one mark" {
  var book = sew_with_singles(["<A o", "o o", "o o"])
  misbind(edit book, 5, 6, 2)
  expect loci(book) == [`<locus from="1r">1r–?</locus>`]
}

test "losses are listed as they're read, each after the leaf that's read before it" {
  var book = sew_with_singles(["x <A,A>", "x o", "x o"])
  misbind(edit book, 5, 6, none)
  expect part_of(book, :lacunae).map(it => Text(it.cut_text(". No").0))
    == ["1 leaf lost at the front of the book", "1 leaf lost after f. 3", "1 leaf lost after f. 1"]
  expect rows.lacunae(Survey(book)).map(row => (row.leaf, row.location))
    == [(4, "at the front of the book"), (0, "after f. 3"), (2, "after f. 1")]
  expect discrepancies_of(book).map(it => it.leaf) == [4, 0, 2]
}

test "the advice for a gap goes by the leaf that's read next" {
  var book = sew_with_singles(["[A A>", "<A A]"])
  misbind(edit book, 3, 4, none)
  expect discrepancies_of(book).map(it => it.advice.first_bytes(21)) == ["A gathering ends here"]
}

// The same leaves, bound as they're read.
fn rebound(book: Manuscript) -> Manuscript {
  leaves = book.leaves()
  singles = book.order().map(at => {
    var single = Gathering(1)
    single.set_leaf(0, leaves[at])
    single
  })

  Manuscript(singles, numbering: book.numbering)
}

// The discrepancies that are about texts and replacements, each with its leaf's turn.
fn queries(survey: Survey) -> List<(Size, Text)> {
  found = discrepancies.find(survey)
    .filter(it => it.topic == :text or it.key.finding == "replaces_nothing")
  found.map(it => (survey.turns[it.leaf], it.title))
}

test "a misbound book has the same texts, states, gaps and stints as if it were bound rightly" (
  seed: Int,
) {
  for book in random_misbound_books(seed) {
    (misbound, right) = (Survey(book), Survey(rebound(book)))
    expect misbound.passages == right.passages and misbound.stints == right.stints
    expect rows.texts(misbound).map(it => (it.title, it.state))
      == rows.texts(right).map(it => (it.title, it.state))
    expect rows.lacunae(misbound).map(it => (it.missing, it.lost, it.verdict))
      == rows.lacunae(right).map(it => (it.missing, it.lost, it.verdict))
    expect queries(misbound) == queries(right)
  }
}

fn slips(survey: Survey) -> List<(Size, Text)> {
  discrepancies.find(survey)
    .filter(it => it.topic == :numbers)
    .map(it => (survey.turns[it.leaf], it.title))
}

test "older numbers have the slips that they'd have if the book were bound rightly" (seed: Int) {
  for book in random_misbound_books(seed) {
    var older = copy book
    older.numbers_are_older = true
    expect slips(Survey(older)) == slips(Survey(rebound(book)))
  }
}

test "the reading order changes nothing that's said of the binding" (seed: Int) {
  for book in random_misbound_books(seed) {
    var bound = copy book
    bound.read_as_bound()
    for rubric in [Rubric.extent, :collation, :numbering, :notes] {
      expect part_of(book, rubric) == part_of(bound, rubric)
    }

    expect rows.leaves(Survey(book)) == rows.leaves(Survey(bound))
  }
}

// The folios of the surviving leaves that are read from one turn to another.
fn folios_read(book: Manuscript, from: Size, to: Size) -> List<Int> {
  leaves = book.leaves()
  read = book.order()[from..to + 1].filter(at => leaves[at].status.survives)
  read.map(at => leaves[..at + 1].count(leaf => leaf.status.survives))
}

// Writes "1r–4v, 9r" out as its folios, or gives none if two of its spans could be one.
fn folios_cited(citation: Str) -> List<Int>? {
  var folios = List<Int>()
  for part in citation.split_text(", ") {
    ends = part.replace("v", "r").split_text("–").list().filter_map(it => it.cut('r').0.to_int())
    if folios.last() == ends[0] - 1 { return none }
    for folio in ends[0]..=ends[ends.size - 1] { folios.push(folio) }
  }

  folios
}

test "a citation has each folio that's read, in order, in as few spans as can be" (seed: Int) {
  for book in random_misbound_books(seed) {
    survey = Survey(book)
    for (from, to) in survey.passages.map(it => (it.from, it.to))
        + survey.stints.map(it => (it.from, it.to)) {
      citation = cite.spans(survey, from, to)
      expect folios_cited(citation) == folios_read(book, from.leaf, to.leaf)
      expect citation.starts_with(cite.point(survey, from))
        and citation.ends_with(cite.point(survey, to))
    }
  }
}

test "Order gives each folio once, as it's read, unless that's as bound" (seed: Int) {
  for book in random_misbound_books(seed) {
    read = folios_read(book, 0, book.leaves().size - 1)
    cited = part_of(book, :order)
      .map(it => folios_cited(it.replace("Bound out of order. Read ff. ", "").replace(".", "")))
    expect cited == if read.is_sorted() { [] } else { [some(read)] }
  }
}

test "a sheet that's turned halfway is queried, until its other half is turned too" {
  var book = sew_with_singles(["<G o o o o o o G>"])
  misbind(edit book, 2, 2, 3)
  expect part_of(book, :order) == ["Bound out of order. Read ff. 1, 3, 2, 4–8."]
  expect part_of(book, :to_examine)
    == ["A sheet of gathering I would cross another in the reading order (at f. 1)."]
  misbind(edit book, 6, 6, 7)
  expect part_of(book, :to_examine).is_empty()
  expect part_of(book, :order) == ["Bound out of order. Read ff. 1, 3, 2, 4–5, 7, 6, 8."]
  expect part_of(book, :contents)
    == ["1. Gísla saga (1r–1v, 3r–3v, 2r–2v, 4r–5v, 7r–7v, 6r–6v, 8r–8v): complete."]
  expect part_of(book, :collation)[1] == "I, ff. 1–8. Sheets: 1+8, 2+7, 3+6, 4+5."
}

test "sheets of two gatherings can cross, gone or not, and each is explained by itself" {
  var book = sew_with_singles(["c c", "o o"])
  misbind(edit book, 3, 3, 1)
  book.explain(book.places()[2], discrepancies_of(book)[1].key, "Cut apart.")
  expect part_of(book, :to_examine) == [
    "A sheet of gathering I would cross another in the reading order (at leaf 1 of gathering I).",
  ]
  book.add_gatherings(0, [Gathering(2)])
  expect part_of(book, :explained)
    == ["A sheet of gathering III would cross another in the reading order (at f. 3). Cut apart."]
}

// The first leaf of each gathering that has a sheet whose leaves alternate with another's.
fn truly_crossed(book: Manuscript) -> List<Size> {
  read = book.order()
  var sheets = List<(Size, List<Int>)>(), start = 0
  for gathering in book.gatherings {
    for fold in gathering.folds {
      sheets.push((start, [fold.first, fold.last].filter_map(at => read.find(start + at)).sorted()))
    }

    start += gathering.leaves.size
  }

  var found = List<Size>()
  for (first, a) in sheets {
    for (_, b) in sheets {
      if a[0] < b[0] < a[1] < b[1] or b[0] < a[0] < b[1] < a[1] { found.push_unique(first) }
    }
  }

  found
}

test "a gathering is queried once just if a sheet of it would cross another" (seed: Int) {
  for book in random_misbound_books(seed) {
    found = discrepancies_of(book).filter(it => it.key.finding == "crossed")
    expect found.map(it => it.leaf).sorted() == truly_crossed(book)
  }
}
