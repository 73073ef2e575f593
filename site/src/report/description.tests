import ../rules/gathering { Gathering }
import ../rules/leaf { Event, Line, Mark, Side }
import ../rules/manuscript { Manuscript }
import ../rules/sketch {
  entry_orders, random_books, random_gaps, random_rows, sew_with_singles, sketch,
}
import ./reports { entry_of, part_of }

fn entry_for(sketches: [Str]) -> Description { entry_of(sew_with_singles(sketches)) }

test "a break doesn't take in a loss from further on" {
  entry = entry_for(["<E E]=3 x o o o o o", "o o o x x o o o"])
  expect entry.part(:lacunae) == [
    "1 leaf lost after f. 2. Egils saga breaks off at 2v, lacking text for about 3 leaves.",
    "2 leaves lost after f. 10. No text is recorded.",
  ]

  expect entry.part(:to_examine) == [
    "Egils saga lacks text for about 3 leaves, but only 1 leaf is lost (after f. 2).",
    "2 leaves are lost where no text is recorded (after f. 10).",
  ]
}

test "two texts don't share a gap across surviving leaves" {
  entry = entry_for(["<E E]=1 x o o x (G=1 G>"])
  expect entry.part(:lacunae) == [
    "1 leaf lost after f. 2. Egils saga breaks off at 2v, lacking text for about 1 leaf.",
    "1 leaf lost after f. 4. Gísla saga begins imperfectly at 5r, lacking text for about 1 leaf.",
  ]

  expect entry.part(:to_examine).is_empty()
}

test "an imperfect beginning doesn't take in a loss from further back" {
  entry = entry_for(["o x o o x (G o G>"])
  expect entry.part(:lacunae) == [
    "1 leaf lost after f. 1. No text is recorded.",
    "1 leaf lost after f. 3. Gísla saga begins imperfectly at 4r.",
  ]

  expect entry.part(:to_examine) == ["1 leaf is lost where no text is recorded (after f. 1)."]
}

test "a gap's lost leaves are each given after their own folio" {
  entry = entry_for(["<E o E]=2 x i x [E o E>"])
  expect entry.part(:lacunae) == [
    "1 leaf lost after f. 3, 1 leaf lost after f. 4. Egils saga breaks off at 3v and resumes at 5r, lacking text for about 2 leaves.",
  ]

  expect entry.part(:to_examine).is_empty()
}

test "a query about such a gap gives each place too" {
  entry = entry_for(["x x i x (E=1 o E>"])
  expect entry.part(:lacunae) == [
    "2 leaves lost at the front of the book, 1 leaf lost after f. 1. Egils saga begins imperfectly at 2r, lacking text for about 1 leaf.",
  ]

  expect entry.part(:to_examine) == [
    "Egils saga lacks text for about 1 leaf, but 3 leaves are lost (at the front of the book and after f. 1).",
  ]
}

// Counts the lost leaves that follow each folio, without looking at any text.
fn true_losses(row: Str) -> List<Text> {
  var counts = Map<Int, Int>(), folio = 0
  for leaf in sketch(row) {
    if leaf.status.survives { folio += 1 }
    if leaf.status == :lost { counts.get_or_insert(folio, 0) += 1 }
  }

  counts.map((after, count) => {
    place = if after == 0 { "at the front of the book" } else { "after f. {after}" }
    "{count.with_noun("leaf", "leaves")} lost {place}"
  })
}

fn stated_losses(row: Str) -> List<Text> {
  entry_for([row]).part(:lacunae).flat_map(paragraph => {
    clauses = paragraph.replace("f. ", "f ").replace(". ", ", ").split_text(", ").list()
    losses = clauses.filter(clause => clause.contains(" lost "))
    losses.map(clause => clause.replace("after f ", "after f. "))
  })
}

test "Lacunae reports every lost leaf once, and just where it's lost" (seed: Int) {
  expect random_rows(seed).filter(row => stated_losses(row) != true_losses(row)) == []
}

test "a gap that replacements fill is called replaced" {
  entry = entry_for(["<N o N]=2 x x r r [N o N>"])
  expect entry.part(:contents) == ["1. Njáls saga (1r–3v, 6r–8v): partly supplied."]
  expect entry.part(:lacunae)
    == ["2 leaves lost after f. 3, and replaced. Njáls saga breaks off at 3v and resumes at 6r."]
  expect entry.part(:to_examine).is_empty()
}

test "a gap that's queried stays queried, whatever replacements it holds" {
  entry = entry_for(["<N o N]=3 x x r r [N o N>"])
  expect entry.part(:contents) == ["1. Njáls saga (1r–3v, 6r–8v): 1 gap."]
  expect entry.part(:to_examine)
    == ["Njáls saga lacks text for about 3 leaves, but only 2 leaves are lost (after f. 3)."]
}

test "a gap stays a gap if the text resumes on its replacement" {
  entry = entry_for(["<N o N]=2 x x r:[N r o o N>"])
  expect entry.part(:contents) == ["1. Njáls saga (1r–3v, 4r–8v): 1 gap, partly supplied."]
  expect entry.part(:lacunae) == [
    "2 leaves lost after f. 3. Njáls saga breaks off at 3v and resumes at 4r, lacking text for about 2 leaves.",
  ]
}

test "a text that begins on replacements is supplied, and is named at their loss" {
  partly = entry_for(["x x x x", "r:<N r r r", "o o o N>"])
  wholly = entry_for(["x x x x", "r:<N r r r:N>", "o o o o"])
  expect partly.part(:contents) == ["1. Njáls saga (1r–8v): partly supplied."]
  expect wholly.part(:contents) == ["1. Njáls saga (1r–4v): wholly supplied."]
  for entry in [partly, wholly] {
    expect entry.part(:lacunae)
      == ["4 leaves lost at the front of the book, and replaced. Njáls saga has no break."]
  }
}

test "other written numbers change nothing that's said of the texts, losses, folds or scribes" (
  seed: Int,
) {
  for book in random_books(seed) {
    var renumbered = copy book
    places = book.places()
    renumbered.renumber_all(List.filled_by(places.size, at => (places[at], "{places.size - at}")))
    (before, after) = (entry_of(book), entry_of(renumbered))
    for rubric in [Rubric.contents, :extent, :collation, :lacunae, :scribes, :notes] {
      expect after.part(rubric) == before.part(rubric)
    }
  }
}

test "a paginated book's numbers are called page numbers" {
  var book = Manuscript([Gathering(4)], numbering: :pages)
  for at, place in book.places() { book.renumber(place, ["1", "3", "4", "6"][at]) }
  expect entry_of(book).part(:numbering) == [
    "Leaves are cited here by their true count. Page numbers written on the rectos: ff. 1–2 as 1–3; ff. 3–4 as 4–6.",
  ]
}

expect file_stem(Details { shelfmark: `../AM 162 A: fol.\θ` }) == "AM-162-A-fol-θ"

test "a saga that has lost a leaf isn't complete, though a verse on a slip breaks off there" {
  entry = entry_for(["<E o i:<V,V] x E>"])
  expect entry.part(:contents)
    == ["1. Egils saga (1r–4v): runs across a loss.", "2. V (3r–3v): ends imperfectly."]
  expect entry.part(:lacunae) == ["1 leaf lost after f. 3. V breaks off at 3v."]
  expect entry.part(:to_examine) == ["1 leaf is lost, but Egils saga has no break (after f. 3)."]
}

test "a gap is queried if only one of its places has a replacement" {
  entry = entry_for(["<N o N]=3 x r i x x [N N>"])
  expect entry.part(:contents) == ["1. Njáls saga (1r–3v, 6r–7v): 1 gap."]
  expect entry.part(:lacunae) == [
    "1 leaf lost after f. 3, 2 leaves lost after f. 5. Njáls saga breaks off at 3v and resumes at 6r, lacking text for about 3 leaves.",
  ]

  expect entry.part(:to_examine)
    == ["Only part of the gap in Njáls saga is replaced (after f. 3 and after f. 5)."]
}

test "such a gap is queried for its estimate alone, if that's wrong" {
  expect entry_for(["<N o N]=4 x r i x x [N N>"]).part(:to_examine) == [
    "Njáls saga lacks text for about 4 leaves, but only 3 leaves are lost (after f. 3 and after f. 5).",
  ]
}

test "a gap is replaced if each place has a replacement, and one may serve two" {
  each_own = entry_for(["<N o N]=3 x r i x x r [N N>"])
  shared = entry_for(["<N o N]=3 x r x x [N N>"])
  expect each_own.part(:contents) == ["1. Njáls saga (1r–3v, 7r–8v): partly supplied."]
  expect shared.part(:contents) == ["1. Njáls saga (1r–3v, 5r–6v): partly supplied."]
  for entry in [each_own, shared] {
    expect entry.part(:lacunae)[0].contains(", and replaced. ")
    expect entry.part(:to_examine).is_empty()
  }
}

test "a text still begins imperfectly if only part of its beginning is replaced" {
  entry = entry_for(["x x i x r (N o N>"])
  expect entry.part(:contents) == ["1. Njáls saga (3r–5v): begins imperfectly."]
  expect entry.part(:lacunae) == [
    "2 leaves lost at the front of the book, 1 leaf lost after f. 1. Njáls saga begins imperfectly at 3r.",
  ]

  expect entry.part(:to_examine)
    == ["Only part of the gap in Njáls saga is replaced (at the front of the book and after f. 1)."]
}

// The places that Lacunae calls replaced, though neither folio beside them is a replacement.
fn falsely_replaced(row: Str) -> List<Text> {
  folios = sketch(row).filter(leaf => leaf.status.survives)
  told = entry_for([row]).part(:lacunae).filter(it => it.contains(", and replaced. "))
  var found = List<Text>()
  for after in 0..=folios.size {
    place = if after == 0 { "at the front of the book," } else { "after f. {after}," }
    is_supplied = [after - 1, after].any(at => folios.get(at)?.status == :replacement)
    if not is_supplied and told.any(it => it.contains(place)) { found.push(place) }
  }

  found
}

test "no lost leaf is called replaced unless a replacement stands beside its place" (seed: Int) {
  expect random_gaps(seed).filter(row => not falsely_replaced(row).is_empty()) == []
}

test "a saga that starts on a slip and runs on over another's leaves is queried" {
  expect entry_for(["<E o i:<G o G> E> o"]).part(:to_examine)
    == ["Gísla saga starts in the middle of Egils saga (at f. 3)."]
  expect entry_for(["<E o i:<G,G> o o E> o"]).part(:to_examine).is_empty()
  expect entry_for(["<E E> i:<G o G> o o"]).part(:to_examine).is_empty()
}

test "a saga's replaced last leaf doesn't make good the gathering that's lost after it" {
  rest = ["x x x x x x x x", "<G o o G>"]
  entry = entry_for(["<E o o x r:E>"] + rest)
  expect entry.part(:lacunae) == [
    "1 leaf lost after f. 3, and replaced. Egils saga has no break.",
    "8 leaves lost after f. 4. No text is recorded.",
  ]

  expect entry.part(:to_examine) == ["8 leaves are lost where no text is recorded (after f. 4)."]
  expect entry_for(["<E o o o r:E>"] + rest).part(:lacunae)
    == ["8 leaves lost after f. 5, and replaced. Egils saga has no break."]
}

test "nor do its replaced first leaves make good the gathering that's lost before it" {
  entry = entry_for(["x x x x", "r:<G r x x o o o G>"])
  expect entry.part(:contents) == ["1. Gísla saga (1r–6v): partly supplied."]
  expect entry.part(:lacunae) == [
    "4 leaves lost at the front of the book. No text is recorded.",
    "2 leaves lost after f. 2, and replaced. Gísla saga has no break.",
  ]

  expect entry.part(:to_examine)
    == ["4 leaves are lost where no text is recorded (at the front of the book)."]
}

test "a saga that only begins and ends on inserted leaves keeps its own loss" {
  entry = entry_for(["<E o o E]", "i:<G x r o o o i:G>"])
  expect entry.part(:contents)
    == ["1. Egils saga (1r–4v): ends imperfectly.", "2. Gísla saga (5r–10v): partly supplied."]
  expect entry.part(:lacunae) == [
    "No leaf is known to be lost. Egils saga breaks off at 4v.",
    "1 leaf lost after f. 5, and replaced. Gísla saga has no break.",
  ]

  expect entry.part(:to_examine) == ["Egils saga has a gap, but no leaf is lost (at f. 4)."]
}

test "such a saga divides another's gap" {
  expect entry_for(["<E o E]=1 x", "i:<G o o o o i:G>", "x [E o E>"]).part(:to_examine) == []
}

// A row's entry, for each order that these marks could be entered in on one of its leaves.
fn entries_with(row: Str, at: Size, marks: [Mark]) -> List<Description> {
  entry_orders(marks).map(entered => {
    var book = sew_with_singles([row])
    for mark in entered { book.add_mark(book.places()[at], mark) }
    entry_of(book)
  })
}

fn egil(event: Event, side: Side = :recto, line: Line? = none) -> Mark {
  Mark { event, name: "Egils saga", side, line }
}

test "a saga that begins, breaks off and resumes on one page doesn't begin imperfectly" {
  for entry in entries_with("x o o E>", 1, [egil(:begins), egil(:breaks_off), egil(:resumes)]) {
    expect entry.part(:contents) == ["1. Egils saga (1r, 1r–3v): 1 gap."]
    expect entry.part(:to_examine) == [
      "1 leaf is lost where no text is recorded (at the front of the book).",
      "Egils saga has a gap, but no leaf is lost (at f. 1).",
    ]
  }
}

test "an end that has no line follows its page's break and resumption" {
  marks = [
    egil(:ends, side: :verso),
    egil(:breaks_off, side: :verso, line: 10),
    egil(:resumes, side: :verso, line: 15),
  ]

  for entry in entries_with("<E o o x", 2, marks) {
    expect entry.part(:contents) == ["1. Egils saga (1r–3v:10, 3v:15–3v): 1 gap."]
  }
}

test "a fragment that begins imperfectly with no line is the first on its page" {
  marks = [
    Mark { event: :begins, name: "Vísa", line: 20 },
    Mark { event: :ends, name: "Vísa", line: 28 },
    Mark { ..egil(:begins_midway), missing: 1 },
    egil(:ends),
  ]

  for entry in entries_with("x o o o", 1, marks) {
    expect entry.part(:contents)
      == ["1. Egils saga (1r): begins imperfectly.", "2. Vísa (1r:20–1r:28): complete."]
    expect entry.part(:to_examine) == []
  }
}

test "two verses on one page that have no lines go by whose beginning was entered first" {
  verses = ["Vísa 1", "Vísa 2"]
  marks = verses.flat_map(name => [Mark { event: :begins, name }, Mark { event: :ends, name }])
  entries = entries_with("o o o o", 0, marks)
  for at, entered in entry_orders(marks) {
    [first, second] = entered.filter(mark => mark.event == :begins) else panic("two begin")
    expect entries[at].part(:contents)
      == ["1. {first.name} (1r): complete.", "2. {second.name} (1r): complete."]
  }
}

test "a saga's start goes before an end on its page whose own start isn't marked" {
  marks = [egil(:ends), Mark { event: :begins, name: "Gísla saga" }]
  for entry in entries_with("o o o G>", 0, marks) {
    expect entry.part(:contents)
      == ["1. Gísla saga (1r–4v): complete.", "2. Egils saga (?–1r): not fully marked."]
  }
}

test "a verse on a slip divides a gap once its end isn't marked" {
  var book = sew_with_singles(["<E E]=1 i:<V,V> x [E,E>"])
  expect part_of(book, :to_examine) == []
  book.remove_mark(book.places()[2], 1)
  expect part_of(book, :lacunae) == [
    "No leaf is known to be lost. Egils saga breaks off at 2v, lacking text for about 1 leaf.",
    "1 leaf lost after f. 3. Egils saga resumes at 4r.",
  ]

  expect part_of(book, :to_examine) == [
    "Egils saga has a gap, but no leaf is lost (at f. 2).",
    "V starts, but its end isn't marked (at f. 3).",
  ]
}
