import ../rules/example
import ../rules/sketch { misbind, random_books, random_misbound_books, sew_as_sheets }

fn shown(bands: [Band]) -> List<Text> {
  bands.map(band => {
    "{band.name} {band.left.name} {band.from.to_fixed(2)} {band.to.to_fixed(2)} {band.right.name}"
  })
}

test "the two halves of a sheet meet, and an outer sheet hangs lower" {
  expect strokes(Gathering(5)).map(stroke => stroke.path) == [
    "M24 0V0Q24 31 55 31H96",
    "M72 0V0Q72 20 92 20H96",
    "M120 0V0Q120 20 100 20H96",
    "M168 0V0Q168 31 137 31H96",
    "M216 0v5a4 4 0 0 0 8 0",
  ]

  expect stitches(Gathering(5)) == [(96, 13)] and height(Gathering(5)) == 35
}

test "a text's band is torn at a gap, and shares a page with the next text" {
  bands = text_bands(Survey(example.manuscript()))
  expect shown(clip(bands, 8, 8))
    == ["Gísla saga cut 0.00 3.00 torn", "Gísla saga torn 5.00 8.00 cut"]
  expect shown(clip(bands, 16, 9)) == [
    "Gísla saga cut 0.00 1.75 whole",
    "Hrafnkels saga whole 1.75 9.00 cut",
    "Vísa whole 6.00 7.00 whole",
  ]
}

test "in any book, each text is drawn from its first leaf to its last, and each leaf has a line" (
  seed: Int,
) {
  for book in random_books(seed) {
    survey = Survey(book)
    spans = survey.passages.map(it => (it.from, it.to)) + survey.stints.map(it => (it.from, it.to))
    for index, band in text_bands(survey) + scribe_bands(survey) {
      (from, to) = spans[index]
      expect F64(from.page()) <= 2.0 * band.from < F64(from.page() + 1)
      expect F64(to.page()) < 2.0 * band.to <= F64(to.page() + 1)
      expect band.from < band.to
    }

    for gathering in book.gatherings {
      expect strokes(gathering).size == gathering.leaves.size
      for outer in gathering.folds {
        inside = gathering.folds.filter(fold => outer.first < fold.first < outer.last)
        expect inside.all(fold => depth(fold, gathering) < depth(outer, gathering))
      }
    }
  }
}

test "a text is drawn over its own leaves, and cut where the reading jumps" {
  var book = sew_as_sheets(["<A o o o", "o A] <B B>", "o o o o"])
  misbind(edit book, 9, 12, 4)
  expect shown(text_bands(Survey(book))) == [
    "A whole 0.00 4.00 cut",
    "A cut 8.00 12.00 cut",
    "A cut 4.00 6.00 torn",
    "B whole 6.00 8.00 whole",
  ]

  expect jumps(Survey(book)).map((at, folio) => (at, folio)) == [(3, 9), (11, 5)]
}

test "a jump leads from one surviving leaf to another" {
  var book = sew_as_sheets(["o o o x", "o o o o", "x o o o"])
  expect jumps(Survey(book)).is_empty()
  misbind(edit book, 9, 12, 4)
  expect jumps(Survey(book)).map((at, folio) => (at, folio)) == [(2, 8), (11, 4)]
}

test "a text that isn't closed doesn't follow a jump to the next text's leaf" {
  var book = sew_as_sheets(["<B B>", "<A o"])
  misbind(edit book, 3, 4, none)
  expect shown(text_bands(Survey(book))) == ["A whole 2.00 4.00 cut", "B whole 0.00 2.00 whole"]
}

test "in a misbound book, each text and scribe is drawn over just the leaves that it's read on" (
  seed: Int,
) {
  for book in random_misbound_books(seed) {
    survey = Survey(book)
    (texts, hands) = (text_bands(survey), scribe_bands(survey))
    for turn, at in book.order() {
      for scribe in survey.scribes {
        expect clip(hands, at, 1).any(it => it.name == scribe)
          == survey.stints.any(it => it.scribe == scribe and it.from.leaf <= turn <= it.to.leaf)
      }

      for title in survey.titles {
        own = survey.passages.filter(it => it.title == title)
        runs_in =
          turn > 0 and survey.order[turn - 1] + 1 == at and own.any(it => it.to.leaf == turn)
        expect clip(texts, at, 1).any(it => it.name == title)
          == (runs_in or own.any(it => it.covers(turn)))
      }
    }
  }
}
