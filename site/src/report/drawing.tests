import ../rules/example
import ../rules/sketch { random_books }

fn shown(bands: [Band]) -> List<Text> {
  bands.map(band => {
    "{band.name} {band.left.name} {band.from.to_fixed(2)} {band.to.to_fixed(2)} {band.right.name}"
  })
}

test "the two halves of a sheet meet, and an outer sheet hangs lower" {
  expect strokes(Gathering(5)).map(stroke => stroke.path) == [
    "M24 0V0Q24 31 55 31H96",
    "M72 0V0Q72 20 92 20H96",
    "M120 0V0Q120 20 100 20H96",
    "M168 0V0Q168 31 137 31H96",
    "M216 0v5a4 4 0 0 0 8 0",
  ]

  expect stitches(Gathering(5)) == [(96, 13)] and height(Gathering(5)) == 35
}

test "a text's band is torn at a gap, and shares a page with the next text" {
  bands = text_bands(Survey(example.manuscript()))
  expect shown(clip(bands, 8, 8))
    == ["Gísla saga cut 0.00 3.00 torn", "Gísla saga torn 5.00 8.00 cut"]
  expect shown(clip(bands, 16, 9)) == [
    "Gísla saga cut 0.00 1.75 whole",
    "Hrafnkels saga whole 1.75 9.00 cut",
    "Vísa whole 6.00 7.00 whole",
  ]
}

test "in any book, each text is drawn from its first leaf to its last, and each leaf has a line" (
  seed: Int,
) {
  for book in random_books(seed) {
    survey = Survey(book)
    spans = survey.passages.map(it => (it.from, it.to)) + survey.stints.map(it => (it.from, it.to))
    for index, band in text_bands(survey) + scribe_bands(survey) {
      (from, to) = spans[index]
      expect F64(from.page()) <= 2.0 * band.from < F64(from.page() + 1)
      expect F64(to.page()) < 2.0 * band.to <= F64(to.page() + 1)
      expect band.from < band.to
    }

    for gathering in book.gatherings {
      expect strokes(gathering).size == gathering.leaves.size
      for outer in gathering.folds {
        inside = gathering.folds.filter(fold => outer.first < fold.first < outer.last)
        expect inside.all(fold => depth(fold, gathering) < depth(outer, gathering))
      }
    }
  }
}
