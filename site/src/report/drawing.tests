import ../rules/example

fn shown(bands: [Band]) -> List<Text> {
  bands.map(band => {
    "{band.name} {band.left.name} {band.from.to_fixed(2)} {band.to.to_fixed(2)} {band.right.name}"
  })
}

test "the two halves of a sheet meet, and an outer sheet hangs lower" {
  expect strokes(Gathering(5)).map(stroke => stroke.path) == [
    "M24 0V0Q24 31 55 31H96",
    "M72 0V0Q72 20 92 20H96",
    "M120 0V0Q120 20 100 20H96",
    "M168 0V0Q168 31 137 31H96",
    "M216 0v5a4 4 0 0 0 8 0",
  ]

  expect stitches(Gathering(5)) == [(96, 13)] and height(Gathering(5)) == 35
}

test "a text's band is torn at a gap, and shares a page with the next text" {
  bands = text_bands(Survey(example.manuscript()))
  expect shown(clip(bands, 8, 8))
    == ["Gísla saga cut 0.00 3.00 torn", "Gísla saga torn 5.00 8.00 cut"]
  expect shown(clip(bands, 16, 9)) == [
    "Gísla saga cut 0.00 1.75 whole",
    "Hrafnkels saga whole 1.75 9.00 cut",
    "Vísa whole 6.00 7.00 whole",
  ]
}
