import ./example

test "the example's leaves add up, and its texts are where they were entered" {
  survey = Survey(example.manuscript())
  expect survey.tally == Tally { original: 54, lost: 7, inserted: 2, surviving: 49 }
  expect survey.passages.map(passage => "{passage.title} {survey.cite_passage(passage)}") == [
    "Gísla saga 1r–10v",
    "Gísla saga 11r–15v:18",
    "Hrafnkels saga 15v:19–28v",
    "Vísa 20r–20v",
    "Hrafnkels saga 29r–33v:24",
    "Bandamanna saga 34r–40v",
    "Bandamanna saga 41r–43v",
    "Auðunar þáttr 44r–49r:11",
  ]
}

test "a leaf that's gone is cited by its place" {
  survey = Survey(example.manuscript())
  expect survey.cite_leaf(11) == "leaf 4 of gathering II" and survey.cite_leaf(13) == "f. 11"
  expect survey.cite_loss(0) == "at the front of the book" and survey.cite_loss(11) == "after f. 10"
  expect survey.cite_gathering(0) == "ff. 1–7" and survey.cite_gathering(6) == "ff. 44–49"
  expect survey.mate_of(9) == 14
}
