import ../rules/example

test "the example's texts are cited where they were entered" {
  survey = Survey(example.manuscript())
  expect survey.passages.map(it => "{it.title} {passage(survey, it)}") == [
    "Gísla saga 1r–10v",
    "Gísla saga 11r–15v:18",
    "Hrafnkels saga 15v:19–28v",
    "Vísa 20r–20v",
    "Hrafnkels saga 29r–33v:24",
    "Bandamanna saga 34r–40v",
    "Bandamanna saga 41r–43v",
    "Auðunar þáttr 44r–49r:11",
  ]
}

test "a leaf that's gone is cited by its place" {
  survey = Survey(example.manuscript())
  expect leaf(survey, 11) == "leaf 4 of gathering II" and leaf(survey, 13) == "f. 11"
  expect loss(survey, 0) == "at the front of the book" and loss(survey, 11) == "after f. 10"
  expect gathering(survey, 0) == "ff. 1–7" and gathering(survey, 6) == "ff. 44–49"
}
