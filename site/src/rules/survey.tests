import ./example

test "the example's leaves add up" {
  survey = Survey(example.manuscript())
  expect survey.tally == Tally { original: 54, lost: 7, inserted: 2, surviving: 49 }
}

expect Survey(example.manuscript()).mate_of(9) == 14
