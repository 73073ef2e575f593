import ../rules/sketch { bind }

fn state(row: Str) -> Text { texts(Survey(bind([row])))[0].state }

test "a text is only called complete if nothing of it is known to be missing" {
  expect state("<A c A> o") == "complete"
  expect state("(A A] x [A,A]") == "begins imperfectly, 1 gap, ends imperfectly"
  expect state("<A A] <A A>") == "1 gap"
  expect state("<A o") == "not fully marked"
  expect state("<A x r A>") == "partly supplied"
}
