import ../rules/sketch { bind }

fn state(row: Str) -> Text { texts(Survey(bind([row])))[0].state }

test "a text is only called complete if nothing of it is known to be missing" {
  expect state("<A c A> o") == "complete"
  expect state("(A A] x [A,A]") == "begins imperfectly, 1 gap, ends imperfectly"
  expect state("<A A] <A A>") == "1 gap"
  expect state("<A o") == "not fully marked"
  expect state("<A x r A>") == "partly supplied"
}

fn states(row: Str) -> List<Text> { texts(Survey(bind([row]))).map(text => text.state) }

test "a supply takes the place of the gap, beginning or end that it fills, and no other" {
  expect state("r x (A A>") == "partly supplied"
  expect state("<A A] x r") == "partly supplied"
  expect state("x (A A] x r [A A] x [A A] x")
    == "begins imperfectly, 1 gap, ends imperfectly, partly supplied"
  expect state("x r (A A] x r [A A] x r") == "partly supplied"
  expect states("<A A] x r (B B>") == ["partly supplied", "partly supplied"]
  expect states("<A A] x r o x (B B>") == ["partly supplied", "begins imperfectly"]
}

test "a text that breaks off around another keeps its gap until both sides are supplied" {
  expect state("<A A] x r <B,B> x [A A>") == "1 gap, partly supplied"
  expect state("<A A] x <B,B> x r [A A>") == "1 gap, partly supplied"
  expect state("<A A] x r <B,B> x r [A A>") == "partly supplied"
}
