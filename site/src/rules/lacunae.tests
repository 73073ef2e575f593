import ./sketch { random_gaps, random_rows, sketch }

fn lacunae_of(leaves: [Leaf]) -> List<Lacuna> {
  marks = reading.text_marks(leaves)
  compare(leaves, marks, reading.passages(leaves, marks))
}

// Each lacuna's verdict, its number of lost leaves, and where it's shown.
fn judged(row: Str) -> List<Text> {
  lacunae_of(sketch(row)).map(lacuna => "{lacuna.verdict.name} {lacuna.lost} at {lacuna.leaf}")
}

test "a gap is compared with the leaves that are lost in it" {
  expect judged("<A A]=2 x x [A A>") == ["agrees 2 at 2"]
  expect judged("<A A]=3 x x [A A>") == ["too_few_lost 2 at 2"]
  expect judged("<A A]=1 x x [A A>") == ["too_many_lost 2 at 2"]
  expect judged("<A A] x x [A A>") == ["unestimated 2 at 2"]
  expect judged("<A A]=2 [A A>") == ["no_loss 0 at 1"]
}

test "a book can be defective at either end" {
  expect judged("x (A=1 A] x x") == ["agrees 1 at 0", "unestimated 2 at 3"]
  expect judged("o (A A]") == ["no_loss 0 at 1", "no_loss 0 at 2"]
}

test "one loss can take the end of a text and the start of the next" {
  expect judged("<A A]=1 x x x (B=2 B>") == ["agrees 3 at 2"]
}

test "a cancelled leaf explains no gap, and needs no explaining" {
  expect judged("<A c A>").is_empty()
  expect judged("<A A] c [A A>") == ["no_loss 0 at 1"]
  expect judged("<A A]=1 c x c [A A>") == ["agrees 1 at 3"]
}

test "each loss that the text doesn't show is listed" {
  expect judged("x <A x c x o x A> x <B,B>")
    == ["outside_texts 1 at 0", "runs_on 2 at 2", "runs_on 1 at 6", "outside_texts 1 at 8"]
}

test "a replacement makes a loss good, but any other insertion doesn't" {
  expect judged("<A x r o r x A>") == ["supplied 1 at 1", "supplied 1 at 5"]
  expect judged("<A x i A>") == ["runs_on 1 at 1"]
}

test "a replacement makes a gap good only from inside it, and beside its lost leaves" {
  expect judged("<A A]=2 r x x [A A>") == ["supplied 2 at 3"]
  expect judged("<A A] x c r [A A>") == ["supplied 1 at 2"]
  expect judged("<A A] x i r [A A>") == ["unestimated 1 at 2"]
  expect judged("<A A] x r:<B B>") == ["unestimated 1 at 2"]
  expect judged("<B r:B> x (A A>") == ["unestimated 1 at 2"]
  expect judged("<A A] x r r:[A A>") == ["unestimated 1 at 2"]
  expect judged("<A r:A] r x [A A>") == ["unestimated 1 at 3"]
  expect judged("<A A] x r o [A A>") == ["away_from_loss 1 at 2"]
}

test "a gap is only partly replaced if one of its places has no replacement in the gap" {
  expect judged("<A A] x r i x [A A>") == ["partly_supplied 2 at 2"]
  expect judged("<A A] x i:<B,B> c r c x [A A>") == ["partly_supplied 2 at 2"]
  expect judged("<A A] r x i x r:<B B>") == ["partly_supplied 2 at 3"]
  expect judged("<A A] x r i x r:[A A>") == ["unestimated 2 at 2"]
  expect judged("<A A] x r i c [A A>") == ["supplied 1 at 2"]
}

test "a text on a slip doesn't split the gap that it's bound into" {
  expect judged("<A A]=1 i:<B,B> x [A A>") == ["agrees 1 at 3"]
}

test "a text divides a gap unless every surviving leaf that it's on is inserted" {
  expect judged("<A A] i:<B c i x i:B> [A A>") == ["unestimated 1 at 5"]
  expect judged("<A A] i:<B,B> x [A i:<B,B> A>") == ["unestimated 1 at 3"]
  expect judged("<A A] x i:<B o i:B> x [A A>") == ["unestimated 1 at 2", "unestimated 1 at 6"]
  expect judged("<A A] i:<B x r i:B> [A A>")
    == ["no_loss 0 at 1", "supplied 1 at 3", "no_loss 0 at 6"]

  // It's taken to run on from a start whose end isn't marked.
  expect judged("<A A] i:<B x o i:<B,B>") == ["no_loss 0 at 1", "runs_on 1 at 3"]
}

test "an original leaf parts a break from any mark but its own text's resumption" {
  for next in ["(B B>", "[B B>", "(A A>"] {
    expect judged("<A A] x o x {next}") == ["unestimated 1 at 2", "unestimated 1 at 4"]
    expect judged("<A A] x i x {next}") == ["unestimated 2 at 2"]
    expect judged("<A A] o x o {next}")
      == ["no_loss 0 at 1", "outside_texts 1 at 3", "no_loss 0 at 5"]
  }
}

test "a gap stops at the next mark" {
  expect judged("<A A] r:<B x B>") == ["no_loss 0 at 1", "supplied 1 at 3"]
}

test "a gap has to start and stop at the edges of the loss" {
  expect judged("<A A] o x [A A>") == ["away_from_loss 1 at 3"]
  expect judged("<A A] x o [A A>") == ["away_from_loss 1 at 2"]
  expect judged("<A A] x o x [A A>") == ["away_from_loss 2 at 2"]

  // The break is on a recto, the resumption is on a verso, and the resumption is down the page.
  for (at, side, line) in [(1, leaf.Side.recto, 1), (3, :verso, 1), (3, :recto, 2)] {
    var leaves = sketch("<A A] x [A A>")
    leaves[at].marks[0].side = side
    leaves[at].marks[0].line = line
    expect lacunae_of(leaves).map(lacuna => lacuna.verdict) == [:away_from_loss]
  }
}

test "every break and resumption is in exactly one lacuna" (leaves: List<Leaf>) {
  marks = leaves.flat_map(leaf => leaf.marks)
  found = lacunae_of(leaves)
  expect found.count(it => it.broken is not none) == marks.count(mark => mark.event == :breaks_off)
  expect found.count(it => it.resumed is not none)
    == marks.count(mark => mark.event is :resumes | :begins_midway)
}

// Walks away from a mark, as far as an original leaf or the next mark that counts.
fn lost_in_reach(leaves: [Leaf], start: Int, step: Int) -> Int {
  marks = reading.text_marks(leaves)
  passages = reading.passages(leaves, marks)
  var at = start + step, lost = 0
  while leaves.get(at) is some(leaf) {
    if leaf.status == :original { break }
    if leaf.marks.any(mark => not is_whole_text_on_slips(mark.name, marks, passages, leaves)) {
      break
    }

    if leaf.status == :lost { lost += 1 }
    at += step
  }

  lost
}

fn takes_what_it_reaches(row: Str) -> Bool {
  leaves = sketch(row)
  lacunae_of(leaves).all(gap => match (gap.broken, gap.resumed) {
    (some(broken), some(resumed)) => {
      between = leaves[min(broken.leaf + 1, resumed.leaf)..resumed.leaf]
      is_one_text = resumed.mark.event == :resumes and resumed.mark.name == broken.mark.name
      gap.lost == between.count(leaf => leaf.status == :lost)
        and (is_one_text or between.all(leaf => leaf.status != :original))
    }
    (some(broken), none) => gap.lost == lost_in_reach(leaves, broken.leaf, 1)
    (none, some(resumed)) => gap.lost == lost_in_reach(leaves, resumed.leaf, -1)
    (none, none) => true
  })
}

test "a gap takes all the lost leaves that it reaches, and no others" (seed: Int) {
  expect random_rows(seed).filter(row => not takes_what_it_reaches(row)) == []
}

// Whether some lost leaves in these words have no "r" on either side.
fn has_bare_place(inside: Str) -> Bool {
  var rest = " {inside} "
  while rest.contains(" r x ") or rest.contains(" x r ") {
    rest = rest.replace(" r x ", " r ").replace(" x r ", " r ")
  }

  rest.contains(" x ")
}

// Each gap is judged again with its unmarked replacements as slips, which make nothing good.
fn gaps_heed_replacements(row: Str) -> Bool {
  words = row.words().list()
  otherwise = lacunae_of(sketch(words.map(word => if word == "r" { "i" } else { word }).join(" ")))
  every index, gap in lacunae_of(sketch(row)) {
    marks = [gap.broken, gap.resumed].filter_map(placed => placed)
    inside = words[gap.from..gap.to].filter(word => word != "c").join(" ")
    is_filled = (" {inside} ".contains(" r x ") or " {inside} ".contains(" x r "))
      and not marks.any(placed => words[placed.leaf].starts_with("r:"))
    plain = otherwise[index].verdict
    filled: Verdict = if has_bare_place(inside) { :partly_supplied } else { :supplied }
    marks.is_empty()
      or (plain is not :supplied | :partly_supplied
        and gap.verdict == if is_filled and plain.is_settled { filled } else { plain })
  }
}

test "a gap is replaced just when it would pass, and a whole supply is beside each loss" (
  seed: Int,
) {
  rows = random_rows(seed) + random_gaps(seed)
  expect rows.filter(row => not gaps_heed_replacements(row)) == []
}

test "a replacement that has a loss in its own text serves none outside every text" {
  expect judged("<A x r r:A> x") == ["supplied 1 at 1", "outside_texts 1 at 4"]
  expect judged("<A x c r c r:A> c x") == ["supplied 1 at 1", "outside_texts 1 at 7"]
  expect judged("<A x r:A> r:<B,B> x") == ["supplied 1 at 1", "outside_texts 1 at 4"]

  // A text's gap is inside it too.
  expect judged("<A A] x r:[A,A> x") == ["unestimated 1 at 2", "outside_texts 1 at 4"]
  expect judged("x r:<A,A] x") == ["outside_texts 1 at 0", "unestimated 1 at 2"]
}

test "any other replacement serves the losses on both sides of it" {
  for row in [
    "x r:<A,A> x",
    "<A x r x A>",
    "<A x r:A>,<B x B>",
    "<A x r i r:A> x",
    "<A x r:A> x r:<B,B>",
    "<A x r:<B,B> x",
  ] {
    expect lacunae_of(sketch(row)).map(lacuna => lacuna.verdict) == [:supplied, :supplied]
  }

  expect judged("<A A] x r:<B,B> x") == ["unestimated 1 at 2", "supplied 1 at 4"]
  expect judged("<A r:A> x x x") == ["supplied 3 at 2"]
}
