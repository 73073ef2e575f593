// Checks the numbers that are written on the leaves against the leaves that are there.
import ./leaf { Leaf }
import ./manuscript { Numbering }

// How a written number follows the one before it.
pub type Step =
  | in_order
  | counts_losses  // It leaves room for just the leaves that are lost, so it's older than the loss.
  | repeats
  | goes_back
  | wrong_side  // A page number is odd where the last was even, or the reverse.
  | skips(skipped: Int, lost: Size)
  | passes_over(uncounted: Int)
  | stray  // It's out of sequence, but the numbers on either side agree with each other.

// `previous` is the leaf whose number this one was compared with, and is none for the first.
pub data Irregularity { leaf: Size, previous: Size?, step: Step }

// Gives its leaves' positions, if it was found among the leaves as they're read in this order.
pub fn Irregularity.placed_by(self, order: [Size]) -> Irregularity {
  Irregularity { ..self, leaf: order[@leaf], previous: @previous.map(turn => order[turn]) }
}

const max_digits = 9

// A label such as "12bis" or "iv" has no value, and stands outside the sequence.
pub fn value_of(number: Str) -> Int? {
  if number.size > max_digits { return none }
  number.parse_digits(10)
}

// Every written number that doesn't simply follow on.
pub fn irregularities(leaves: [Leaf], numbering: Numbering) -> List<Irregularity> {
  var numbered = List<Size>()
  for at, leaf in leaves {
    if leaf.status.survives and value_of(leaf.number) is not none { numbered.push(at) }
  }

  var found = List<Irregularity>(), previous: Size? = none
  for index, leaf in numbered {
    step = step_between(previous, leaf, leaves, numbering)
    if not fits(step)
        and numbered.get(index + 1) is some(next)
        and fits(step_between(previous, next, leaves, numbering)) {
      found.push(Irregularity { leaf, previous, step: :stray })
      continue
    }

    if step != :in_order { found.push(Irregularity { leaf, previous, step }) }
    previous = leaf
  }

  found
}

fn fits(step: Step) -> Bool { step is :in_order | :counts_losses }

fn step_between(previous: Size?, leaf: Size, leaves: [Leaf], numbering: Numbering) -> Step {
  (start, last_value) = match previous {
    some(at) => (at + 1, value_on(leaves[at]))
    none => (0, 1 - numbering.step)
  }

  rise = value_on(leaves[leaf]) - last_value
  if rise == 0 and previous is not none { return :repeats }
  if rise <= 0 { return :goes_back }
  if rise % numbering.step != 0 { return :wrong_side }
  judge_room(rise / numbering.step - 1, leaves[start..leaf])
}

fn value_on(leaf: Leaf) -> Int { value_of(leaf.number) else panic("the leaf isn't numbered") }

// Two numbers leave `room` for so many leaves between them. Whoever wrote them must have seen the
// original leaves that survive, but may or may not have counted insertions and labeled leaves.
fn judge_room(room: Int, between: [Leaf]) -> Step {
  least = between.count(leaf => leaf.status == :original and not has_label(leaf))
  most = between.count(leaf => leaf.status.survives)
  lost = between.count(leaf => leaf.status == :lost)
  if room < least { return :passes_over(least - room) }
  if room <= most { return :in_order }
  if least <= room - lost <= most { :counts_losses } else { :skips(room - most, lost) }
}

fn has_label(leaf: Leaf) -> Bool { not leaf.number.is_empty() and value_of(leaf.number) is none }

// How to number many leaves at once.
pub data Sequence { first: Int, counts_lost: Bool, counts_inserted: Bool }

spec fn Sequence.counts(self, leaf: Leaf) -> Bool {
  leaf.status == :original
    or (@counts_lost and leaf.status == :lost)
    or (@counts_inserted and leaf.status is :inserted | :replacement)
}

spec fn Sequence.number_after(self, earlier: [Leaf], numbering: Numbering) -> Int {
  counted = earlier.count(leaf => @counts(leaf))
  @first + if numbering == :pages { 2 * counted } else { counted }
}

// The number that a sequence gives to each of these leaves, by its position among them.
pub fn Sequence.numbers(self, leaves: [Leaf], numbering: Numbering) -> List<(Size, Text)> {
  // It numbers each leaf that it counts and that survives, just once, and numbers no other.
  claim every at in 1..result.size { result[at - 1].0 < result[at].0 }
  claim every at, leaf in leaves {
    (leaf.status.survives and @counts(leaf)) == any given in result { given.0 == at }
  }

  claim every given in result {
    given.0 < leaves.size and given.1 == "{@number_after(leaves[..given.0], numbering)}"
  }

  var numbers = List<(Size, Text)>(), next = @first
  for at, leaf in leaves {
    invariant next == @number_after(leaves[..at], numbering)

    is_counted = match leaf.status {
      :original => true
      :lost => @counts_lost
      :cancelled => false
      :inserted | :replacement => @counts_inserted
    }

    if not is_counted { continue }
    if leaf.status.survives { numbers.push((at, "{next}")) }
    next += numbering.step
  }

  numbers
}

// Surviving leaves, from `first` to `last`, that are numbered in sequence or are all unnumbered.
pub data Run { first: Size, last: Size }

pub fn runs(leaves: [Leaf], numbering: Numbering) -> List<Run> {
  var found = List<Run>()
  for at, leaf in leaves {
    if not leaf.status.survives { continue }
    if edit found.last() is some(run) and follows(leaves[run.last].number, leaf.number, numbering) {
      run.last = at
    } else {
      found.push(Run { first: at, last: at })
    }
  }

  found
}

fn follows(number: Str, next: Str, numbering: Numbering) -> Bool {
  if number.is_empty() { return next.is_empty() }
  value = value_of(number) else return false
  value_of(next) == value + numbering.step
}
