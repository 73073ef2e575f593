// Discrepancies in the written numbers, and in how the gatherings are made up.
import ../rules/foliation { Irregularity }
import ../rules/gap_rules
import ../rules/leaf { Status }
import ../rules/survey { Survey }
import ./cite { roman }
import ./discrepancy { Discrepancy, key_for, leaves, leaves_are }
import ./findings { Finding }

// Whether each slip that was found in the written numbers is among these discrepancies.
pub spec fn list_every_slip(all: [Discrepancy], survey: Survey) -> Bool {
  every odd in survey.irregularities {
    odd.step is :in_order | :counts_losses
      or any found in all { found.leaf == odd.leaf and found.topic == :numbers }
  }
}

pub fn find(survey: Survey) -> List<Discrepancy> {
  claim list_every_slip(result, survey)

  var found = survey.irregularities.filter_map(odd => from_number(odd, survey))
  for leaf in 0..survey.leaves.size {
    for (finding, title, advice) in oddities(leaf, survey) {
      location = "at {cite.leaf(survey, leaf)}"
      found.push(Discrepancy {
        leaf,
        topic: :structure,
        key: key_for(finding),
        location,
        title,
        advice,
      })
    }
  }

  found + unsewable(survey)
}

// A gathering is queried once, however many of its sheets would cross others.
fn unsewable(survey: Survey) -> List<Discrepancy> {
  if survey.book.is_read_as_bound() { return [] }
  mates = survey.order.map(at => survey.mate_of(at).map(mate => survey.turns[mate]))
  var found = List<Discrepancy>()
  for index, gathering in survey.book.gatherings {
    leaf = survey.start_of(index)
    if not gathering.folds.any(fold => is_crossed(survey.turns[leaf + fold.first], mates)) {
      continue
    }

    found.push(Discrepancy {
      leaf,
      topic: :structure,
      key: key_for(:crossed),
      location: "at {cite.leaf(survey, leaf)}",
      title: "A sheet of gathering {roman(index + 1)} would cross another in the reading order",
      advice: "The book couldn't have been sewn that way. The two leaves of a sheet move together, so check where its other leaf is read, and that they're really joined.",
    })
  }

  found
}

// Whether another sheet has just one of its leaves inside this leaf's. `mates` has the turn of each
// leaf's mate, by its own turn.
fn is_crossed(turn: Size, mates: [Size?]) -> Bool {
  mate = mates[turn] else return false
  (low, high) = (min(turn, mate), max(turn, mate))
  mates[low + 1..high].any(other => other is some(at) and not (low < at < high))
}

fn from_number(odd: Irregularity, survey: Survey) -> Discrepancy? {
  number = survey.leaves[odd.leaf].number
  previous = odd.previous.map(at => copy survey.leaves[at].number)
  move = previous.map(last => "go from {last} to {number}") else "start at {number}"
  (title, advice) = match odd.step {
    :in_order | :counts_losses => return none
    :repeats => (
      "The number {number} is used twice",
      "If the second is a known double, enter it as {number}bis.",
    )
    :goes_back => (
      "The numbers {move}",
      "A new sequence may start here, or the gatherings may be bound out of order.",
    )
    :wrong_side => (
      "The page numbers {move}, which is a page out",
      "Enter the number on each recto. A page may have been missed, or counted twice.",
    )
    :skips(skipped, lost) => (
      "The numbers {move}, skipping {leaves(skipped)}, but {if lost == 0 { "none is" } else { leaves_are(lost) }} lost",
      "Leaves may have gone since the book was numbered, or whoever numbered it may have slipped.",
    )
    :passes_over(uncounted) => (
      "The numbers {move}, passing over {leaves(uncounted)}",
      "What wasn't counted may be blank, or may have been inserted later.",
    )
    :stray => (
      "The number {number} is out of sequence",
      "The other numbers agree with each other, so this one may be misread or miswritten.",
    )
  }

  key = key_for(:number(odd.step, previous, number))
  location = "at {cite.leaf(survey, odd.leaf)}"
  Discrepancy { leaf: odd.leaf, topic: :numbers, key, location, title, advice }
}

// Each finding, title and piece of advice for what's odd about a leaf's place in its gathering.
fn oddities(leaf: Size, survey: Survey) -> List<(Finding, Text, Text)> {
  status = survey.leaves[leaf].status
  mate = survey.mate_of(leaf).map(at => survey.leaves[at].status)
  var found = List<(Finding, Text, Text)>()
  if status == :original and mate is none {
    found.push(
      (
        :single,
        "An original leaf has no mate",
        "Look for a stub in the other half of the gathering. Its mate may be lost, or it may always have been single.",
      )
    )
  }

  if not status.is_original and (mate?.is_original else false) {
    found.push(
      (
        :mixed_sheet,
        "A later leaf is joined to an original one",
        "One sheet can't be both. If this was pasted to a stub, enter the lost leaf, and then this as a single leaf.",
      )
    )
  }

  if status == :replacement and replaces_nothing(survey.turns[leaf], survey) {
    found.push(
      (
        :replaces_nothing,
        "A replacement stands where no leaf is lost",
        "Add the lost leaf beside it, or record it as inserted.",
      )
    )
  }

  found
}

// A run of replacements is reported once, at its first leaf. Cancelled leaves are passed over.
fn replaces_nothing(turn: Size, survey: Survey) -> Bool {
  // One that makes a loss good is never said to stand where none is lost.
  claim if result {
    every lost in 0..survey.as_read.size { not gap_rules.makes_good(turn, lost, survey.as_read) }
  }

  before: Status? = survey.as_read[..turn].last_where(it => it.status != :cancelled)?.status
  after: Status? =
    survey.as_read[turn..].first_where(it => it.status is not :replacement | :cancelled)?.status
  before != :replacement and before != :lost and after != :lost
}
