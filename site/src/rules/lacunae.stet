// Compares the gaps in the text with the leaves that are physically lost.
//
// The marks cut the book into stretches. A break opens a gap at the start of one, and a resumption
// or an imperfect beginning closes a gap at its end. A gap reaches as far as the nearest original
// leaf that survives, and is compared with the leaves that are lost in it. Any other run of lost
// leaves is a loss that the text doesn't show.
import ./gap_rules {
  account_for, borders_among, count_lost, has_marks_in_reach, has_true_figures, is_break, is_edge,
  is_honest_of_supply, is_sound, is_taken_by_its_neighbors, picks_up, runs_share_out, share_a_gap,
}
import ./leaf { Event, Leaf }
import ./reading { Passage, PlacedMark }

part proofs/lacunae

// Saved explanations have these cases' names in them, so don't rename one (report/findings.stet).
pub table Verdict | label: Str               | is_settled: Bool {
  agrees          | "Agrees"                 | true
  unestimated     | "Loss fits, no estimate" | true
  supplied        | "Replaced"               | true
  partly_supplied | "Partly replaced"        | false
  no_loss         | "No leaf is lost"        | false
  away_from_loss  | "Not at the loss"        | false
  too_few_lost    | "Too few leaves lost"    | false
  too_many_lost   | "Too many leaves lost"   | false
  runs_on         | "Text runs on"           | false
  outside_texts   | "Outside any text"       | false
}

// A gap, a loss, or both, which takes the lost leaves in `from..to`. `leaf` is the first of those,
// or else the leaf that has its mark. `intact` counts the original leaves that survive in it.
// `missing` is the cataloger's estimate, and `within` is the text that runs across a loss, or else
// the first that's on its replacement.
pub data Lacuna {
  from: Size,
  to: Size,
  leaf: Size,
  lost: Size,
  intact: Size = 0,
  verdict: Verdict,
  broken: PlacedMark? = none,
  resumed: PlacedMark? = none,
  missing: Int? = none,
  within: Text? = none,
}

// Its marks, of which a gap has one or two.
pub fn Lacuna.borders(self) -> List<PlacedMark> { [@broken, @resumed].filter_map(placed => placed) }

// The texts that it concerns.
pub fn Lacuna.titles(self) -> List<Text> {
  [@broken?.mark.name, @resumed?.mark.name, @within].filter_map(title => title)
}

fn is_lost(leaf: Leaf) -> Bool { leaf.status == :lost }
fn is_intact(leaf: Leaf) -> Bool { leaf.status == :original }

pub fn compare(leaves: [Leaf], marks: [PlacedMark], passages: [Passage]) -> List<Lacuna> {
  require marks.all(placed => leaves[placed.leaf].status.survives)
  spec stops = borders_among(marks, passages, leaves)
  claim account_for(result, 0, leaves.size, leaves, marks, passages)

  // Each break, resumption and imperfect beginning is in just one gap.
  claim result.filter_map(lacuna => lacuna.broken) == marks.filter(is_break)
  claim result.filter_map(lacuna => lacuna.resumed) == marks.filter(picks_up)

  // A gap takes all the leaves that its marks reach, and stops at the next mark.
  claim every lacuna in result { is_taken_by_its_neighbors(lacuna, stops, leaves) }

  // It never reaches into another text, unless that's all on inserted leaves.
  claim if reading.are_in_order(marks) and reading.are_passages_of(passages, marks) {
    every lacuna in result { gap_rules.passes_only_slips(lacuna, marks, leaves) }
  }

  // Two marks have the same gap just when they should.
  claim every lacuna in result {
    if lacuna.broken is some(first) and lacuna.resumed is some(last) {
      share_a_gap(first, last, leaves)
    }
  }

  claim every index in 1..stops.size {
    if share_a_gap(stops[index - 1], stops[index], leaves) {
      any lacuna in result {
        lacuna.broken == stops[index - 1] and lacuna.resumed == stops[index]
      }
    }
  }

  borders =
    marks.filter(placed => not is_whole_text_on_slips(placed.mark.name, marks, passages, leaves))
  prove borders == stops
  prove borders.filter(is_break) == marks.filter(is_break)
  prove borders.filter(picks_up) == marks.filter(picks_up)
  var found = List<Lacuna>(), from = 0
  for index in 0..borders.size + 1 {
    invariant index > 0 or from == 0
    invariant 0 <= from <= leaves.size and (index <= borders.size or from == leaves.size)
    invariant account_for(found, 0, from, leaves, marks, passages)
    invariant found.filter_map(lacuna => lacuna.broken)
      == borders[..max(index - 1, 0)].filter(is_break)
    invariant found.filter_map(lacuna => lacuna.resumed)
      == borders[..min(index, borders.size)].filter(picks_up)
    invariant every lacuna in found { is_taken_by_its_neighbors(lacuna, borders, leaves) }
    invariant every done in 1..min(index, borders.size) {
      if share_a_gap(borders[done - 1], borders[done], leaves) {
        any lacuna in found {
          lacuna.broken == borders[done - 1] and lacuna.resumed == borders[done]
        }
      }
    }

    invariant if 0 < index <= borders.size { from == borders[index - 1].leaf }

    to = borders.get(index)?.leaf else leaves.size
    broken = only_if(borders.get(index - 1), [:breaks_off])
    resumed = only_if(borders.get(index), [:resumes, :begins_midway])
    after_mark = if index == 0 or from == to { from } else { from + 1 }
    found.append(compare_stretch(leaves, after_mark, to, broken, resumed, marks, passages))
    from = to
  }

  prove every lacuna in found {
    if reading.are_in_order(marks) and reading.are_passages_of(passages, marks) {
      gap_rules.passes_only_slips(lacuna, marks, leaves)
    }
  } by {
    a_lacuna_passes_only_slips(lacuna, marks, passages, leaves)
  }

  found
}

// `from..to` has the leaves between two marks.
fn compare_stretch(
  leaves: [Leaf],
  from: Size,
  to: Size,
  broken: PlacedMark?,
  resumed: PlacedMark?,
  marks: [PlacedMark],
  passages: [Passage],
) -> List<Lacuna> {
  require from <= to <= leaves.size
  proved require if broken is some(first) {
    is_break(first) and (from == first.leaf + 1 or from == to == first.leaf)
  }

  proved require if resumed is some(last) { picks_up(last) and to == last.leaf }
  proved require is_edge(leaves, from) and is_edge(leaves, to)
  spec is_shared =
    broken is some(first) and resumed is some(last) and share_a_gap(first, last, leaves)
  claim account_for(result, from, to, leaves, marks, passages)

  // The rest is what `compare` claims of the marks, for just these two.
  claim result.filter_map(lacuna => lacuna.broken)
    == if broken is some(first) { [first] } else { [] }
  claim result.filter_map(lacuna => lacuna.resumed)
    == if resumed is some(last) { [last] } else { [] }
  claim every lacuna in result { has_marks_in_reach(lacuna, broken, resumed, leaves) }
  claim if is_shared {
    result.size == 1 and result[0].broken == broken and result[0].resumed == resumed
  } else {
    every lacuna in result { lacuna.broken is none or lacuna.resumed is none }
  }

  stretch = leaves[from..to]
  if broken is some(first) and resumed is some(last) {
    is_one_text = last.mark.event == :resumes and last.mark.name == first.mark.name
    if is_one_text or not stretch.any(is_intact) { return [gap(leaves, from, to, broken, resumed)] }
  }

  first_intact = stretch.find_where(is_intact).map(offset => from + offset) else to
  past_intact = stretch.find_last_where(is_intact).map(offset => from + offset + 1) else from
  start = if broken is none { from } else { first_intact }
  end = if resumed is none { to } else { past_intact }

  var found = List<Lacuna>()
  if broken is not none { found.push(gap(leaves, from, start, broken, none)) }
  found.append(losses(leaves, start, end, marks, passages))
  if resumed is not none { found.push(gap(leaves, end, to, none, resumed)) }
  found
}

fn only_if(placed: PlacedMark?, events: [Event]) -> PlacedMark? {
  found = try placed
  if events.has(found.mark.event) { found } else { none }
}

// A whole text that's all on inserted leaves, such as a verse on a slip, has no bearing on the gaps
// in the texts around it. It's whole if it has an end, and no gap of its own.
fn is_whole_text_on_slips(
  title: Str,
  marks: [PlacedMark],
  passages: [Passage],
  leaves: [Leaf],
) -> Bool {
  claim result == gap_rules.is_on_slips(title, marks, passages, leaves)

  marks.all(placed => {
    placed.mark.name != title
      or (leaves[placed.leaf].status == :inserted and not placed.mark.event.borders_gap)
  })
    and marks.any(placed => placed.mark.name == title and placed.mark.event == :ends)
    and passages.all(passage => passage.title != title or passage.is_all_inserted(leaves))
}

fn gap(leaves: [Leaf], from: Size, to: Size, broken: PlacedMark?, resumed: PlacedMark?) -> Lacuna {
  require from <= to <= leaves.size
  proved require broken is not none or if resumed is some(last) { to == last.leaf } else { false }
  claim has_true_figures(result, leaves) and gap_rules.is_gap_judged(result, leaves)
  claim is_honest_of_supply(result, leaves)
  claim result.from == from and result.to == to
  claim result.broken == broken and result.resumed == resumed
  claim result.lost == count_lost(leaves[from..to])

  stretch = leaves[from..to]
  (lost, intact) = (stretch.count(is_lost), stretch.count(is_intact))
  estimates = [broken?.mark.missing, resumed?.mark.missing].filter_map(estimate => estimate)
  missing = if estimates.is_empty() {
    none
  } else {
    some(estimates.sum(leaf_count => Int(leaf_count)))
  }

  // Losing leaves breaks a text at the foot of a verso, and it picks up at the top of a recto, with
  // no original leaf left between.
  is_at_loss = (broken.map(it => it.mark.side == :verso) else true)
    and (resumed.map(it => it.point().starts_leaf()) else true)
    and intact == 0

  // If the gap's own mark is on a replacement, the supply is itself defective.
  marked = [broken?.leaf, resumed?.leaf].filter_map(at => at)
  is_defective = marked.any(at => leaves[at].status == :replacement)
  var verdict = judge_gap(lost, missing, is_at_loss)
  if verdict.is_settled and not is_defective and has_supply(stretch) {
    verdict = if is_all_supplied(stretch) { :supplied } else { :partly_supplied }
  }

  unexplained_at = broken?.leaf else to
  leaf = stretch.find_where(is_lost).map(offset => from + offset) else unexplained_at
  Lacuna { from, to, leaf, lost, intact, verdict, broken, resumed, missing }
}

fn has_supply(stretch: [Leaf]) -> Bool {
  claim result == gap_rules.holds_supply(stretch)

  runs(stretch, 0, stretch.size).any(run => not run.replacements(stretch).is_empty())
}

fn is_all_supplied(stretch: [Leaf]) -> Bool {
  claim result == gap_rules.is_all_made_good(stretch)

  runs(stretch, 0, stretch.size).all(run => not run.replacements(stretch).is_empty())
}

fn judge_gap(lost: Size, missing: Int?, is_at_loss: Bool) -> Verdict {
  // A gap is never passed over unless lost leaves account for it, and never queried if they do.
  claim result.is_settled
    == (lost > 0 and is_at_loss and (missing is none or missing == some(lost)))

  if lost == 0 { return :no_loss }
  if not is_at_loss { return :away_from_loss }
  estimate = missing else return :unestimated
  if lost < estimate { :too_few_lost } else if lost > estimate { :too_many_lost } else { :agrees }
}

// Leaves that are gone from one place, after the same folio. `lost` leaves out the cancelled ones.
pub data Run { from: Size, to: Size, lost: Size }

// The positions of the replacements that stand just before and after it.
fn Run.replacements(self, leaves: [Leaf]) -> List<Int> {
  [@from - 1, @to].filter(beside => leaves.get(beside)?.status == :replacement)
}

// The places where leaves are lost in `from..to`.
pub fn runs(leaves: [Leaf], from: Size, to: Size) -> List<Run> {
  require from <= to <= leaves.size
  claim result.sum(run => run.lost) == count_lost(leaves[from..to])
  claim runs_share_out(result, leaves, from, to)
  claim every run in result {
    (run.from == from or is_edge(leaves, run.from)) and (run.to == to or is_edge(leaves, run.to))
  }

  claim every run in result {
    from <= run.from < run.to <= to
      and 0 < run.lost == count_lost(leaves[run.from..run.to])
      and leaves[run.from..run.to].all(leaf => not leaf.status.survives)
  }

  var found = List<Run>(), start = from
  while start < to {
    invariant runs_share_out(found, leaves, from, start)
    invariant start == from or start == to or is_edge(leaves, start)
    invariant found.sum(run => run.lost) == count_lost(leaves[from..start])

    length = leaves[start..to].find_where(leaf => leaf.status.survives) else (to - start)
    end = start + max(length, 1)
    lost = leaves[start..end].count(is_lost)
    if lost > 0 { found.push(Run { from: start, to: end, lost }) }
    start = end
  }

  found
}

// The runs of lost leaves in a stretch that no gap takes.
fn losses(
  leaves: [Leaf],
  from: Size,
  to: Size,
  marks: [PlacedMark],
  passages: [Passage],
) -> List<Lacuna> {
  require from <= to <= leaves.size
  proved require is_edge(leaves, from) and is_edge(leaves, to)
  claim account_for(result, from, to, leaves, marks, passages)
  claim every lacuna in result { gap_rules.is_bare_loss(lacuna, leaves) }

  runs(leaves, from, to).map(run => loss(leaves, run, marks, passages))
}

fn loss(leaves: [Leaf], run: Run, marks: [PlacedMark], passages: [Passage]) -> Lacuna {
  proved require run.from < run.to <= leaves.size
    and 0 < run.lost == count_lost(leaves[run.from..run.to])
  proved require leaves[run.from..run.to].all(leaf => not leaf.status.survives)
  proved require is_edge(leaves, run.from) and is_edge(leaves, run.to)
  claim result.lost == run.lost and is_sound(result, leaves, marks, passages)

  // Only the two leaves that flank a run can make it good.
  prove every supply in 0..leaves.size {
    (any at in run.from..run.to { gap_rules.makes_good(supply, at, leaves) })
      == run.replacements(leaves).has(supply)
  }

  across = passages.last_where(it => it.from.leaf < run.from and run.to <= it.to.leaf)
  if across is some(passage) { return loss_within(passage.title, run, leaves) }

  // Outside every text, only a replacement that has no loss of its own can make it good.
  serving = run.replacements(leaves).filter(at => not has_own_loss(at, leaves, marks, passages))
  within = passages.first_where(passage => serving.any(at => passage.covers(at)))?.title
  run.as_loss(leaves, if serving.is_empty() { :outside_texts } else { :supplied }, within)
}

// A loss that this text runs across, which any replacement beside it makes good.
fn loss_within(title: Str, run: Run, leaves: [Leaf]) -> Lacuna {
  run.as_loss(leaves, if run.replacements(leaves).is_empty() { :runs_on } else { :supplied }, title)
}

fn Run.as_loss(self, leaves: [Leaf], verdict: Verdict, within: Text?) -> Lacuna {
  first_lost = leaves[@from..@to].find_where(is_lost) else panic("the run has a lost leaf")
  Lacuna { from: @from, to: @to, leaf: @from + first_lost, lost: @lost, verdict, within }
}

// Whether the unbroken run of replacements that has this one stands beside a loss inside a text
// that's on the run. Cancelled leaves don't break a run.
fn has_own_loss(supply: Size, leaves: [Leaf], marks: [PlacedMark], passages: [Passage]) -> Bool {
  require leaves.get(supply)?.status == :replacement
  claim result == gap_rules.stands_by_own_loss(supply, leaves, marks, passages)

  before = leaves[..supply].find_last_where(breaks_supply) else -1
  after = leaves[supply..].find_where(breaks_supply).map(offset => supply + offset) else leaves.size
  var run = List<Int>()
  for at in before + 1..after {
    invariant every own: Int {
      run.has(own) == (own < at and gap_rules.is_in_run(own, supply, leaves))
    }

    if leaves[at].status == :replacement { run.push(at) }
  }

  own = passages.filter(passage => run.any(at => passage.covers(at)))
  first = marks.first_where(placed => run.has(placed.leaf))?.mark.event
  last = marks.last_where(placed => run.has(placed.leaf))?.mark.event
  goes_back =
    own.any(it => it.from.leaf < before < it.to.leaf) or first is some(:resumes | :begins_midway)
  goes_on = own.any(it => it.from.leaf < after < it.to.leaf) or last == :breaks_off
  (goes_back and leaves.get(before)?.status == :lost)
    or (goes_on and leaves.get(after)?.status == :lost)
}

fn breaks_supply(leaf: Leaf) -> Bool { leaf.status is not :replacement | :cancelled }

// Each loss, once for each text that's marked as running across it. Where one text lies inside
// another, the lacuna there names only one of them.
pub fn crossings(leaves: [Leaf], passages: [Passage]) -> List<Lacuna> {
  proved require every passage in passages { reading.has_surviving_ends(passage, leaves) }
  claim gap_rules.are_crossings(result, passages, leaves)

  passages.flat_map(passage => losses_of(passage, leaves))
}

fn losses_of(passage: Passage, leaves: [Leaf]) -> List<Lacuna> {
  proved require reading.has_surviving_ends(passage, leaves)
  claim every found in result { gap_rules.is_loss_of(found, passage, leaves) }
  claim every at in 0..leaves.size {
    if gap_rules.has_lost(passage, at, leaves) {
      any found in result { found.from <= at < found.to }
    }
  }

  // Only original leaves are lost, so a passage that's all on inserted leaves has lost none.
  (first, last) = (passage.from.leaf, passage.to.leaf)
  if passage.closing is none or last <= first or passage.is_all_inserted(leaves) { return [] }
  runs(leaves, first, last).map(run => loss_within(passage.title, run, leaves))
}
