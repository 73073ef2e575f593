// The README's rules for gaps and losses, as the claims in lacunae.stet state them. They're written
// leaf by leaf, and share no helper with the code that they check, apart from `Passage.covers`.
import ./lacunae { Lacuna, Run }
import ./leaf { Leaf }
import ./reading { Passage, PlacedMark }

pub spec fn count_lost(leaves: [Leaf]) -> Int { leaves.count(leaf => leaf.status == :lost) }

// Whether these lacunae account for the leaves in `from..to`. No lost leaf there is overlooked or
// counted twice, and each lacuna is sound.
pub spec fn account_for(
  found: [Lacuna],
  from: Int,
  to: Int,
  leaves: [Leaf],
  marks: [PlacedMark],
  passages: [Passage],
) -> Bool {
  0 <= from <= to <= leaves.size
    and found.sum(lacuna => lacuna.lost) == count_lost(leaves[from..to])
    and share_out(found, leaves, from, to)
    and every lacuna in found { is_sound(lacuna, leaves, marks, passages) }
}

// What holds of each lacuna by itself. It keeps together the leaves that are lost together, takes
// none that's out of its reach, has the right figures and finding, and isn't falsely called
// replaced.
pub spec fn is_sound(
  lacuna: Lacuna,
  leaves: [Leaf],
  marks: [PlacedMark],
  passages: [Passage],
) -> Bool {
  is_gap = lacuna.broken is not none or lacuna.resumed is not none
  is_edge(leaves, lacuna.from)
    and is_edge(leaves, lacuna.to)
    and takes_no_distant_loss(lacuna, leaves)
    and has_true_figures(lacuna, leaves)
    and (if is_gap {
      is_gap_judged(lacuna, leaves)
    } else {
      is_loss_judged(lacuna, leaves, marks, passages)
    })
    and is_honest_of_supply(lacuna, leaves)
}

// Only a text's break and its own resumption can enclose a distant loss, and then they're queried.
spec fn takes_no_distant_loss(lacuna: Lacuna, leaves: [Leaf]) -> Bool {
  lacuna.from <= lacuna.to <= leaves.size
    and lacuna.lost == count_lost(leaves[lacuna.from..lacuna.to])
    and (is_within_reach(lacuna, leaves)
      or (is_within_one_text(lacuna) and not lacuna.verdict.is_settled))
}

// Whether its marks reach each of its leaves without passing an original leaf that survives.
spec fn is_within_reach(lacuna: Lacuna, leaves: [Leaf]) -> Bool {
  every at in lacuna.from..lacuna.to {
    (if lacuna.broken is some(broken) { is_clear(leaves, broken.leaf, at) })
      and (if lacuna.resumed is some(resumed) { is_clear(leaves, at, resumed.leaf) })
  }
}

spec fn is_clear(leaves: [Leaf], first: Int, last: Int) -> Bool {
  every at, leaf in leaves {
    if first < at < last { leaf.status != :original }
  }
}

spec fn is_within_one_text(lacuna: Lacuna) -> Bool {
  lacuna.resumed?.mark.event == :resumes and lacuna.broken?.mark.name == lacuna.resumed?.mark.name
}

// Whether each lost leaf in `from..to` is in just one of these lacunae, which go from front to
// back.
spec fn share_out(found: [Lacuna], leaves: [Leaf], from: Int, to: Int) -> Bool {
  are_inside = every lacuna in found { from <= lacuna.from <= lacuna.to <= to }
  are_apart = every later, lacuna in found {
    every earlier in 0..later { found[earlier].to <= lacuna.from }
  }

  are_inside and are_apart and every at, leaf in leaves {
    if from <= at < to and leaf.status == :lost {
      any lacuna in found { lacuna.from <= at < lacuna.to }
    }
  }
}

// The same, for runs.
pub spec fn runs_share_out(found: [Run], leaves: [Leaf], from: Int, to: Int) -> Bool {
  are_inside = every run in found { from <= run.from < run.to <= to }
  are_apart = every later, run in found {
    every earlier in 0..later { found[earlier].to <= run.from }
  }

  are_inside and are_apart and every at, leaf in leaves {
    if from <= at < to and leaf.status == :lost {
      any run in found { run.from <= at < run.to }
    }
  }
}

// Whether a cut just before the leaf `at` would keep together the leaves that are gone from a
// place.
pub spec fn is_edge(leaves: [Leaf], at: Int) -> Bool {
  at <= 0 or at >= leaves.size or leaves[at - 1].status.survives or leaves[at].status.survives
}

// The marks that a gap stops at. Those of a whole text on inserted leaves aren't among them.
pub spec fn borders_among(
  marks: [PlacedMark],
  passages: [Passage],
  leaves: [Leaf],
) -> [PlacedMark] {
  marks.filter(placed => not is_on_slips(placed.mark.name, marks, passages, leaves))
}

pub spec fn is_on_slips(
  title: Str,
  marks: [PlacedMark],
  passages: [Passage],
  leaves: [Leaf],
) -> Bool {
  has_end = any placed in marks { placed.mark.name == title and placed.mark.event == :ends }
  has_no_other_leaf = every passage in passages {
    every at in passage.from.leaf..passage.to.leaf + 1 {
      if passage.title == title and passage.covers(at) and leaves.get(at)?.status.survives == true {
        leaves.get(at)?.status == :inserted
      }
    }
  }

  has_end and has_no_other_leaf and every placed in marks {
    if placed.mark.name == title {
      leaves.get(placed.leaf)?.status == :inserted
        and placed.mark.event is :begins | :ends | :new_scribe
    }
  }
}

// Whether each mark that a lacuna reaches past is that of a text whose surviving leaves are all
// inserted.
pub spec fn passes_only_slips(lacuna: Lacuna, marks: [PlacedMark], leaves: [Leaf]) -> Bool {
  every placed in marks {
    if lacuna.from <= placed.leaf < lacuna.to {
      every at, leaf in leaves {
        if leaf.status.survives and reading.is_on(placed.mark.name, at, marks) {
          leaf.status == :inserted
        }
      }
    }
  }
}

pub spec fn is_break(placed: PlacedMark) -> Bool { placed.mark.event == :breaks_off }

pub spec fn picks_up(placed: PlacedMark) -> Bool { placed.mark.event is :resumes | :begins_midway }

// Whether two marks that follow each other make one gap.
pub spec fn share_a_gap(first: PlacedMark, last: PlacedMark, leaves: [Leaf]) -> Bool {
  is_own = last.mark.event == :resumes and last.mark.name == first.mark.name
  is_break(first) and picks_up(last) and (is_own or is_clear(leaves, first.leaf, last.leaf))
}

// Whether a lacuna that lies between these two marks has just those that reach its leaves.
pub spec fn has_marks_in_reach(
  lacuna: Lacuna,
  before: PlacedMark?,
  after: PlacedMark?,
  leaves: [Leaf],
) -> Bool {
  is_shared = before is some(first) and after is some(last) and share_a_gap(first, last, leaves)
  every at in lacuna.from..lacuna.to {
    reaches_on = before is some(first) and is_break(first) and is_clear(leaves, first.leaf, at)
    reaches_back = after is some(last) and picks_up(last) and is_clear(leaves, at, last.leaf)
    lacuna.broken == (if is_shared or reaches_on { before } else { none })
      and lacuna.resumed == (if is_shared or reaches_back { after } else { none })
  }
}

// Whether a lacuna lies between two neighboring marks, or an end of the book, and is taken by
// whichever of them reach it.
pub spec fn is_taken_by_its_neighbors(
  lacuna: Lacuna,
  borders: [PlacedMark],
  leaves: [Leaf],
) -> Bool {
  lacuna.from == lacuna.to or any index in 0..borders.size + 1 {
    (before, after) = (borders.get(index - 1), borders.get(index))
    (before?.leaf else -1) < lacuna.from
      and lacuna.to <= (after?.leaf else leaves.size)
      and has_marks_in_reach(lacuna, before, after, leaves)
  }
}

// Whether a lacuna has its own marks' estimates and its own count of original leaves, is shown at
// its own place, and is settled by just the three findings that pass.
pub spec fn has_true_figures(lacuna: Lacuna, leaves: [Leaf]) -> Bool {
  has_its_estimate(lacuna)
    and lacuna.intact == leaves.slice(lacuna.from, lacuna.to)?.count(it => it.status == :original)
    and is_shown_at_its_place(lacuna, leaves)
    and lacuna.verdict.is_settled == (lacuna.verdict is :agrees | :unestimated | :supplied)
}

spec fn has_its_estimate(lacuna: Lacuna) -> Bool {
  match (lacuna.broken?.mark.missing, lacuna.resumed?.mark.missing) {
    (some(first), some(last)) => lacuna.missing is some(total) and total == first + last
    (some(only), none) | (none, some(only)) => lacuna.missing is some(total) and total == only
    (none, none) => lacuna.missing is none
  }
}

spec fn is_shown_at_its_place(lacuna: Lacuna, leaves: [Leaf]) -> Bool {
  if lacuna.lost == 0 {
    return lacuna.leaf == lacuna.broken?.leaf or lacuna.leaf == lacuna.resumed?.leaf
  }

  lacuna.from <= lacuna.leaf < lacuna.to and leaves.get(lacuna.leaf)?.status == :lost
}

// Whether a gap has the finding that the rules give it.
pub spec fn is_gap_judged(gap: Lacuna, leaves: [Leaf]) -> Bool {
  stops_on_verso = if gap.broken is some(first) { first.mark.side == :verso }
  starts_at_top = if gap.resumed is some(last) {
    last.mark.side == :recto and (last.mark.line is none or last.mark.line == 1)
  }

  meets_loss =
    gap.lost > 0 and stops_on_verso and starts_at_top and is_clear(leaves, gap.from - 1, gap.to)
  adds_up = gap.missing is none or gap.missing == gap.lost
  has_supply = gap.from <= gap.to <= leaves.size
    and holds_supply(leaves[gap.from..gap.to])
    and not is_on_replacement(gap.broken, leaves)
    and not is_on_replacement(gap.resumed, leaves)
  is_replaced = has_supply and is_all_made_good(leaves[gap.from..gap.to])

  match gap.verdict {
    :no_loss => gap.lost == 0
    :away_from_loss => gap.lost > 0 and not meets_loss
    :too_few_lost => meets_loss and gap.missing is some(estimate) and gap.lost < estimate
    :too_many_lost => meets_loss and gap.missing is some(estimate) and gap.lost > estimate
    :agrees => meets_loss and gap.missing == gap.lost and not has_supply
    :unestimated => meets_loss and gap.missing is none and not has_supply
    :supplied => meets_loss and adds_up and is_replaced
    :partly_supplied => meets_loss and adds_up and has_supply and not is_replaced
    :runs_on | :outside_texts => false
  }
}

spec fn is_on_replacement(placed: PlacedMark?, leaves: [Leaf]) -> Bool {
  placed is some(it) and leaves.get(it.leaf)?.status == :replacement
}

pub spec fn holds_supply(stretch: [Leaf]) -> Bool {
  any supply in 0..stretch.size {
    any at in 0..stretch.size { makes_good(supply, at, stretch) }
  }
}

pub spec fn is_all_made_good(stretch: [Leaf]) -> Bool {
  every at, leaf in stretch {
    if leaf.status == :lost { is_made_good(at, stretch) }
  }
}

// Whether a loss that no gap takes has the finding that the rules give it. It's replaced just when
// a replacement beside it serves it, and one that has a loss of its own text to make good serves
// none that's outside every text.
pub spec fn is_loss_judged(
  loss: Lacuna,
  leaves: [Leaf],
  marks: [PlacedMark],
  passages: [Passage],
) -> Bool {
  is_in_a_text = any passage in passages {
    passage.from.leaf < loss.from and loss.to <= passage.to.leaf
  }

  is_served = any supply in 0..leaves.size {
    (any at in loss.from..loss.to { makes_good(supply, at, leaves) })
      and (is_in_a_text or not stands_by_own_loss(supply, leaves, marks, passages))
  }

  loss.lost > 0 and match loss.verdict {
    :supplied => is_served
    :runs_on => not is_served and is_in_a_text and loss.within is not none
    :outside_texts => not is_served and not is_in_a_text and loss.within is none
    else => false
  }
}

// Whether a replacement stands beside a lost leaf, with no surviving leaf between them.
pub spec fn makes_good(supply: Int, lost: Int, leaves: [Leaf]) -> Bool {
  leaves.get(supply)?.status == :replacement
    and leaves.get(lost)?.status == :lost
    and every at, leaf in leaves {
      if supply < at < lost or lost < at < supply { not leaf.status.survives }
    }
}

// Whether the run that has this replacement stands beside a lost leaf of a text that's on the run.
// Either that text runs across the leaf, or the run's nearest mark to it borders a gap there.
pub spec fn stands_by_own_loss(
  supply: Int,
  leaves: [Leaf],
  marks: [PlacedMark],
  passages: [Passage],
) -> Bool {
  any lost, leaf in leaves {
    is_crossed = any passage in passages {
      passage.from.leaf < lost < passage.to.leaf
        and any at in 0..leaves.size { is_in_run(at, supply, leaves) and passage.covers(at) }
    }

    is_in_gap = if lost < supply {
      marks.first_where(it => is_in_run(it.leaf, supply, leaves)) is some(first) and picks_up(first)
    } else {
      marks.last_where(it => is_in_run(it.leaf, supply, leaves)) is some(last) and is_break(last)
    }

    leaf.status == :lost and is_unbroken(leaves, supply, lost) and (is_crossed or is_in_gap)
  }
}

pub spec fn is_in_run(at: Int, supply: Int, leaves: [Leaf]) -> Bool {
  leaves.get(at)?.status == :replacement and is_unbroken(leaves, supply, at)
}

// Whether only replacements and cancelled leaves come between two leaves.
spec fn is_unbroken(leaves: [Leaf], one: Int, other: Int) -> Bool {
  every at, leaf in leaves {
    if one < at < other or other < at < one { leaf.status is :replacement | :cancelled }
  }
}

// Whether the leaf `at` is lost from between a passage's marked start and stop. Only original
// leaves are lost, so a passage that's all on inserted leaves has lost none.
pub spec fn has_lost(passage: Passage, at: Int, leaves: [Leaf]) -> Bool {
  passage.closing is not none
    and passage.from.leaf < at < passage.to.leaf
    and leaves.get(at)?.status == :lost
    and any own, leaf in leaves {
      passage.from.leaf <= own <= passage.to.leaf and leaf.status is :original | :replacement
    }
}

pub spec fn is_made_good(lost: Int, leaves: [Leaf]) -> Bool {
  any supply in 0..leaves.size { makes_good(supply, lost, leaves) }
}

// Whether a lacuna that's called replaced has a replacement beside every leaf that's lost in it.
pub spec fn is_honest_of_supply(lacuna: Lacuna, leaves: [Leaf]) -> Bool {
  every at, leaf in leaves {
    if lacuna.verdict == :supplied and lacuna.from <= at < lacuna.to and leaf.status == :lost {
      is_made_good(at, leaves)
    }
  }
}

// Whether these are the losses that each passage has had, and no others.
pub spec fn are_crossings(found: [Lacuna], passages: [Passage], leaves: [Leaf]) -> Bool {
  has_each = every passage in passages {
    every at in 0..leaves.size {
      if has_lost(passage, at, leaves) {
        any loss in found { loss.within == passage.title and loss.from <= at < loss.to }
      }
    }
  }

  has_each and every loss in found {
    any passage in passages { is_loss_of(loss, passage, leaves) }
  }
}

// Whether this is a loss of the passage's own, which is queried unless it's made good.
pub spec fn is_loss_of(loss: Lacuna, passage: Passage, leaves: [Leaf]) -> Bool {
  has_lost(passage, loss.leaf, leaves)
    and loss.within == passage.title
    and is_bare_loss(loss, leaves)
    and loss.lost > 0
    and has_true_figures(loss, leaves)
    and loss.verdict == if is_made_good(loss.leaf, leaves) { :supplied } else { :runs_on }
}

// Whether a lacuna has no mark, and no leaf that survives.
pub spec fn is_bare_loss(loss: Lacuna, leaves: [Leaf]) -> Bool {
  loss.broken is none
    and loss.resumed is none
    and every at in loss.from..loss.to { leaves.get(at)?.status.survives == false }
}
