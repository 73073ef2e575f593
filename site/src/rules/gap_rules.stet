// The README's rules for gaps and losses, as the claims in lacunae.stet state them. They're written
// leaf by leaf, and share no helper with the code that they check.
import ./lacunae { Lacuna, Run }
import ./leaf { Leaf }

pub spec fn count_lost(leaves: [Leaf]) -> Int { leaves.count(leaf => leaf.status == :lost) }

pub spec fn adds_up(lacuna: Lacuna) -> Bool {
  lacuna.lost > 0 and (lacuna.missing is none or lacuna.missing == some(lacuna.lost))
}

// Only a text's break and its own resumption can enclose a distant loss, and then they're queried.
pub spec fn takes_no_distant_loss(lacuna: Lacuna, leaves: [Leaf]) -> Bool {
  lacuna.from <= lacuna.to <= leaves.size
    and lacuna.lost == count_lost(leaves[lacuna.from..lacuna.to])
    and (is_within_reach(lacuna, leaves)
      or (is_within_one_text(lacuna) and not lacuna.verdict.is_settled))
}

// Whether its marks reach each of its leaves without passing an original leaf that survives.
spec fn is_within_reach(lacuna: Lacuna, leaves: [Leaf]) -> Bool {
  every at in lacuna.from..lacuna.to {
    (if lacuna.broken is some(broken) { is_clear(leaves, broken.leaf, at) })
      and (if lacuna.resumed is some(resumed) { is_clear(leaves, at, resumed.leaf) })
  }
}

spec fn is_clear(leaves: [Leaf], first: Int, last: Int) -> Bool {
  every at, leaf in leaves {
    if first < at < last { leaf.status != :original }
  }
}

spec fn is_within_one_text(lacuna: Lacuna) -> Bool {
  lacuna.resumed?.mark.event == :resumes and lacuna.broken?.mark.name == lacuna.resumed?.mark.name
}

// Whether each lost leaf in `from..to` is in just one of these lacunae, which go from front to
// back.
pub spec fn share_out(found: [Lacuna], leaves: [Leaf], from: Int, to: Int) -> Bool {
  are_inside = every lacuna in found { from <= lacuna.from <= lacuna.to <= to }
  are_apart = every later, lacuna in found {
    every earlier in 0..later { found[earlier].to <= lacuna.from }
  }

  are_inside and are_apart and every at, leaf in leaves {
    if from <= at < to and leaf.status == :lost {
      any lacuna in found { lacuna.from <= at < lacuna.to }
    }
  }
}

// The same, for runs.
pub spec fn runs_share_out(found: [Run], leaves: [Leaf], from: Int, to: Int) -> Bool {
  are_inside = every run in found { from <= run.from < run.to <= to }
  are_apart = every later, run in found {
    every earlier in 0..later { found[earlier].to <= run.from }
  }

  are_inside and are_apart and every at, leaf in leaves {
    if from <= at < to and leaf.status == :lost {
      any run in found { run.from <= at < run.to }
    }
  }
}

// Whether a cut just before the leaf `at` would keep together the leaves that are gone from a
// place.
pub spec fn is_edge(leaves: [Leaf], at: Int) -> Bool {
  at <= 0 or at >= leaves.size or leaves[at - 1].status.survives or leaves[at].status.survives
}
