// The ways to add leaves next to one that's already there.
import ./gathering { Fold, Gathering, has_new_leaf, has_new_sheet }
import ./leaf { Leaf }

pub table Addition | label: Str {
  leaf_after       | "leaf after this"
  leaf_before      | "leaf before this"
  sheet_inside     | "sheet inside this"
  sheet_outside    | "sheet around this"
  sheet_after      | "sheet after this"
}

// Adds one copy of `leaf`, or two for a sheet, and returns the position of the first. A sheet that
// goes inside a single leaf just follows it.
pub fn add(edit gathering: Gathering, at: Size, addition: Addition, leaf: Leaf) -> Size {
  require at < gathering.leaves.size
  spec own = (old gathering).folds.first_where(fold => fold.holds(at))
    else Fold { first: at, last: at }
  claim never panics
  claim match addition {
    :leaf_before => result == at and has_new_leaf(gathering, old gathering, at, leaf)
    :leaf_after => result == at + 1 and has_new_leaf(gathering, old gathering, at + 1, leaf)
    :sheet_after =>
      result == at + 1 and has_new_sheet(gathering, old gathering, at + 1, at + 1, leaf)
    :sheet_inside => result == own.first + 1
      and has_new_sheet(gathering, old gathering, result, max(result, own.last), leaf)
    :sheet_outside =>
      result == own.first and has_new_sheet(gathering, old gathering, result, own.last + 1, leaf)
  }

  mate = gathering.mate_of(at) else at
  (first, last) = (min(at, mate), max(at, mate))
  (from, to) = match addition {
    :leaf_before => (at, at)
    :leaf_after | :sheet_after => (at + 1, at + 1)
    :sheet_inside => (first + 1, max(first + 1, last))
    :sheet_outside => (first, last + 1)
  }

  if addition is :leaf_before | :leaf_after {
    gathering.insert(from, leaf)
  } else if not gathering.wrap(from, to, leaf) {
    panic("a sheet that follows another's line can't cross a fold")
  }

  from
}
