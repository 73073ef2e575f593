// The kinds of problem that a discrepancy can be, each with its figures.
import ../rules/foliation { Step }
import ../rules/lacunae { Verdict }

// None mentions a folio, so a finding stays the same when leaves are added elsewhere.
pub type Finding =
  | lacuna(verdict: Verdict, lost: Size, missing: Int?)
  | no_start
  | no_end
  | no_break
  | overlap
  | number(step: Step, previous: Text?, written: Text)
  | single
  | mixed_sheet
  | replaces_nothing
  | crossed

// Saved explanations name their findings by these spellings, which include the names of Verdict's
// cases. If one changes, every explanation that has it lapses, in browsers and in files.
pub fn Finding.spelling(self) -> Text {
  match self {
    :lacuna(verdict, lost, missing) => "{verdict.name} {lost} {missing else 0}"
    :no_start => "no_start"
    :no_end => "no_end"
    :no_break => "no_break"
    :overlap => "overlap"
    :number(step, previous, written) => "{spell_step(step)} {previous else "start"} {written}"
    :single => "single"
    :mixed_sheet => "mixed_sheet"
    :replaces_nothing => "replaces_nothing"
    :crossed => "crossed"
  }
}

fn spell_step(step: Step) -> Text {
  match step {
    :repeats => "repeats"
    :goes_back => "goes_back"
    :wrong_side => "wrong_side"
    :skips(skipped, lost) => "skips {skipped} {lost}"
    :passes_over(uncounted) => "passes_over {uncounted}"
    :stray => "stray"
    :in_order | :counts_losses => panic("a number that follows on isn't a finding")
  }
}
