// The geometry of a gathering's diagram. Its leaves stand in a row, with the folds hanging below
// them and bands for the texts and scribes above.
import ../rules/gathering { Fold, Gathering }
import ../rules/reading { Passage, Point }
import ../rules/survey { Survey }

pub const leaf_width = 48
const fold_spacing = 11
const stub_length = 9

// The line from one leaf down to the middle of its fold, or to a stub if the leaf is single.
pub data Stroke { leaf: Size, path: Text }

pub fn strokes(gathering: Gathering) -> List<Stroke> {
  List.filled_by(gathering.leaves.size, leaf => {
    path = match gathering.folds.first_where(fold => fold.holds(leaf)) {
      some(fold) => half_fold(leaf, fold, depth(fold, gathering))
      none => "M{center(leaf)} 0v{stub_length - 4}a4 4 0 0 0 8 0"
    }

    Stroke { leaf, path }
  })
}

fn center(leaf: Size) -> Int { leaf * leaf_width + leaf_width / 2 }

fn middle(fold: Fold) -> Int { (center(fold.first) + center(fold.last)) / 2 }

// A fold hangs lower than every fold inside it, so their lines never cross.
fn depth(fold: Fold, gathering: Gathering) -> Int {
  stub_length + fold_spacing * (1 + gathering.folds.count(inner => fold.encloses(inner)))
}

fn half_fold(leaf: Size, fold: Fold, bottom: Int) -> Text {
  x = center(leaf)
  radius = min(bottom, (middle(fold) - x).abs())
  turn = if leaf == fold.first { x + radius } else { x - radius }
  "M{x} 0V{bottom - radius}Q{x} {bottom} {turn} {bottom}H{middle(fold)}"
}

pub fn height(gathering: Gathering) -> Int {
  (gathering.folds.map(fold => depth(fold, gathering)).max() else stub_length) + 4
}

// Where the thread shows, which is inside each fold that has no other in it.
pub fn stitches(gathering: Gathering) -> List<(Int, Int)> {
  innermost = gathering.folds.filter(fold => not gathering.folds.any(it => fold.encloses(it)))
  innermost.map(fold => (middle(fold), depth(fold, gathering) - 7))
}

// A band is `cut` where it carries on into another gathering or after a jump, or where its end
// isn't known.
pub type Edge = whole | torn | cut

// `from` and `to` are measured in leaves. `hue` is the position of `name` among its kind.
pub data Band { name: Text, hue: Size, from: F64, to: F64, left: Edge, right: Edge }

data Reach { name: Text, from: Point, to: Point, left: Edge = :whole, right: Edge = :whole }

pub fn text_bands(survey: Survey) -> List<Band> {
  reaches = survey.passages.map(passage => Reach {
    name: passage.title,
    from: passage.from,
    to: end_of(passage, survey),
    left: edge_at(passage.opening?.mark.event.borders_gap),
    right: edge_at(passage.closing?.mark.event.borders_gap),
  })

  rebind(lay_out(reaches, survey.titles), survey)
}

// One that's never closed runs into the page where the next text starts, but not across a jump.
fn end_of(passage: Passage, survey: Survey) -> Point {
  last = passage.to.leaf
  if passage.covers(last) or is_bound_next(last, survey) { return passage.to }
  Point { leaf: last - 1, side: :verso }
}

pub fn scribe_bands(survey: Survey) -> List<Band> {
  reaches = survey.stints.map(stint => Reach { name: stint.scribe, from: stint.from, to: stint.to })
  rebind(lay_out(reaches, survey.scribes), survey)
}

// Whether the leaf at this turn is bound just after the one that's read before it.
fn is_bound_next(turn: Size, survey: Survey) -> Bool {
  survey.order.get(turn - 1) == survey.order[turn] - 1
}

// Cuts bands that are laid out as the book is read, and puts each piece where it's bound.
fn rebind(bands: [Band], survey: Survey) -> List<Band> {
  // The first turn and the size of each run of leaves that's read as it's bound.
  var runs = List<(Size, Size)>()
  for turn in 0..survey.order.size {
    if edit runs.last() is some(run) and is_bound_next(turn, survey) {
      run.1 += 1
    } else {
      runs.push((turn, 1))
    }
  }

  bands.flat_map(band => runs.flat_map(((turn, size)) => {
    start = F64(survey.order[turn])
    clip([band], turn, size)
      .map(piece => Band { ..piece, from: start + piece.from, to: start + piece.to })
  }))
}

// The folio that's read next, by the position of each leaf where the reading jumps.
pub fn jumps(survey: Survey) -> Map<Size, Size> {
  spans = survey.all_spans()
  var found = Map<Size, Size>()
  for at in 1..spans.size {
    found[survey.order[spans[at - 1].to.leaf]] = survey.read_folios[spans[at].from.leaf]
  }

  found
}

fn edge_at(borders_gap: Bool?) -> Edge {
  if (borders_gap else return :cut) { :torn } else { :whole }
}

// A page is half a leaf wide, and is shared equally by the bands that start or stop on it.
fn lay_out(reaches: [Reach], names: [Text]) -> List<Band> {
  List.filled_by(reaches.size, index => {
    reach = reaches[index]
    Band {
      name: reach.name,
      hue: names.find(reach.name) else panic("every band's name is listed"),
      from: offset(reach.from.page(), reaches, index),
      to: offset(reach.to.page(), reaches, index + 1),
      left: reach.left,
      right: reach.right,
    }
  })
}

// How far into the book a page's share for the first `done` bands reaches.
fn offset(page: Int, reaches: [Reach], done: Size) -> F64 {
  share =
    F64(reaches[..done].count(it => it.touches(page))) / F64(reaches.count(it => it.touches(page)))
  (F64(page) + share) / 2.0
}

fn Reach.touches(self, page: Int) -> Bool { @from.page() == page or @to.page() == page }

// The parts of these bands that lie over `size` leaves from `start`, measured from there.
pub fn clip(bands: [Band], start: Size, size: Size) -> List<Band> {
  (low, high) = (F64(start), F64(start + size))
  bands.filter(band => band.from < high and band.to > low).map(band => Band {
    ..band,
    from: max(band.from, low) - low,
    to: min(band.to, high) - low,
    left: if band.from < low { :cut } else { band.left },
    right: if band.to > high { :cut } else { band.right },
  })
}
