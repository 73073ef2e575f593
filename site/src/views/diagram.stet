// Draws each gathering: its leaves, the folds that pair them, and the texts and scribes on them.
import icons { Icon }
import ../desk
import ../report/cite { roman }
import ../report/drawing { Band }
import ../rules/gathering { Gathering }
import ../rules/leaf { Leaf, Status }
import ../rules/place { Place }
import ../rules/tally
import ./gathering_forms { GatheringMenu }
import ./misbinding { OrderNotice }

const hue_count = 6

live text_bands = drawing.text_bands(desk.survey)
live scribe_bands = drawing.scribe_bands(desk.survey)
live jumps = drawing.jumps(desk.survey)

pub view Diagram() {
  if desk.book.gatherings.is_empty() {
    <div class="empty">
      <h2>"Start with the gatherings"</h2>
      <p>
        "A gathering is a few sheets, folded together and sewn through the fold. Most have eight leaves."
      </p>
      <button class="primary" on.click={desk.open_form(:add_gatherings(0))}>
        "Add gatherings"
      </button>
    </div>
    return
  }

  <div class="tools">
    <p class="muted">"Pick a leaf to number it, mark it lost, or say where a saga starts."</p>
    <button class="small" on.click={desk.open_form(:add_gatherings(desk.book.gatherings.size))}>
      <Icon name={icons.plus}/>"Add gatherings"
    </button>
    <button
      class="small"
      disabled={desk.book.gatherings.size < 2}
      on.click={desk.open_form(:reorder)}
    >
      <Icon name={icons.arrow_up_down}/>"Reorder"
    </button>
  </div>
  if not desk.book.is_read_as_bound() { <OrderNotice/> }
  <div class="gatherings">
    for index, gathering in desk.book.gatherings key index {
      <GatheringFigure index={index} gathering={gathering}/>
    }
  </div>
  <Legend/>
}

view GatheringFigure(index: Size, gathering: Gathering) {
  live start = desk.survey.start_of(index)
  live size = gathering.leaves.size

  // The positions of the selected leaf and its mate, if they're in this gathering.
  live picked = if desk.selected is some(place) and place.gathering == index {
    [some(place.leaf), gathering.mate_of(place.leaf)].filter_map(at => at)
  } else {
    List<Size>()
  }

  <figure class="gathering" aria-label="Gathering {roman(index + 1)}" style.--leaves="{@size}">
    <figcaption>
      <h2>{roman(index + 1)}</h2>
      <span class="folios">{cite.gathering(desk.survey, index) else "wholly lost"}</span>
      <span class="sum">{sum(gathering.leaves)}</span>
      <GatheringMenu index={index}/>
    </figcaption>
    <div class="scroller">
      <div class="plate">
        <Lane kind="texts" bands={drawing.clip(@text_bands, @start, @size)} size={@size}/>
        <Lane kind="scribes" bands={drawing.clip(@scribe_bands, @start, @size)} size={@size}/>
        <div class="leaves">
          for at, leaf in gathering.leaves key at {
            <LeafButton
              leaf={leaf}
              place={Place { gathering: index, leaf: at }}
              position={@start + at}
              is_picked={@picked.has(at)}
              next_folio={@jumps.get(@start + at)}
            />
          }
        </div>
        <Folds gathering={gathering} picked={@picked}/>
      </div>
    </div>
  </figure>
}

// Gives "8 leaves", or "8 − 1 + 2 = 9 leaves".
fn sum(leaves: [Leaf]) -> Text {
  counts = tally.tally(leaves)
  surviving = counts.surviving.with_noun("leaf", "leaves")
  if counts.lost == 0 and counts.inserted == 0 { return surviving }
  lost = if counts.lost > 0 { " − {counts.lost}" } else { "" }
  inserted = if counts.inserted > 0 { " + {counts.inserted}" } else { "" }
  "{counts.original}{lost}{inserted} = {surviving}"
}

view Lane(kind: Literal, bands: List<Band>, size: Size) {
  <div class="lane {kind}">
    for index, band in bands key index {
      <span
        class="band tint-{band.hue % hue_count} left-{band.left.name} right-{band.right.name}"
        data-tip={band.name}
        style.left="{100.0 * band.from / F64(size)}%"
        style.width="{100.0 * (band.to - band.from) / F64(size)}%"
      >
        {label_for(band)}
      </span>
    }
  </div>
}

// "Hand C" is shortened to "C" where there's only a leaf's width for it.
fn label_for(band: Band) -> Text {
  if band.to - band.from > 1.0 { band.name } else { band.name.strip_prefix("Hand ") else band.name }
}

// Tab stops only at the first leaf of each gathering, and the arrows reach the rest.
view LeafButton(leaf: Leaf, place: Place, position: Size, is_picked: Bool, next_folio: Size?) {
  live is_queried = desk.open_discrepancies.any(found => found.leaf == position)
  live opening = leaf.marks.first_where(mark => mark.event == :begins)?.name

  <button
    id="leaf-{position}"
    class="plain leaf is-{leaf.status.name}"
    class.is-picked={is_picked}
    class.is-queried={@is_queried}
    aria-label={cite.leaf(desk.survey, position)}
    aria-description="{leaf.status.label}{if @is_queried { ", to examine" } else { "" }}{tell_jump(next_folio)}"
    aria-pressed={desk.selected == place}
    tabindex={if place.leaf == 0 or desk.selected == place { 0 } else { -1 }}
    on.click={desk.show_leaf(position)}
  >
    if leaf.status.survives {
      <span class="written">{leaf.number}</span>
      if @opening is some(title) { <Initial title={title}/> }
      <span class="folio">"{desk.survey.folios[position]}"</span>
      if next_folio is some(folio) { <span class="jump">"→{folio}"</span> }
    } else {
      <span class="absence">
        if leaf.status == :lost { "lost" } else { "cut" }
      </span>
    }
  </button>
}

fn tell_jump(next_folio: Size?) -> Text {
  next_folio.map(folio => ", read on at f. {folio}") else ""
}

// A painted capital, as a scribe would put at the start of a saga.
view Initial(title: Str) {
  hue = desk.survey.titles.find(title) else return
  letter = title.chars.next() else return

  <span class="initial tint-{hue % hue_count}">"{letter}"</span>
}

view Folds(gathering: Gathering, picked: List<Size>) {
  <svg
    class="folds"
    viewBox="0 0 {gathering.leaves.size * drawing.leaf_width} {drawing.height(gathering)}"
    aria-hidden="true"
  >
    for stroke in drawing.strokes(gathering) key stroke.leaf {
      <path
        class="is-{gathering.leaves[stroke.leaf].status.name}"
        class.is-picked={picked.has(stroke.leaf)}
        d={stroke.path}
      />
    }
    for (x, y) in drawing.stitches(gathering) key x { <circle cx="{x}" cy="{y}" r="2.5"/> }
  </svg>
}

view Legend() {
  <div class="legend">
    <ul>
      for status in Status.all {
        <li><span class="leaf swatch is-{status.name}"></span>{status.label}</li>
      }
      <li><span class="leaf swatch is-queried"></span>"To examine"</li>
      if not @jumps.is_empty() {
        <li><span class="jump">"→"</span>"The folio that's read next"</li>
      }
    </ul>
    <p>
      "Each leaf shows its place in the true count, with the number that's written on it in the top "
      "corner. A line joins the two leaves of each sheet."
    </p>
  </div>
}
