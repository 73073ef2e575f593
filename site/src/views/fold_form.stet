// The part of a leaf's form that joins it to another, adds leaves by it, or moves or removes it.
import widgets/toasts
import ../desk
import ../report/cite { roman }
import ../rules/additions { Addition }
import ../rules/leaf { Leaf, Status }
import ../rules/place { Place }

pub view FoldForm(place: Place) {
  <section class="part">
    <h3>"Fold"</h3>
    <Mate place={place}/>
    <AddLeaves place={place}/>
    <button class="small" on.click={desk.open_form(:move(place))}>"Move this leaf…"</button>
    <button class="small ghost danger" on.click={remove(place)}>
      "Remove this leaf from the record"
    </button>
  </section>
}

view Mate(place: Place) {
  live gathering = desk.book.gatherings[place.gathering]
  live start = desk.survey.start_of(place.gathering)
  live candidates = List
    .filled_by(@gathering.leaves.size, at => at)
    .filter(at => @gathering.can_join(place.leaf, at))

  <div class="mate">
    if @gathering.mate_of(place.leaf) is some(mate) {
      <p>
        "Joined to "
        <button class="link" aria-label="Go to its mate" on.click={desk.show_leaf(@start + mate)}>
          {cite.leaf(desk.survey, @start + mate)}
        </button>
      </p>
      <button class="small" on.click={desk.change(book => book.separate(place))}>"Separate"</button>
    } else if @candidates.is_empty() {
      <p>"A single leaf. No other can be joined to it without crossing a fold."</p>
    } else {
      <p>"A single leaf."</p>
      for at in @candidates {
        <button class="small" on.click={join(place, at)}>
          "Join to {cite.leaf(desk.survey, @start + at)}"
        </button>
      }
    }
  </div>
}

fn join(place: Place, other: Size) { desk.change(book => _ = book.join(place, other)) }

view AddLeaves(place: Place) {
  var status = Status.lost
  var addition = Addition.leaf_after

  <form class="add-leaves" on.submit={add(place, @addition, @status)}>
    <select aria-label="Kind to add" value={edit @status}>
      for choice in Status.all { <option value={choice.name}>{choice.label}</option> }
    </select>
    <select aria-label="Where to add" value={edit @addition}>
      for choice in Addition.all { <option value={choice.name}>{choice.label}</option> }
    </select>
    <button>"Add"</button>
  </form>
}

fn add(place: Place, addition: Addition, status: Status) {
  var first = place
  was_added = desk.change(book => first = book.add_leaves(place, addition, Leaf { status }))
  if was_added { desk.select(first) }
}

fn remove(place: Place) {
  marks = desk.book.leaf_at(place).marks.size
  also = if marks > 0 { ", with its {marks.with_noun("mark", "marks")}" } else { "" }
  if not desk.change(book => book.remove_leaf(place)) { return }
  desk.select(none)
  toasts.show(
    "Removed leaf {place.leaf + 1} of gathering {roman(place.gathering + 1)}{also}. Undo brings it back."
  )
}
