// The form for the selected leaf.
import icons { Icon }
import ../desk
import ../report/cite { roman }
import ../rules/leaf { Leaf, Status }
import ../rules/place { Place }
import ./fold_form { FoldForm }
import ./marks { MarkList }
import ./misbinding { OrderPart }
import ./numbers { NumberField }
import ./queries { LeafQueries }

pub view Inspector(place: Place) {
  live position = desk.survey.position_of(place)
  live leaf = copy desk.book.leaf_at(place)

  <div class="inspector" id="inspector" tabindex="-1">
    <header>
      <hgroup>
        <h2>
          if @leaf.status.survives {
            "Folio {desk.survey.folios[@position]}"
          } else {
            "{@leaf.status.label} leaf"
          }
        </h2>
        <p>"Gathering {roman(place.gathering + 1)}, leaf {place.leaf + 1}"</p>
      </hgroup>
      <StepButton label="Previous leaf" to={@position - 1}>
        <Icon name={icons.chevron_left}/>
      </StepButton>
      <StepButton label="Next leaf" to={@position + 1}>
        <Icon name={icons.chevron_right}/>
      </StepButton>
      <button class="ghost icon" aria-label="Close this leaf" on.click={desk.select(none)}>
        <Icon name={icons.x}/>
      </button>
    </header>
    <LeafForm key={@position} place={place} position={@position} leaf={@leaf}/>
  </div>
}

view StepButton(label: Str, to: Int, children: view()) {
  <button
    class="ghost icon"
    aria-label={label}
    data-tip={label}
    disabled={not (0 <= to < desk.survey.leaves.size)}
    on.click={desk.show_leaf(to)}
  >
    children()
  </button>
}

view LeafForm(place: Place, position: Size, leaf: Leaf) {
  <StatusField place={place} leaf={leaf}/>
  if leaf.status.survives { <NumberField place={place} number={leaf.number}/> }
  <LeafQueries position={position}/>
  if leaf.status.survives { <MarkList place={place} marks={leaf.marks}/> }
  <FoldForm place={place}/>
  <OrderPart place={place}/>
  <label>
    "Note on this leaf"
    <textarea
      rows="2"
      value={desk.as_typed(leaf.note)}
      on.input={desk.type_in(value, (book, note) => book.set_note(place, note))}
      on.blur={desk.finish_typing()}
    ></textarea>
  </label>
}

table explain(status: Status) -> Str {
  :original    => "It has been in the book from the start."
  :lost        => "It's gone, with whatever was written on it."
  :cancelled   => "It was cut out before writing, so no text went with it."
  :inserted    => "It was added later."
  :replacement => "It was added later, to supply the text of a lost leaf."
}

view StatusField(place: Place, leaf: Leaf) {
  var was_refused = false

  fn choose(status: Status) {
    var is_allowed = true
    desk.change(book => is_allowed = book.set_status(place, status))
    @was_refused = not is_allowed
  }

  <div class="status-field">
    <div class="statuses" role="group" aria-label="What became of this leaf">
      for status in Status.all {
        <button class="small" aria-pressed={status == leaf.status} on.click={choose(status)}>
          {status.label}
        </button>
      }
    </div>
    if @was_refused and not leaf.marks.is_empty() {
      <small class="danger" role="alert">
        "A text or a scribe is marked on this leaf. Move or remove those marks first."
      </small>
    } else {
      <small class="muted">{explain(leaf.status)}</small>
    }
  </div>
}
