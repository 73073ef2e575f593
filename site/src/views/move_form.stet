// The dialog that moves a leaf that was entered in the wrong place.
import ../desk
import ../report/cite { roman }
import ../rules/moves { Beside, Obstacle }
import ../rules/place { Place }
import ../rules/scribes
import ./form_dialog { FormDialog }
import ./leaf_options { LeafOptions }

pub view MoveForm(place: Place) {
  // It starts with the leaf just where it stands, if its gathering has another leaf to say that by.
  var beside = if place.leaf == 0 { Beside.before } else { Beside.after }
  var other = desk.survey.position_of(neighbor_of(place) else place)
  var obstacle: Obstacle? = none

  live target = desk.survey.places[@other]
  live given_away =
    scribes.changed_by_move(desk.book, place, @beside, @target).map(at => desk.survey.folios[at])

  fn move() {
    desk.move_leaf(place, @beside, @target) catch why {
      @obstacle = why
      return
    }

    desk.close_form()
  }

  <FormDialog title="Move this leaf" accept="Move it" on.accept={move()}>
    <p class="muted">
      "This corrects where you entered {cite.leaf(desk.survey, desk.survey.position_of(place))}, and "
      "the folios are counted again. If the mistake is the binder's, use “Bound out of place…”."
    </p>
    <div class="pair">
      <label>
        "Put it"
        <select value={edit @beside} on.change={@obstacle = none}>
          for choice in Beside.all { <option value={choice.name}>{choice.label}</option> }
        </select>
      </label>
      <label>
        "Which leaf"
        <select value={edit @other} on.change={@obstacle = none}><LeafOptions/></select>
      </label>
    </div>
    if @obstacle is some(why) {
      <p class="danger" role="alert">{why.reason}</p>
    } else {
      <p class="muted">"That leaf is in gathering {roman(@target.gathering + 1)}."</p>
    }
    if not @given_away.is_empty() {
      <p class="alert warning" role="status">
        "This changes the scribe of {cite.folios(@given_away)}."
      </p>
    }
  </FormDialog>
}

fn neighbor_of(place: Place) -> Place? {
  neighbor = Place { ..place, leaf: if place.leaf == 0 { 1 } else { place.leaf - 1 } }
  if desk.book.has(neighbor) { neighbor } else { none }
}
