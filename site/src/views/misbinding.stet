// Recording that a book's leaves aren't read as they're bound.
import ../desk
import ../report/cite
import ../report/description
import ../rules/manuscript { Refusal }
import ../rules/place { Place }
import ./form_dialog { FormDialog }
import ./leaf_options { LeafOptions }

// The part of a leaf's form that has it read elsewhere.
pub view OrderPart(place: Place) {
  <section class="part">
    <h3>"Reading order"</h3>
    <button class="small" on.click={desk.open_form(:out_of_place(place))}>
      "Bound out of place…"
    </button>
  </section>
}

pub view OutOfPlaceForm(place: Place) {
  live first = desk.survey.position_of(place)

  // It starts with the leaf just where it's read now.
  var last = desk.survey.position_of(place)
  var after: Size? = desk.survey.order.get(desk.survey.turn_of(place) - 1)
  var refusal: Refusal? = none

  fn read_it_there() {
    desk.change(book => book.read_after(@first, @last, @after)) catch why {
      @refusal = why
      return
    }

    desk.close_form()
  }

  <FormDialog title="Bound out of place" accept="Read it there" on.accept={read_it_there()}>
    <p class="muted">
      "The run starts at {cite.leaf(desk.survey, @first)}, and is read in its bound order. Its folios "
      "and folds stay as they are."
    </p>
    <div class="pair">
      <label>
        "Last leaf of the run"
        <select value={edit @last} on.change={@refusal = none}><LeafOptions/></select>
      </label>
      <label>
        "Read it after"
        <select value={edit @after} on.change={@refusal = none}>
          <option value="">"The front of the book"</option>
          <LeafOptions/>
        </select>
      </label>
    </div>
    if @refusal is some(why) { <p class="danger" role="alert">{why.reason}</p> }
  </FormDialog>
}

// Shown above the drawing of a book that isn't read as bound.
pub view OrderNotice() {
  fn date_numbers(are_older: Bool) {
    desk.change(book => book.numbers_are_older = if are_older { true } else { none })
  }

  <div class="order-notice">
    <p>
      {description.order(desk.survey).first() else "Only leaves that are gone are out of order."}
    </p>
    <label>
      <input
        type="checkbox"
        checked={desk.book.numbers_are_older == true}
        on.change={date_numbers(checked)}
      />
      "The numbers are older than the misbinding"
    </label>
    <button class="small" on.click={desk.change(book => book.read_as_bound())}>
      "Read as bound"
    </button>
  </div>
}
