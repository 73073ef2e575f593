// Entering the numbers that are written on the leaves, one at a time or in a run.
import ../desk
import ../report/cite
import ../rules/foliation { Sequence }
import ../rules/manuscript { Numbering }
import ../rules/place { Place }
import ./form_dialog { FormDialog }

type FirstNumber = Int where 1 <= it <= 99_999, "Give a number from 1 to 99,999."

table Extent | label: Str {
  book       | "The end of the book"
  gathering  | "The end of this gathering"
}

pub view NumberField(place: Place, number: Text) {
  <div class="number-field">
    <label>
      if desk.book.numbering == :pages {
        "Page number on the recto"
      } else {
        "Number written on the leaf"
      }
      <input
        id="written-number"
        autocomplete="off"
        placeholder="None"
        value={desk.as_typed(number)}
        on.input={desk.type_in(value, (book, typed) => book.renumber(place, typed))}
        on.blur={desk.finish_typing()}
        on.keydown.enter={move_on(place)}
      />
    </label>
    <button on.click={desk.open_form(:number_run(place))}>"Number a run…"</button>
  </div>
}

fn move_on(place: Place) {
  desk.finish_typing()
  from = desk.survey.position_of(place) + 1
  offset = desk.survey.leaves[from..].find_where(leaf => leaf.status.survives) else return
  desk.show_leaf(from + offset)
  Window.focus("written-number")
}

pub view NumberRun(place: Place) {
  live start = desk.survey.position_of(place)

  var first = likely_first(place)
  var numbering = desk.book.numbering
  var extent = Extent.book
  var counts_lost = false
  var counts_inserted = true

  // Each leaf that will be numbered, by its position in the book, and its number.
  live planned = if @first is some(number) {
    end = if @extent == :book {
      desk.survey.leaves.size
    } else {
      desk.survey.start_of(place.gathering + 1)
    }

    sequence = Sequence {
      first: number,
      counts_lost: @counts_lost,
      counts_inserted: @counts_inserted,
    }

    numbers = sequence.numbers(desk.survey.leaves[@start..end], @numbering)
    numbers.map(((offset, written)) => (@start + offset, written))
  } else {
    List<(Int, Text)>()
  }

  fn apply() {
    numbers = @planned.map(((position, written)) => (desk.survey.places[position], written))
    desk.change(book => {
      book.numbering = @numbering
      book.renumber_all(numbers)
    })

    desk.close_form()
  }

  <FormDialog
    title="Number a run from {cite.leaf(desk.survey, @start)}"
    accept="Number them"
    on.accept={apply()}
  >
    <div class="pair">
      <label>"First number" <input required inputmode="numeric" value={edit @first}/></label>
      <label>
        "This book numbers its"
        <select value={edit @numbering}>
          for choice in Numbering.all { <option value={choice.name}>{choice.label}</option> }
        </select>
      </label>
    </div>
    <label>
      "Up to"
      <select value={edit @extent}>
        for choice in Extent.all { <option value={choice.name}>{choice.label}</option> }
      </select>
    </label>
    <label>
      <input type="checkbox" checked={edit @counts_inserted}/>"Number inserted leaves too"
    </label>
    <label>
      <input type="checkbox" checked={edit @counts_lost}/>"Leave out numbers for lost leaves"
    </label>
    <p class="alert" role="status">{preview(@planned)}</p>
  </FormDialog>
}

// The leaf's own number if it has one, and otherwise the one that the true count would give it.
fn likely_first(place: Place) -> FirstNumber? {
  folio = desk.survey.folios[desk.survey.position_of(place)]
  written = foliation.value_of(desk.book.leaf_at(place).number)
  FirstNumber.of(written else (1 + (folio - 1) * desk.book.numbering.step))
}

fn preview(planned: [(Int, Text)]) -> Text {
  (some(first), some(last)) =
    (planned.first(), planned.last()) else return "No leaf will be numbered."
  folios = cite.folios_between(desk.survey.folios[first.0], desk.survey.folios[last.0])
  "This writes {cite.range(first.1, last.1)} on {folios}. Every text stays on its own leaf."
}
