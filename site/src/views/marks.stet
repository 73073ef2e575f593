// Where texts start and stop on a leaf, and where a new scribe takes over.
import icons { Icon }
import text_search
import unicode
import widgets/combobox
import ../desk
import ../report/cite
import ../rules/leaf { Estimate, Event, Line, Mark, Side }
import ../rules/names { Role }
import ../rules/place { Place }
import ../rules/reading
import ./form_dialog { FormDialog }

const max_suggestions = 8

table label_of(event: Event) -> Str {
  :begins        => "Text begins"
  :begins_midway => "Begins imperfectly"
  :breaks_off    => "Breaks off"
  :resumes       => "Resumes"
  :ends          => "Text ends"
  :new_scribe    => "New scribe"
}

pub view MarkList(place: Place, marks: List<Mark>) {
  live order = List
    .filled_by(marks.size, index => index)
    .sorted_by(index => { (Int(marks[index].side), marks[index].line else 0) })

  <section class="part">
    <h3>"Texts and scribes"</h3>
    if not marks.is_empty() {
      <ul class="marks" tabindex="-1">
        for index in @order {
          <MarkRow place={place} index={index} mark={marks[index]}/>
        }
      </ul>
    }
    <div class="new-marks">
      for kind in Event.all {
        <button
          class="small"
          on.click={desk.open_form(:mark(place, none, likely_mark(place, kind)))}
        >
          {label_of(kind)}
        </button>
      }
    </div>
  </section>
}

view MarkRow(place: Place, index: Size, mark: Mark) {
  live point = reading.PlacedMark { leaf: desk.survey.turn_of(place), index, mark }.point()
  live summary = "{mark.name} {mark.event.verb}"

  <li>
    <span class="at">{cite.point(desk.survey, @point)}</span>
    <span class="what">
      {@summary}
      if mark.missing is some(count) { ", lacking about {count.with_noun("leaf", "leaves")}" }
    </span>
    <button
      class="ghost icon small"
      aria-label="Edit: {@summary}"
      on.click={desk.open_form(:mark(place, index, mark))}
    >
      <Icon name={icons.pencil}/>
    </button>
    <button
      class="ghost icon small"
      aria-label="Remove: {@summary}"
      on.click={desk.change(book => book.remove_mark(place, index))}
    >
      <Icon name={icons.trash_2}/>
    </button>
  </li>
}

// Fills in a new mark with the text that's running or has broken off, and its usual side.
fn likely_mark(place: Place, event: Event) -> Mark {
  turn = desk.survey.turn_of(place)
  earlier = desk.survey.marks.filter(placed => placed.leaf <= turn)
  unfinished = earlier.last_where(placed => {
    latest = reading.latest_of(placed.mark.name, earlier) else return false
    if event == :resumes { latest.event == :breaks_off } else { latest.event.opens }
  })

  name = match event {
    :begins | :begins_midway => ""
    :breaks_off | :resumes | :ends => unfinished?.mark.name else ""
    :new_scribe => names.next_scribe(desk.book)
  }

  Mark { event, name, side: if event.closes { :verso } else { :recto } }
}

// `index` is the mark's position on its leaf, or none for a new one.
pub view MarkForm(place: Place, index: Size?, mark: Mark) {
  var kind = mark.event
  var name = mark.name
  var position = desk.survey.position_of(place)
  var side = mark.side
  var line: Line? = mark.line
  var missing: Estimate? = mark.missing
  var words = mark.words
  var was_sent = false

  live role = names.role_of(@kind)
  live has_name = not unicode.trim(@name).is_empty()

  // A gap's size is asked for where it opens, so that it isn't entered twice. A file may give it
  // elsewhere.
  live takes_estimate =
    @kind is :breaks_off | :begins_midway or (@kind == mark.event and mark.missing is not none)

  fn save() {
    @was_sent = true
    if not @has_name { return }
    target = desk.survey.places[@position]

    // A name that only this mark has can be given other capitals.
    var others = copy desk.book
    if index is some(own) { others.remove_mark(place, own) }
    entered = Mark {
      event: @kind,
      name: names.spelling(others, @role, @name),
      side: @side,
      line: @line,
      missing: if @takes_estimate { @missing } else { none },
      words: if @role == :text { unicode.trim(@words) } else { "" },
    }

    was_saved = desk.change(book => match index {
      some(replaced) => book.change_mark(place, replaced, target, entered)
      none => book.add_mark(target, entered)
    })

    if was_saved { desk.show_leaf(@position) }
    desk.close_form()
  }

  <FormDialog
    title={if index is none { "Add a mark" } else { "Change a mark" }}
    accept="Save mark"
    on.accept={save()}
  >
    <div class="pair">
      <label>
        "What happens"
        <select value={edit @kind}>
          for choice in Event.all { <option value={choice.name}>{label_of(choice)}</option> }
        </select>
      </label>
      <NameField role={@role} name={edit @name}/>
    </div>
    if @was_sent and not @has_name {
      <p class="danger" role="alert">
        if @role == :text { "Give the text a title." } else { "Give the scribe a name." }
      </p>
    }
    <PointFields position={edit @position} side={edit @side} line={edit @line}/>
    if @takes_estimate {
      <label>
        "Missing text, in leaves"
        <input
          aria-label="Missing text, in leaves"
          inputmode="numeric"
          placeholder="Not estimated"
          value={edit @missing}
        />
        <small>
          "Judge this from another copy, and not from the binding. The form compares the two."
        </small>
      </label>
    }
    if @role == :text {
      <label>
        if @kind.opens { "First words" } else { "Last words" }
        <input placeholder="Optional" autocomplete="off" value={edit @words}/>
      </label>
    }
  </FormDialog>
}

view NameField(role: Role, edit name: Text) {
  live offered =
    names.suggestions(desk.book, role).filter(known => text_search.contains(known, @name))

  <label>
    {role.noun}
    <combobox.Combobox
      autofocus
      text={@name}
      options={@offered[..min(@offered.size, max_suggestions)]}
      on.input={@name = value}
      on.pick={@name = value}
    >
      view row(known) { {known} }
    </combobox.Combobox>
  </label>
}

view PointFields(edit position: Size, edit side: Side, edit line: Line?) {
  <div class="point">
    <label>
      "Leaf"
      <select value={edit @position}>
        for at, leaf in desk.survey.leaves key at {
          if leaf.status.survives { <option value="{at}">{cite.leaf(desk.survey, at)}</option> }
        }
      </select>
    </label>
    <label>
      "Side"
      <select value={edit @side}>
        for choice in Side.all { <option value={choice.name}>{choice.label}</option> }
      </select>
    </label>
    <label>"Line" <input inputmode="numeric" placeholder="Optional" value={edit @line}/></label>
  </div>
}
