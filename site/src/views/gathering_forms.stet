// Adding, removing and reordering whole gatherings.
import icons { Icon }
import extra/sortable { Sortable }
import widgets/menus
import widgets/toasts
import ../desk
import ../report/cite { roman }
import ../rules/gathering { Gathering }
import ../rules/leaf { Leaf }
import ./form_dialog { FormDialog }

// These only limit what's added in one step, to catch a slip of the finger.
type LeafCount = Int where 1 <= it <= 64, "Give a number from 1 to 64."
type GatheringCount = Int where 1 <= it <= 100, "Give a number from 1 to 100."

pub view GatheringMenu(index: Size) {
  <menus.Menu class="ghost icon small" aria-label="Change gathering {roman(index + 1)}">
    view label() { <Icon name={icons.ellipsis}/> }
    <menus.MenuItem on.click={desk.open_form(:add_gatherings(index))}>
      "Add gatherings before…"
    </menus.MenuItem>
    <menus.MenuItem on.click={desk.open_form(:add_gatherings(index + 1))}>
      "Add gatherings after…"
    </menus.MenuItem>
    <menus.MenuItem on.click={remove(index)}>"Remove this gathering"</menus.MenuItem>
  </menus.Menu>
}

fn remove(index: Size) {
  if not desk.change(book => book.remove_gathering(index)) { return }
  desk.select(none)
  toasts.show("Removed gathering {roman(index + 1)}. Undo brings it back.")
}

pub view AddGatherings(at: Size) {
  var count: GatheringCount? = 1
  var size: LeafCount? = 8
  var is_lost = false

  fn add() {
    (some(gatherings), some(leaves)) = (@count, @size) else return
    var added = Gathering(leaves)
    if @is_lost {
      for leaf in 0..leaves { added.set_leaf(leaf, Leaf { status: :lost }) }
    }

    desk.change(book => book.add_gatherings(at, List.filled(gatherings, added)))
    desk.select(none)
    desk.close_form()
  }

  <FormDialog title="Add gatherings" accept="Add them" on.accept={add()}>
    <p class="muted">
      if at > 0 { "They'll follow gathering {roman(at)}. " }
      "Count the leaves that each had when it was sewn. You can mark its losses and insertions next."
    </p>
    <div class="pair">
      <label>"How many gatherings" <input required inputmode="numeric" value={edit @count}/></label>
      <label>"Leaves in each" <input required inputmode="numeric" value={edit @size}/></label>
    </div>
    <label><input type="checkbox" checked={edit @is_lost}/>"They're wholly lost"</label>
  </FormDialog>
}

// A row keeps the numeral that it had when the dialog opened, so that it's easy to follow.
data Row { was: Size, label: Text }

pub view ReorderGatherings() {
  var rows = List.filled_by(desk.book.gatherings.size, was => Row { was, label: describe(was) })

  fn rebind() {
    order = @rows.map(row => row.was)
    desk.change(book => book.reorder(order))
    desk.select(none)
    desk.close_form()
  }

  <FormDialog title="Reorder gatherings" accept="Use this order" on.accept={rebind()}>
    <p class="muted">
      "Drag them into the order that they're bound in. Each keeps its texts and numbers."
      if not desk.book.is_read_as_bound() { " The leaves will be read in the same order as now." }
    </p>
    <Sortable
      items={@rows}
      id={row => row.was}
      name={row => "Gathering {roman(row.was + 1)}"}
      label="Gatherings"
      on.move={value.apply(edit @rows, row => row.was)}
    >
      view row(item) { {item.label} }
    </Sortable>
  </FormDialog>
}

fn describe(index: Size) -> Text {
  "{roman(index + 1)}, {cite.gathering(desk.survey, index) else "wholly lost"}"
}
