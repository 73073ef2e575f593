// The evidence laid out in tables: gaps against losses, texts, scribes, and every leaf.
import icons { Icon }
import extra/data_table { DataTable, Table, column }
import ../desk
import ../report/rows
import ../rules/names { Role }
import ./form_dialog { FormDialog }

pub view TextsAndGaps() {
  <div class="tables">
    <section><h2>"Gaps against losses"</h2><Lacunae/></section>
    <section><h2>"Texts"</h2><Texts/></section>
    <section><h2>"Scribes"</h2><Scribes/></section>
  </div>
}

view Lacunae() {
  live columns = [
    column("location", "Where", sortable: false, width: 180, cell_class: "wrap"),
    column("text", "In the text", sortable: false, cell_class: "wrap"),
    column("missing", "Text missing", sortable: false, width: 110, numeric: true),
    column("lost", "Leaves lost", sortable: false, width: 110),
    column("verdict", "Finding", sortable: false, width: 190),
  ]

  live table =
    data_table.table(rows.lacunae(desk.survey), row => "{row.id}", @columns, is_paged: false)

  <Table
    table={@table}
    label="Gaps against losses"
    class="in-pane"
    empty="No leaf is lost, and no text has a gap."
  >
    view cell(row, field) {
      match field {
        "location" => <LeafLink leaf={row.leaf} label={row.location}/>
        "verdict" => <span
          class="badge"
          class.success={row.verdict.is_settled}
          class.danger={not row.verdict.is_settled}
        >
          {row.verdict.label}
        </span>
        else => "{@table.cell_text(row, field)}"
      }
    }
  </Table>
}

view Texts() {
  live columns = [
    column("title", "Title", cell_class: "wrap"),
    column("extent", "Folios", sortable: false, cell_class: "wrap"),
    column("state", "State", sortable: false, cell_class: "wrap"),
    data_table.actions_column("Actions"),
  ]

  live table =
    data_table.table(rows.texts(desk.survey), row => row.title, @columns, is_paged: false)

  <Table
    table={@table}
    label="Texts"
    class="in-pane"
    empty="Pick a leaf, and mark where a text begins."
  >
    view cell(row, field) {
      match field {
        "title" => <LeafLink leaf={row.leaf} label={row.title}/>
        "extent" | "state" => "{@table.cell_text(row, field)}"
        else => <RenameButton role={:text} name={row.title}/>
      }
    }
  </Table>
}

view Scribes() {
  live columns = [
    column("scribe", "Scribe"),
    column("extent", "Folios", sortable: false, cell_class: "wrap"),
    data_table.actions_column("Actions"),
  ]

  live table =
    data_table.table(rows.scribes(desk.survey), row => row.scribe, @columns, is_paged: false)

  <Table
    table={@table}
    label="Scribes"
    class="in-pane"
    empty="Pick a leaf, and mark where a scribe starts."
  >
    view cell(row, field) {
      match field {
        "scribe" => <LeafLink leaf={row.leaf} label={row.scribe}/>
        "extent" => "{row.extent}"
        else => <RenameButton role={:scribe} name={row.scribe}/>
      }
    }
  </Table>
}

pub view Concordance() {
  live columns = [
    column("place", "Leaf", sortable: false),
    column("folio", "Folio"),
    column("number", "Written", sortable: false, numeric: true),
    column("status", "Status", filter: true),
    column("mate", "Joined to", sortable: false),
    column("marks", "Marks", sortable: false, cell_class: "wrap"),
  ]

  live table = data_table.table(rows.leaves(desk.survey), row => "{row.leaf}", @columns)

  <section>
    <DataTable table={@table} label="Leaves" empty="There are no gatherings yet.">
      view cell(row, field) {
        if field == "place" {
          <LeafLink leaf={row.leaf} label={row.place}/>
        } else {
          "{@table.cell_text(row, field)}"
        }
      }
    </DataTable>
  </section>
}

view LeafLink(leaf: Size, label: Str) {
  <button class="link" on.click={desk.show_leaf(leaf)}>{label}</button>
}

view RenameButton(role: Role, name: Text) {
  <button
    class="ghost icon small"
    aria-label="Rename {name}"
    data-tip="Rename"
    on.click={desk.open_form(:rename(role, name))}
  >
    <Icon name={icons.pencil}/>
  </button>
}

pub view RenameForm(role: Role, name: Text) {
  var typed = name

  fn rename() {
    desk.change(book => names.rename(edit book, role, name, @typed))
    desk.close_form()
  }

  <FormDialog title="Rename {name}" accept="Rename it" on.accept={rename()}>
    <label>{role.noun} <input required pattern=".*\\S.*" value={edit @typed}/></label>
    <p class="muted">"If the name is already in use, the two become one."</p>
  </FormDialog>
}
