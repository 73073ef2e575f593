// A cataloger's form that reconciles a manuscript's gatherings, written numbers and texts.
import widgets/tabs
import widgets/toasts
import widgets/tooltips
import ./desk { Section }
import ./keeping
import ./views/catalog { Catalog, DetailsForm }
import ./views/diagram { Diagram }
import ./views/gathering_forms { AddGatherings, ReorderGatherings }
import ./views/heading { Heading }
import ./views/inspector { Inspector }
import ./views/keys
import ./views/library { DeleteForm }
import ./views/marks { MarkForm }
import ./views/misbinding { OutOfPlaceForm }
import ./views/move_form { MoveForm }
import ./views/numbers { NumberRun }
import ./views/queries { ExplainForm, QueryList }
import ./views/tables { Concordance, RenameForm, TextsAndGaps }
import ./views/toolbar { Toolbar }
import ./views/unreadable { DiscardForm, UnreadableWarning }

view Page() {
  <div class="app" on.keydown={keys.press(event)}>
    <Toolbar/>
    <div class="workspace">
      <main>
        <StorageWarning/>
        <Heading/>
        <Sections/>
      </main>
      if desk.selected is some(place) {
        <aside class="margin has-leaf" aria-label="Selected leaf"><Inspector place={place}/></aside>
      } else {
        <aside class="margin" aria-label="Discrepancies"><QueryList/></aside>
      }
    </div>
    if desk.form is some(form) { <OpenForm form={form}/> }
    <toasts.ToastList/>
    <tooltips.Tooltips/>
  </div>
}

view StorageWarning() {
  if keeping.has_failed {
    <p class="alert danger" role="alert">
      "This browser couldn't keep your latest changes. Save a file before you leave."
    </p>
  }
  if not keeping.unreadable.is_empty() { <UnreadableWarning/> }
}

view Sections() {
  <tabs.Tabs
    id="sections"
    aria-label="Sections"
    items={Section.all}
    selected={desk.section}
    on.select={desk.show_section(value)}
  >
    view label(item) { {item.label} }
  </tabs.Tabs>
  <tabs.Panel id="sections">
    match desk.section {
      :gatherings => <Diagram/>
      :texts => <TextsAndGaps/>
      :leaves => <Concordance/>
      :description => <Catalog/>
    }
  </tabs.Panel>
}

view OpenForm(form: desk.Form) {
  match form {
    :add_gatherings(at) => <AddGatherings at={at}/>
    :reorder => <ReorderGatherings/>
    :help => <keys.Help/>
    :delete => <DeleteForm/>
    :discard(pieces) => <DiscardForm pieces={pieces}/>
    :details => <DetailsForm/>
    :rename(role, name) => <RenameForm role={role} name={name}/>
    :explain(found) => <ExplainForm found={found}/>
    :number_run(from) => <NumberRun place={from}/>
    :move(from) => <MoveForm place={from}/>
    :out_of_place(from) => <OutOfPlaceForm place={from}/>
    :mark(place, index, mark) => <MarkForm place={place} index={index} mark={mark}/>
  }
}
