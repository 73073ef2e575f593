// A cataloger's form that reconciles a manuscript's gatherings, written numbers and texts.
import widgets/toasts
import widgets/tooltips
import ./desk
import ./views/diagram { Diagram }
import ./views/gathering_forms { AddGatherings, ReorderGatherings }
import ./views/heading { Heading }
import ./views/inspector { Inspector }
import ./views/marks { MarkForm }
import ./views/numbers { NumberRun }
import ./views/queries { QueryList }
import ./views/toolbar { Toolbar }

view Page() {
  <div class="app">
    <Toolbar/>
    <div class="workspace">
      <main>
        <Heading/>
        <Diagram/>
      </main>
      if desk.selected is some(place) {
        <aside class="margin has-leaf" aria-label="Selected leaf"><Inspector place={place}/></aside>
      } else {
        <aside class="margin" aria-label="Discrepancies"><QueryList/></aside>
      }
    </div>
    if desk.form is some(form) { <OpenForm form={form}/> }
    <toasts.ToastList/>
    <tooltips.Tooltips/>
  </div>
}

view OpenForm(form: desk.Form) {
  match form {
    :add_gatherings(at) => <AddGatherings at={at}/>
    :reorder => <ReorderGatherings/>
    :number_run(from) => <NumberRun place={from}/>
    :mark(place, index, mark) => <MarkForm place={place} index={index} mark={mark}/>
  }
}
