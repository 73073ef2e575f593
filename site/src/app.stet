// A cataloger's form that reconciles a manuscript's gatherings, written numbers and texts.
import widgets/tooltips
import ./views/diagram { Diagram }
import ./views/heading { Heading }

view Page() {
  <div class="app">
    <div class="workspace">
      <main>
        <Heading/>
        <Diagram/>
      </main>
    </div>
    <tooltips.Tooltips/>
  </div>
}
