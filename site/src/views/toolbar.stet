// The bar along the top of the page.
import icons { Icon }
import ../desk
import ./library { Library }

pub view Toolbar() {
  <header class="toolbar">
    <span class="wordmark">
      <span class="capital" aria-hidden="true">"Þ"</span>
      <span class="wide-only">"Saga Manuscript Description"</span>
    </span>
    <button
      class="ghost icon"
      aria-label="Undo"
      data-tip="Undo"
      disabled={not desk.can_undo}
      on.click={desk.undo_change()}
    >
      <Icon name={icons.undo_2}/>
    </button>
    <button
      class="ghost icon"
      aria-label="Redo"
      data-tip="Redo"
      disabled={not desk.can_redo}
      on.click={desk.redo_change()}
    >
      <Icon name={icons.redo_2}/>
    </button>
    <Library/>
    <button
      class="ghost icon"
      aria-label="How it works"
      data-tip="How it works"
      on.click={desk.open_form(:help)}
    >
      <Icon name={icons.circle_question_mark}/>
    </button>
  </header>
}
