// The discrepancies that the cataloger has to examine, and those that have been explained.
import icons { Icon }
import unicode
import ../desk
import ../report/discrepancies
import ../report/discrepancy { Discrepancy }
import ./form_dialog { FormDialog }

pub view QueryList() {
  live explained = desk.all_discrepancies.filter(found => found.explanation is not none)

  <div class="queries" id="queries" tabindex="-1">
    <h2>"To examine " <span class="badge">"{desk.open_discrepancies.size}"</span></h2>
    if desk.open_discrepancies.is_empty() {
      <p class="all-clear">
        <Icon name={icons.circle_check}/>"Nothing that you've entered is left unexplained."
      </p>
    }
    for index, found in desk.open_discrepancies key index { <Query found={found}/> }
    if not @explained.is_empty() { <h2>"Explained"</h2> }
    for index, found in @explained key index { <Query found={found}/> }
  </div>
}

// The discrepancies at one leaf.
pub view LeafQueries(position: Size) {
  for index, found in desk.all_discrepancies key index {
    if found.leaf == position { <Query found={found}/> }
  }
}

view Query(found: Discrepancy) {
  <article class="query" class.is-explained={found.explanation is not none}>
    <p class="topic">
      "{found.topic.label} · "
      <button class="link" on.click={desk.show_leaf(found.leaf)}>{found.location}</button>
    </p>
    <h3>{found.title}</h3>
    <p class="advice">
      {found.explanation else found.advice}
      " "
      if found.explanation is none {
        <button
          class="link"
          aria-label="Explain: {found.title}"
          on.click={desk.open_form(:explain(found))}
        >
          "Explain…"
        </button>
      } else {
        <button
          class="link"
          aria-label="Reword: {found.title}"
          on.click={desk.open_form(:explain(found))}
        >
          "Reword…"
        </button>
      }
    </p>
  </article>
}

pub view ExplainForm(found: Discrepancy) {
  var text = found.explanation else ""

  fn save() {
    desk.change(book => discrepancies.explain(edit book, found, unicode.trim(@text)))
    desk.close_form()
  }

  <FormDialog title="Explain a discrepancy" accept="Save explanation" on.accept={save()}>
    <p>"{found.title} ({found.location})."</p>
    <label>"What you found" <textarea rows="3" autofocus value={edit @text}></textarea></label>
    <p class="muted">
      "This goes into the description. If you leave it blank, or if the figures or a gap's marks "
      "change, the discrepancy is to be examined again."
    </p>
  </FormDialog>
}
