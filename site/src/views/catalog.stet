// The catalog description, with the form for the details that head it.
import browser
import icons { Icon }
import unicode
import widgets/toasts
import ../desk
import ../report/description
import ../report/tei
import ../rules/manuscript { Details }
import ./form_dialog { FormDialog }

live entry = description.describe(desk.survey, desk.all_discrepancies)

pub view Catalog() {
  <div class="catalog-tools">
    <button class="small" on.click={copy_entry()}>
      <Icon name={icons.clipboard_copy}/>"Copy as text"
    </button>
    <button class="small" on.click={download_tei()}>
      <Icon name={icons.code_xml}/>"Download TEI"
    </button>
    <button class="small" on.click={Window.print()}><Icon name={icons.printer}/>"Print"</button>
  </div>
  <article class="entry">
    <h2>{@entry.heading}</h2>
    <p class="summary">{@entry.summary}</p>
    for part in @entry.parts {
      <section aria-label={part.rubric.label}>
        <h3>{part.rubric.label}</h3>
        <div>
          for index, paragraph in part.paragraphs key index { <p>{paragraph}</p> }
        </div>
      </section>
    }
  </article>
}

fn download_tei() {
  name = "{description.file_stem(desk.book.details)}.xml"
  Files.download(File([tei.write(desk.survey, @entry)], name))
}

action copy_entry() {
  skip if running

  if await Clipboard.write(@entry.plain_text()) {
    toasts.show("Copied the description.", kind: :success)
  } else {
    toasts.show("This browser wouldn't copy it. Select the text instead.", kind: :error)
  }
}

pub view DetailsForm() {
  var draft = desk.book.details

  fn save() {
    desk.change(book => book.details = trimmed(@draft))
    desk.close_form()
  }

  <FormDialog title="Details" accept="Save details" on.accept={save()}>
    <div class="pair">
      <label>"Shelfmark" <input placeholder="AM 132 fol." value={edit @draft.shelfmark}/></label>
      <label>"Known as" <input value={edit @draft.name}/></label>
      <label>"Repository" <input value={edit @draft.repository}/></label>
      <label>"Origin" <input value={edit @draft.origin}/></label>
      <label>"Date" <input value={edit @draft.date}/></label>
      <label>"Dimensions" <input value={edit @draft.dimensions}/></label>
    </div>
    <label>"Material" <input value={edit @draft.material}/></label>
  </FormDialog>
}

fn trimmed(typed: Details) -> Details {
  Details {
    shelfmark: unicode.trim(typed.shelfmark),
    name: unicode.trim(typed.name),
    repository: unicode.trim(typed.repository),
    origin: unicode.trim(typed.origin),
    date: unicode.trim(typed.date),
    material: unicode.trim(typed.material),
    dimensions: unicode.trim(typed.dimensions),
  }
}
