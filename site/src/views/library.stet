// Keeping several manuscripts, and moving them in and out as files.
import browser
import icons { Icon }
import json
import page
import uploads
import widgets/menus
import widgets/toasts
import ../desk
import ../keeping
import ../report/description { file_stem, shelfmark }
import ../rules/example
import ../rules/manuscript { Manuscript }
import ../rules/names
import ./form_dialog { FormDialog }

pub view Library() {
  <button class="primary small" on.click={start_new()}><Icon name={icons.plus}/>"New"</button>
  <menus.Menu class="ghost small" aria-label="Manuscripts">
    view label() {
      <Icon name={icons.library}/><span class="wide-only">"Manuscripts"</span>
    }
    for id, book in keeping.shelf.books key id {
      <menus.RadioItem checked={id == keeping.shelf.open} on.click={take_down(id)}>
        {shelfmark(book.details)}
      </menus.RadioItem>
    }
    <hr/>
    <menus.MenuItem on.click={add(example.manuscript())}>"Add the example"</menus.MenuItem>
    <menus.MenuItem on.click={desk.open_form(:delete)}>"Delete this manuscript…"</menus.MenuItem>
  </menus.Menu>
  <uploads.FileButton
    class="ghost small"
    aria-label="Open a file"
    accept=".json"
    multiple={false}
    on.files={for file in value { open_file(file) }}
  >
    <Icon name={icons.folder_open}/><span class="wide-only">"Open a file"</span>
  </uploads.FileButton>
  <button class="ghost small" aria-label="Save a file" on.click={save_file()}>
    <Icon name={icons.download}/><span class="wide-only">"Save a file"</span>
  </button>
}

// A tab that was asleep may still list a manuscript that has gone.
fn take_down(id: Text) {
  var is_there = true
  desk.change_shelf(shelf => is_there = shelf.take_down(id))
  if not is_there {
    toasts.show("That manuscript is no longer there.", kind: :warning)
  }
}

fn add(book: Manuscript) -> ignorable Bool {
  desk.change_shelf(shelf => shelf.add(book, page.uuid()))
}

fn start_new() {
  if not add(Manuscript([])) { return }
  desk.open_form(:details)
}

fn save_file() {
  Files.download(File([json.encode(desk.book)], "{file_stem(desk.book.details)}.json"))
}

// A file is added beside the other manuscripts, so opening one never overwrites any work.
action open_file(file: File) {
  queue if running

  text = await Files.read_text(file) else ""
  var book = json.decode<Manuscript>(text) catch problem {
    toasts.show(
      "That isn't a manuscript that this page can open ({problem}).",
      kind: :error,
      duration: 12s,
    )
    return
  }

  names.unify_spellings(edit book)
  if not add(book) { return }
  toasts.show("Opened {shelfmark(book.details)}.", kind: :success)
}

pub view DeleteForm() {
  <FormDialog
    title="Delete {shelfmark(desk.book.details)}?"
    accept="Delete it"
    on.accept={desk.change_shelf(shelf => shelf.discard(page.uuid()))}
  >
    <p>"This can't be undone. To keep a copy, save a file first."</p>
  </FormDialog>
}
