// Work that was kept in the browser, but couldn't be read.
import browser
import ../desk
import ../keeping
import ./form_dialog { FormDialog }

pub view UnreadableWarning() {
  <div class="alert warning unreadable" role="alert">
    <p>
      "Some work that was kept in this browser couldn't be read. It stays until you discard it."
    </p>
    <div class="row">
      <button class="small" on.click={save_file()}>"Save the unreadable work"</button>
      <button class="small" on.click={desk.open_form(:discard(keeping.unreadable))}>
        "Discard it"
      </button>
    </div>
  </div>
}

fn save_file() {
  Files.download(File([keeping.unreadable.join("\n\n")], "unreadable-work.txt"))
}

// `pieces` is what there was when the question was asked. Any later damage is kept.
pub view DiscardForm(pieces: List<Text>) {
  <FormDialog
    title="Discard the unreadable work?"
    accept="Discard it"
    on.accept={desk.discard_unreadable(pieces)}
  >
    <p>"This can't be undone. To keep a copy, save the unreadable work first."</p>
  </FormDialog>
}
