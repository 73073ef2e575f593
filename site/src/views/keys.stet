// Keyboard shortcuts, and the help that lists them.
import widgets/dialog
import widgets/shortcuts { Command }
import ../desk

type Action = undo | redo | previous_leaf | next_leaf | mate | number | close | help

const leaf_commands: List<Command<Action>> = [
  Command { id: :previous_leaf, label: "Previous leaf", keys: "left" },
  Command { id: :next_leaf, label: "Next leaf", keys: "right" },
  Command { id: :mate, label: "The leaf that's joined to this one", keys: "m" },
  Command { id: :number, label: "Type this leaf's number", keys: "n" },
  Command { id: :close, label: "Close this leaf", keys: "escape" },
]

const page_commands: List<Command<Action>> = [
  Command { id: :undo, label: "Undo", keys: "mod+z" },
  Command { id: :redo, label: "Redo", keys: "mod+shift+z" },
  Command { id: :help, label: "Help", keys: "?" },
]

const all_commands = leaf_commands + page_commands

var listener = shortcuts.Listener()

live commands = if desk.selected is none { page_commands } else { all_commands }
live position = desk.selected.map(place => desk.survey.position_of(place))

pub fn press(key: KeyEvent) {
  match @listener.press(key, @commands) else return {
    :undo => desk.undo_change()
    :redo => desk.redo_change()
    :help => desk.open_form(:help)
    :previous_leaf => go_to((@position else return) - 1)
    :next_leaf => go_to((@position else return) + 1)
    :mate => go_to(desk.survey.mate_of(@position else return) else return)
    :number => Window.focus("written-number")
    :close => close(key.in_text_field)
  }
}

// In a field, Escape only leaves the field. That saves what was typed, which closing would lose.
fn close(is_in_field: Bool) {
  leaf = @position else return
  if is_in_field { return Window.focus("inspector") }
  desk.select(none)
  Window.focus("leaf-{leaf}")
}

fn go_to(leaf: Int) {
  if not (0 <= leaf < desk.survey.leaves.size) { return }
  desk.show_leaf(leaf)
  Window.focus("leaf-{leaf}")
}

pub view Help() {
  <dialog.Dialog class="help" aria-label="How it works" on.close={desk.close_form()}>
    // The help is longer than some screens, and would open scrolled down to its button.
    <h2 tabindex="-1" autofocus>"How it works"</h2>
    <p>
      "A medieval book is sewn from gatherings of folded sheets, and each sheet makes two joined "
      "leaves. When leaves fall out, the folds, the old page numbers and the text each tell part of "
      "the story. This form checks that they agree."
    </p>
    <ol>
      <li>
        "Add the gatherings as they were first sewn, and mark the leaves that are lost or inserted."
      </li>
      <li>"Enter the numbers that are written on the leaves, slips and all."</li>
      <li>
        "Mark where each text begins, breaks off, resumes and ends, and where the scribe changes. "
        "One title is one text, so give two verses different titles."
      </li>
      <li>"Correct or explain each discrepancy, and then copy the description."</li>
    </ol>
    <p>
      "A reference such as 15v:18 means the back of the fifteenth surviving leaf, line 18. Your work "
      "is kept only in this browser, so save a file of anything that matters."
    </p>
    <h3>"If you entered a leaf in the wrong place"</h3>
    <p>
      "Pick it, press “Move this leaf…”, and give the leaf that it goes just before or after. It "
      "joins that leaf's gathering, with its status, number, marks, note, explanations and mate, and "
      "is read where a new leaf there would be. A gathering that's left empty is removed. Separate a "
      "leaf from its mate first if it has to leave its gathering, or if its fold would cross another. "
      "A scribe runs on to the next mark, so the dialog warns you of any leaves whose scribe would change."
    </p>
    <p>
      "A move corrects your own record of the binding, so the folios are counted again. If the "
      "record is right and the mistake is the binder's, use “Bound out of place…”, which changes "
      "only the order of reading."
    </p>
    <h3>"If the book is misbound"</h3>
    <p>
      "Enter it as it's bound today. Then pick the first leaf of a run that's in the wrong place, "
      "press “Bound out of place…”, and give its last leaf and the leaf that it's read after. “Read "
      "as bound” resets the whole order. A leaf that's bound back to front belongs in a note."
    </p>
    <p>
      "Texts, gaps, losses and scribes then follow the reading order, and are cited as in “1r–4v, "
      "9r–12v, 5r–8v”. The description gives that order, and a sheet that would cross another in it "
      "is queried. Folios, folds and the drawing stay as bound, and an arrow shows where to read on. "
      "Written numbers are checked as bound too, unless you tick “The numbers are older than the "
      "misbinding”."
    </p>
    <p>
      "While the two orders differ, Reorder changes only the binding. A new leaf is read beside its "
      "neighbor in the gathering, and a new gathering just before the leaf that's bound after it."
    </p>
    <h3>"Keys"</h3>
    <shortcuts.Sheet commands={all_commands}/>
    <footer><button on.click={desk.close_form()}>"Close"</button></footer>
  </dialog.Dialog>
}
