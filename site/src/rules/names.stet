// The names of texts and scribes. Marks belong to the same text if they have the same title.
import unicode
import ./gathering { Gathering }
import ./leaf { Event, Explanation, Leaf, Mark }
import ./manuscript { Manuscript }

pub table Role | noun: Str {
  text         | "Title"
  scribe       | "Scribe"
}

pub fn role_of(event: Event) -> Role {
  if event == :new_scribe { :scribe } else { :text }
}

// Offered while a title is being typed.
const well_known_sagas: List<Text> = [
  "Auðunar þáttr", "Bandamanna saga", "Bárðar saga Snæfellsáss", "Bjarnar saga Hítdœlakappa",
  "Droplaugarsona saga", "Egils saga", "Eiríks saga rauða", "Eyrbyggja saga", "Finnboga saga",
  "Fóstbrœðra saga", "Gísla saga", "Grettis saga", "Grœnlendinga saga", "Gunnlaugs saga",
  "Hallfreðar saga", "Heiðarvíga saga", "Hervarar saga", "Hrafnkels saga", "Hrólfs saga kraka",
  "Hœnsa-Þóris saga", "Kjalnesinga saga", "Kormáks saga", "Laxdœla saga", "Ljósvetninga saga",
  "Njáls saga", "Orkneyinga saga", "Sturlunga saga", "Sverris saga", "Vápnfirðinga saga",
  "Vatnsdœla saga", "Víga-Glúms saga", "Vǫlsunga saga", "Þorsteins þáttr stangarhǫggs",
]

fn in_use(book: Manuscript, role: Role) -> List<Text> {
  var names = List<Text>()
  for leaf in book.leaves() {
    for mark in leaf.marks {
      if role_of(mark.event) == role { names.push_unique(mark.name) }
    }
  }

  names
}

// The names that the book already has, and then some that it might need.
pub fn suggestions(book: Manuscript, role: Role) -> List<Text> {
  var names = in_use(book, role)
  if role == :text {
    for title in well_known_sagas { names.push_unique(title) }
  } else {
    names.push(next_scribe(book))
  }

  names
}

// The first of "Hand A", "Hand B" and so on that's free.
pub fn next_scribe(book: Manuscript) -> Text {
  taken = in_use(book, :scribe)
  for letter in "ABCDEFGHIJKLMNOPQRSTUVWXYZ".chars {
    if not taken.has("Hand {letter}") { return "Hand {letter}" }
  }

  "Hand {taken.size + 1}"
}

// Gives the book's own spelling of a name that differs from it only in capitals or spacing, so that
// a slip of the finger doesn't split a saga in two.
pub fn spelling(book: Manuscript, role: Role, typed: Str) -> Text {
  spelled_as(in_use(book, role), typed)
}

fn tidied(typed: Str) -> Text { unicode.trim(typed).words().list().join(" ") }

fn spelled_as(known: [Text], typed: Str) -> Text {
  tidy = tidied(typed)
  key = unicode.name_key(tidy)
  known.first_where(name => unicode.name_key(name) == key) else tidy
}

// Changes a name on all its marks, and on the explanations that concern it. A blank is ignored.
pub fn rename(edit book: Manuscript, role: Role, name: Str, typed: Str) {
  spec wanted = respelling(old book, role, name, typed)
  claim if wanted.is_empty() {
    book == old book
  } else {
    manuscript.is_bound_alike(book, old book) and every index, gathering in book.gatherings {
      are_renamed(gathering.leaves, old book.gatherings[index].leaves, role, name, wanted)
    }
  }

  new_name = respelling(book, role, name, typed)
  if new_name.is_empty() { return }
  rename_throughout(edit book, role, name, new_name)
}

// Gives each name its first spelling, since a file may have been written elsewhere.
pub fn unify_spellings(edit book: Manuscript) {
  claim keeps_marks_in_place(book, old book)

  for role in Role.all {
    var spellings = Map<Text, Text>()
    for name in in_use(book, role) {
      first = spellings.get_or_insert(unicode.name_key(tidied(name)), name)
      if first == name { continue }
      rename_throughout(edit book, role, name, first)
    }
  }
}

// Whether each leaf has the same status, number and marks, but for the marks' names.
spec fn keeps_marks_in_place(after: Manuscript, before: Manuscript) -> Bool {
  manuscript.is_bound_alike(after, before) and every index, gathering in after.gatherings {
    every at, leaf in gathering.leaves {
      was = before.gatherings[index].leaves[at]
      leaf.status == was.status
        and leaf.number == was.number
        and leaf.marks.size == was.marks.size
        and every order, mark in leaf.marks { mark == Mark { ..was.marks[order], name: mark.name } }
    }
  }
}

fn rename_throughout(edit book: Manuscript, role: Role, name: Str, new_name: Str) {
  claim keeps_marks_in_place(book, old book)

  for index in 0..book.gatherings.size {
    var gathering = copy book.gatherings[index]
    rename_in(edit gathering, role, name, new_name)
    book.set_gathering(index, gathering)
  }
}

// A name can be given other capitals, so its own spelling isn't one to keep to.
fn respelling(book: Manuscript, role: Role, name: Str, typed: Str) -> Text {
  spelled_as(in_use(book, role).filter(other => other != name), typed)
}

fn rename_in(edit gathering: Gathering, role: Role, name: Str, new_name: Str) {
  claim gathering.folds == old gathering.folds
  claim are_renamed(gathering.leaves, old gathering.leaves, role, name, new_name)

  for at in 0..gathering.leaves.size {
    gathering.set_leaf(at, renamed(gathering.leaves[at], role, name, new_name))
  }
}

spec fn are_renamed(after: [Leaf], before: [Leaf], role: Role, name: Str, new_name: Str) -> Bool {
  after.size == before.size
    and every at, leaf in after { is_renamed(leaf, before[at], role, name, new_name) }
}

// Whether a leaf has changed in nothing but this name, wherever it had that.
spec fn is_renamed(after: Leaf, before: Leaf, role: Role, name: Str, new_name: Str) -> Bool {
  after.status == before.status
    and after == Leaf { ..before, marks: after.marks, explanations: after.explanations }
    and after.marks == before.marks.map(mark => {
      is_meant = mark.name == name and (mark.event == :new_scribe) == (role == :scribe)
      if is_meant { Mark { ..mark, name: new_name } } else { mark }
    })
    and after.explanations == before.explanations.map(given => {
      if role == :text and given.subject == name {
        Explanation { ..given, subject: new_name }
      } else {
        given
      }
    })
}

fn renamed(take leaf: Leaf, role: Role, name: Str, new_name: Str) -> Leaf {
  claim is_renamed(result, old leaf, role, name, new_name)

  for edit mark in leaf.marks {
    if role_of(mark.event) == role and mark.name == name { mark.name = new_name }
  }

  for edit explanation in leaf.explanations {
    if role == :text and explanation.subject == name { explanation.subject = new_name }
  }

  leaf
}
