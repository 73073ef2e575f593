// The choices of a <select> that asks for any leaf of the book, by its position.
import ../desk
import ../report/cite

pub view LeafOptions() {
  for at, leaf in desk.survey.leaves key at {
    absence = if leaf.status.survives { "" } else { " ({leaf.status.name})" }
    <option value="{at}">"{cite.leaf(desk.survey, at)}{absence}"</option>
  }
}
