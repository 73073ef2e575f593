// The discrepancies that the cataloger has to examine.
import icons { Icon }
import ../desk
import ../report/discrepancy { Discrepancy }

pub view QueryList() {
  <div class="queries">
    <h2>"To examine " <span class="badge">"{desk.open_discrepancies.size}"</span></h2>
    if desk.open_discrepancies.is_empty() {
      <p class="all-clear">
        <Icon name={icons.circle_check}/>"The leaves, numbers and texts that you've entered agree."
      </p>
    }
    for index, found in desk.open_discrepancies key index { <Query found={found}/> }
  </div>
}

// The discrepancies at one leaf.
pub view LeafQueries(position: Size) {
  for index, found in desk.open_discrepancies key index {
    if found.leaf == position { <Query found={found}/> }
  }
}

view Query(found: Discrepancy) {
  <article class="query">
    <p class="topic">
      "{found.topic.label} · "
      <button class="link" on.click={desk.show_leaf(found.leaf)}>{found.location}</button>
    </p>
    <h3>{found.title}</h3>
    <p class="advice">{found.advice}</p>
  </article>
}
