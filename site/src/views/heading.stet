// The manuscript's name, and the sum that accounts for its leaves.
import ../desk

pub view Heading() {
  live details = desk.book.details
  live counts = desk.survey.tally

  <header class="heading">
    <hgroup>
      <h1>
        if @details.shelfmark.is_empty() { "Untitled manuscript" } else { {@details.shelfmark} }
      </h1>
      <p>{[@details.name, @details.repository].filter(part => not part.is_empty()).join(" · ")}</p>
    </hgroup>
    <p class="tally">
      <Term count={@counts.original} label="original"/>
      <span class="sign">" − "</span>
      <Term count={@counts.lost} label="lost"/>
      <span class="sign">" + "</span>
      <Term count={@counts.inserted} label="inserted"/>
      <span class="sign">" = "</span>
      <Term count={@counts.surviving} label="surviving"/>
    </p>
  </header>
}

view Term(count: Size, label: Literal) {
  <span class="term term-{label}"><b>"{count}"</b>" {label}"</span>
}
