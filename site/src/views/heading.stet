// The manuscript's name, and the sum that accounts for its leaves.
import ../desk
import ../report/description { join_given, shelfmark }

pub view Heading() {
  live details = desk.book.details
  live counts = desk.survey.tally

  <header class="heading">
    <hgroup>
      <h1>{shelfmark(@details)}</h1>
      <p>
        "{join_given([@details.name, @details.repository], " · ")} "
        <button class="link" on.click={desk.open_form(:details)}>"Edit details"</button>
        if not desk.book.gatherings.is_empty() { <OpenCount/> }
      </p>
    </hgroup>
    <p class="tally">
      <Term count={@counts.original} label="original"/>
      <span class="sign">" − "</span>
      <Term count={@counts.lost} label="lost"/>
      <span class="sign">" + "</span>
      <Term count={@counts.inserted} label="inserted"/>
      <span class="sign">" = "</span>
      <Term count={@counts.surviving} label="surviving"/>
    </p>
  </header>
}

// The list of discrepancies is out of sight while a leaf is open, and on a phone.
view OpenCount() {
  live count = desk.open_discrepancies.size

  fn show_list() {
    desk.select(none)
    Window.focus("queries")
  }

  <button
    class="badge open-count"
    class.danger={@count > 0}
    class.success={@count == 0}
    on.click={show_list()}
  >
    if @count == 0 { "Nothing to examine" } else { "{@count} to examine" }
  </button>
}

view Term(count: Size, label: Literal) {
  <span class="term term-{label}"><b>"{count}"</b>" {label}"</span>
}
