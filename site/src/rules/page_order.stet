// The order of the marks on one page, as README.md gives it under "Marks on one page". Each text
// puts its own marks in order, and `Precedence` decides between the texts.
part of reading

// What speaks for reading a mark next. The first field in which two marks differ decides, and the
// numbers are those of README.md's rules.
data Precedence {
  lines_allow: Bool,
  is_next_in_its_text: Bool,
  stops_running_text: Bool,     // 1
  is_start: Bool,               // 2
  stops_on_this_page: Bool,     // 3
  is_fragment_at_top: Bool,     // 4
  is_resumption: Bool,          // 5
  keeps_clear_of_others: Bool,  // 6
}

Precedence is Ordered

// Which of a page's waiting marks is read next. They're in the order that they were entered, and a
// tie goes to the first, which is rule 7.
fn next_on_page(waiting: [PlacedMark], earlier: [PlacedMark]) -> Size {
  claim result < waiting.size
    and every other in waiting { not is_below(waiting[result].mark, other.mark) }

  if waiting.size == 1 { return 0 }
  marks = waiting.map(placed => placed.mark)
  top_line = top_line_of(marks)

  // By title, what last happened to each text, and its next two marks.
  texts = Map.of(titles(waiting), title => {
    latest = latest_of(title, earlier)?.event
    (title, (latest, next_two(marks.filter(mark => mark.name == title), latest)))
  })

  ranks = marks.map(mark => {
    (latest, coming) = texts.get(mark.name) else panic("each waiting text is listed")
    stop = coming[1..].first_where(next => mark.event.opens and next.event.closes)
    encloses_other = stop?.line is some(last)
      and marks.any(other => other.name != mark.name and other.line is some(line) and line < last)
    Precedence {
      lines_allow: mark.line is none or mark.line == top_line,
      is_next_in_its_text: mark == coming[0],
      stops_running_text: mark.event.closes and is_running(latest),
      is_start: mark.event.opens,
      stops_on_this_page: stop is not none,
      is_fragment_at_top: stop is not none and mark.event == :begins_midway and mark.line is none,
      is_resumption: mark.event == :resumes,
      keeps_clear_of_others: not encloses_other,
    }
  })

  best = ranks.max() else panic("no marks are waiting")
  prove every at, rank in ranks {
    rank.lines_allow == (marks[at].line is none or marks[at].line == top_line)
  }

  prove any rank in ranks { rank.lines_allow }
  ranks.find(best) else panic("the best rank is one of them")
}

fn top_line_of(marks: [Mark]) -> Line? { marks.filter_map(mark => mark.line).min() }

// The rest of this file orders one text's own marks. `latest` is what happened at the text's last
// mark before them. Which of them was entered first makes no difference.

// The next two of these marks, or as many as there are.
fn next_two(own: [Mark], latest: Event?) -> List<Mark> {
  var waiting = own.list(), found = List<Mark>()
  while found.size < 2 and not waiting.is_empty() {
    found.push(waiting.remove(next_in_text(waiting, found.last()?.event else latest)))
  }

  found
}

// A start that has no line is taken to be at the top of the page, unless it's needed lower down.
fn next_in_text(own: [Mark], latest: Event?) -> Size {
  (top, safe) = (topmost(own, latest), safest(own, latest))
  if top == safe or misfits_after(top, own) <= misfits_after(safe, own) { top } else { safe }
}

// The next mark, if each start that has no line is at the top of the page.
fn topmost(own: [Mark], latest: Event?) -> Size {
  outlook = Outlook(own, latest)
  best = own.find_min_by(mark => {
    is_start = mark.event.opens
    starts_lower_down = is_start and (mark.line else 1) > 1
    (outlook.objections_to(mark), is_start, starts_lower_down, tie_break(mark, usual_order))
  })

  best else panic("no marks are waiting")
}

// The next mark, if a break is resumed at once, and marks that have no line are saved for later.
fn safest(own: [Mark], latest: Event?) -> Size {
  outlook = Outlook(own, latest)
  kinds = if latest == :breaks_off { order_after_break } else { usual_order }
  best = own.find_min_by(mark => (outlook.objections_to(mark), tie_break(mark, kinds)))
  best else panic("no marks are waiting")
}

// How many of the other marks wouldn't fit, if this one came first.
fn misfits_after(first: Size, own: [Mark]) -> Int {
  var waiting = own.list(), misfits = 0
  var latest = waiting.remove(first).event
  while not waiting.is_empty() {
    event = waiting.remove(safest(waiting, latest)).event
    if is_misfit(event, latest) { misfits += 1 }
    latest = event
  }

  misfits
}

// Where a text has got to, and what it still has on the page.
data Outlook { latest: Event?, top_line: Line?, will_begin: Bool }

fn Outlook.new(own: [Mark], latest: Event?) -> Outlook {
  will_begin = own.any(mark => mark.event is :begins | :begins_midway)
  Outlook { latest, top_line: top_line_of(own), will_begin }
}

// What speaks against a mark's being its text's next, from the most serious to the least.
data Objections { is_below_another: Bool, is_final_end: Bool, is_misfit: Bool }

Objections is Ordered

fn Outlook.objections_to(self, mark: Mark) -> Objections {
  Objections {
    is_below_another: mark.line is not none and mark.line != @top_line,
    is_final_end: mark.event == :ends and not @will_begin,
    is_misfit: is_misfit(mark.event, @latest),
  }
}

// A text stops only if it's running, resumes only after a break, and begins only if it isn't
// running.
fn is_misfit(event: Event, latest: Event?) -> Bool {
  if event == :resumes { latest != :breaks_off } else { event.closes != is_running(latest) }
}

fn is_running(latest: Event?) -> Bool { latest?.opens else false }

const usual_order = [Event.begins_midway, :begins, :breaks_off, :resumes, :ends]
const order_after_break = [Event.resumes, :begins_midway, :begins, :breaks_off, :ends]

// What decides between marks that are otherwise as likely. The lesser goes first.
data TieBreak { kind: Size, lacks_line: Bool, estimate: Int, words: Str }

TieBreak is Ordered

fn tie_break(mark: Mark, kinds: [Event]) -> TieBreak {
  TieBreak {
    kind: kinds.find(mark.event) else panic("a scribe's mark isn't a text's"),
    lacks_line: mark.line is none,
    estimate: mark.missing else 0,
    words: mark.words,
  }
}
