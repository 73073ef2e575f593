// The order of one text's own marks on a page. It goes by what they say, and by the text's latest
// earlier mark, and never by which was entered first.
import ./leaf { Event, Mark }

// The next two of these marks, or as many as there are.
pub fn next_two(own: [Mark], latest: Event?) -> List<Mark> {
  var waiting = own.list(), found = List<Mark>()
  while found.size < 2 and not waiting.is_empty() {
    found.push(waiting.remove(next(waiting, found.last()?.event else latest)))
  }

  found
}

// An opening that has no line is taken to be at the top of the page, unless it's needed lower down.
fn next(own: [Mark], latest: Event?) -> Size {
  (early, safe) = (likeliest(own, latest, favors_top: true), likeliest(own, latest))
  if early == safe or misfits_after(early, own) <= misfits_after(safe, own) { early } else { safe }
}

// Lines come first. Then the end is kept for last, unless the text begins again, and a mark that
// fits goes before one that doesn't. A mark that has no line fits anywhere, so it's saved for
// later.
fn likeliest(own: [Mark], latest: Event?, favors_top: Bool = false) -> Size {
  top_line = own.filter_map(mark => mark.line).min()
  will_begin = own.any(mark => mark.event is :begins | :begins_midway)
  best = own.find_min_by(mark => {
    fits = may_follow(latest, mark.event)
    (
      mark.line is not none and mark.line != top_line,
      mark.event == :ends and not will_begin,
      not fits,
      if favors_top and mark.event.opens { Int(mark.line else 1) } else { 0 },
      if fits and mark.event == :resumes and not favors_top { 0 } else { usual_place(mark.event) },
      (mark.line is none, Int(mark.missing else 0), mark.words[..]),
    )
  })

  best else panic("no marks are waiting")
}

table usual_place(event: Event) -> Int {
  :begins_midway => 1
  :begins        => 2
  :breaks_off    => 3
  :resumes       => 4
  else           => 5
}

// A text stops only if it's running, resumes only after a break, and begins only if it isn't
// running.
fn may_follow(latest: Event?, event: Event) -> Bool {
  if event == :resumes { latest == :breaks_off } else { event.closes == (latest?.opens else false) }
}

// How many of the other marks wouldn't fit, if this one came first.
fn misfits_after(first: Size, own: [Mark]) -> Int {
  var waiting = own.list(), misfits = 0
  var latest = waiting.remove(first).event
  while not waiting.is_empty() {
    event = waiting.remove(likeliest(waiting, latest)).event
    if not may_follow(latest, event) { misfits += 1 }
    latest = event
  }

  misfits
}
