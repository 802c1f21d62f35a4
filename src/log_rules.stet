// What each kind of log entry says has happened to its poll. `State.rules` holds every change to
// this, so a poll can't change in a way that its log doesn't tell, nor the log tell of what wasn't
// saved. Who may make the change is in poll_rules.stet.
import ../share/spans { Span }
import ./model { Closing, Entry, Go, Poll, ReplacedYes, Reply, System }

// `previous` is none for a poll that's being opened.
pub fn describes(entry: Entry, previous: Poll?, later: Poll) -> Bool {
  if entry.launch_minutes != later.launch_minutes { return false }
  earlier = previous
    else return entry.event is :opened
      and not entry.withdrew_go
      and entry.ran_out_at is none
      and later.revision == 1
      and later.opened_at == entry.at
      and later.systems.all(
        (_, it) => it == System { owner_id: it.owner_id, revision: 1, replaced: none }
      )

  earlier.revision.checked_add(1) == later.revision
    and (later.title, later.briefing, later.opened_at)
      == (earlier.title, earlier.briefing, earlier.opened_at)
    and tells_of_director(entry, earlier, later)
    and tells_of_length(entry, earlier, later)
    and tells_of_systems(entry, earlier, later)
    and tells_of_go(entry, earlier, later)
    and tells_of_running_out(entry, later)
    and tells_of_closing(entry, earlier, later)
}

fn tells_of_director(entry: Entry, earlier: Poll, later: Poll) -> Bool {
  if entry.event is not :took_over { return later.director_id == earlier.director_id }
  later.director_id == entry.author_id and earlier.director_id != entry.author_id
}

fn tells_of_length(entry: Entry, earlier: Poll, later: Poll) -> Bool {
  :changed_length(from, to) = entry.event else return later.launch_minutes == earlier.launch_minutes
  from != to and (from, to) == (earlier.launch_minutes, later.launch_minutes)
}

// A system that changes takes the entry's number as its revision, by which an old screen is known.
fn tells_of_systems(entry: Entry, earlier: Poll, later: Poll) -> Bool {
  revision = later.revision
  match entry.event {
    :opened => false
    :answered(name, answer, note) => {
      system = later.systems.get(name) else return false
      reply = system.reply else return false
      replaced = if answer is :no { yes_behind_no(earlier, name, entry.at) } else { none }
      (reply.answer, reply.note, reply.author_id, reply.at)
          == (answer, note, entry.author_id, entry.at)
        and system == System { owner_id: entry.author_id, reply, revision, replaced }
        and keeps_others(earlier, later, name)
    }
    :undid_no(name, span, note) => {
      reply = Reply { answer: :yes(span), note, author_id: entry.author_id, at: entry.at }
      later.systems.get(name) == System { owner_id: entry.author_id, reply, revision }
        and keeps_others(earlier, later, name)
    }
    :added(name, owner_id) => not earlier.systems.has(name)
      and later.systems.get(name) == System { owner_id, revision }
      and keeps_others(earlier, later, name)
    :handed_over(name, owner_id) => {
      given = earlier.systems.get(name) else return false
      reply = if given.reply?.answer is some(:no) { given.reply } else { none }
      entry.from_id == given.owner_id
        and given.owner_id != owner_id
        and later.systems.get(name) == System { owner_id, reply, revision }
        and keeps_others(earlier, later, name)
    }
    :disabled(owner_id) => later.systems.all((name, system) => {
      was = earlier.systems.get(name) else return false
      if was.owner_id != owner_id { return system == was }
      if span_of(was) is some(span) and entry.at < span.until {
        return system == System { owner_id, revision, is_struck: true }
      }

      had_undo = was.replaced is some(it) and entry.at < it.no_at + 5m and entry.at < it.span.until
      system == if had_undo { System { ..was, revision, replaced: none } } else { was }
    })
    :took_over | :go(_) | :closed(_, _) | :changed_length(_, _) =>
      later.systems.all((name, system) => earlier.systems.get(name) == system)
  }
}

// A no that's saved `at` this time remembers the yes that it replaces, or else what the last no
// did.
fn yes_behind_no(earlier: Poll, name: Str, at: Moment) -> ReplacedYes? {
  system = try earlier.systems.get(name)
  reply = try system.reply
  match reply.answer {
    :yes(span) => ReplacedYes { span, note: reply.note, no_at: at }
    else => system.replaced
  }
}

fn keeps_others(earlier: Poll, later: Poll, changed: Str) -> Bool {
  later.systems.all((name, system) => name == changed or earlier.systems.get(name) == system)
}

fn tells_of_go(entry: Entry, earlier: Poll, later: Poll) -> Bool {
  if entry.event is :go(window) {
    return later.go == Go { at: entry.at, director_id: entry.author_id }
      and not entry.withdrew_go
      and is_shared(window, later)
  }

  if not entry.withdrew_go { return later.go == earlier.go }
  earlier.go is some(go)
    and not go.is_withdrawn
    and later.go is some(ended)
    and ended
      == Go { ..go, is_withdrawn: true, end: ended.end, launch_minutes: ended.launch_minutes }
}

fn tells_of_running_out(entry: Entry, later: Poll) -> Bool {
  if entry.withdrew_go and later.go?.end is some(:ran_out(at)) { return entry.ran_out_at == at }
  entry.ran_out_at is none
}

// Whether the window runs from the last of the poll's starts to the first of its ends.
pub fn is_shared(window: Span, poll: Poll) -> Bool {
  poll.systems.all((_, system) => {
    span_of(system) is some(span) and span.from <= window.from and window.until <= span.until
  })
    and poll.systems.any((_, system) => span_of(system)?.from == window.from)
    and poll.systems.any((_, system) => span_of(system)?.until == window.until)
}

fn span_of(system: System) -> Span? {
  if system.reply?.answer is some(:yes(span)) { span } else { none }
}

fn tells_of_closing(entry: Entry, earlier: Poll, later: Poll) -> Bool {
  :closed(outcome, note) = entry.event else return later.closing == earlier.closing
  later.closing == Closing { outcome, note, at: entry.at, go_end: later.closing?.go_end }
}
