// A poll's log, in words.
import fields
import server/backend { User }
import ../share/direction { isolated }
import ../share/launches
import ../share/wording
import ./access
import ./account { name_of }
import ./model { Entry }
import ./state { State }

pub data Line { key number: Int, at: Moment, author: Text, system: Text, what: Text, note: Text }

pub Line is fields.Fields

// This is far more than a launch attempt usually logs.
const max_lines = 500

// Returns the latest lines, or those that come just before the one numbered `before`.
export query lines(user: User, db: State, id: Text, before: Int? = none) -> List<Line> {
  // A board waits for this, so it mustn't grow with the log.
  claim if succeeds { result.size <= 500 }

  access.log_newest_first(db, user, id, before, max_lines).map(((number, entry)) => Line {
    number,
    at: entry.at,
    author: name_of(db, entry.author_id),
    system: match entry.event {
      :answered(system, _, _) | :undid_no(system, _, _) => system
      :added(system, _) | :handed_over(system, _) => system
      else => ""
    },
    what: describe(db, entry) + fate_of_go(entry),
    note: match entry.event {
      :answered(_, _, note) | :undid_no(_, _, note) | :closed(_, note) => note
      else => ""
    },
  })
}

fn launch_of(go: Entry) -> Text {
  if go.launch_minutes == 0 { return "" }
  due_end = launches.due_end(go.at, go.launch_minutes)
  " The launch is due to end at {wording.clock_to_the_second(due_end, go.at)}."
}

fn fate_of_go(entry: Entry) -> Text {
  if entry.ran_out_at is some(at) {
    return " The earlier go had run out at {wording.clock(at, entry.at)}."
  }

  if entry.withdrew_go { " The earlier go is withdrawn." } else { "" }
}

fn describe(db: State, entry: Entry) -> Text {
  match entry.event {
    :opened => "Opened the poll."
    :answered(_, :yes(span), _) => "Yes, {wording.from_to(span, entry.at)}."
    :answered(_, _, _) => "No."
    :undid_no(_, span, _) => "Undid the no. Yes, {wording.from_to(span, entry.at)}."
    :added(_, owner_id) => "Added it, with {isolated(name_of(db, owner_id))} as its owner."
    :handed_over(_, owner_id) if entry.from_id is some(from_id) =>
      "Handed it from {isolated(name_of(db, from_id))} to {isolated(name_of(db, owner_id))}."
    :handed_over(_, owner_id) => "Handed it to {isolated(name_of(db, owner_id))}."
    :took_over => "Took over as director."
    :disabled(owner_id) =>
      "Disabled {isolated(name_of(db, owner_id))}'s account, which ends their yeses."
    :go(window) =>
      "Recorded a go, in the window {wording.from_to(window, entry.at)}.{launch_of(entry)}"
    :closed(outcome, _) => "Closed the poll as {outcome.name}."
    :changed_length(from, to) => "Changed the launch length from {from} to {to} min."
  }
}
