// What a poll's director decides.
import calls { Seen }
import server/backend { Tx, User }
import ../share/direction { isolated }
import ../share/launches { LaunchMinutes }
import ../share/readiness
import ../share/spans { Span }
import ../share/wording
import ./access
import ./log_rules
import ./model { Event, Go, Poll, System }
import ./roles { Role }
import ./state { State }

// Whether every system is ready now, and will still be at the end of a launch that starts now.
spec fn allows_launch(poll: Poll, now: Moment) -> Bool {
  poll.systems.size > 0 and every _, system in poll.systems {
    system.reply is some(reply)
      and reply.answer is :yes(span)
      and span.from <= now
      and now + 1m * poll.launch_minutes < span.until
  }
}

// The saved answers and the server's clock decide this. `seen` is the poll's revision, which only
// adds a reason to refuse: everyone may still be ready, but for less time than the director thinks.
export mutation record_go(user: User, edit db: State, edit tx: Tx, id: Text, seen: Seen<Int>) {
  // The rules would hold if every go were refused, so this also claims when one isn't.
  claim succeeds
    == (old db.polls.row(id) is some(saved)
      and saved.closing is none
      and saved.director_id == user.id
      and user.role >= Role.director.rank()
      and allows_launch(saved, tx.now)
      and saved.go?.is_withdrawn != false
      and saved.revision == seen.value)
  claim if succeeds {
    db.polls.row(id)?.go == Go { at: tx.now, director_id: user.id }
  }

  var poll = access.poll_to_direct(db, user, id)
  if poll.has_go() and poll.is_all_ready(tx.now) {
    fail calls.invalid("The go has already been recorded, and it still stands.")
  }

  window = open_window(poll, tx.now)
  seen.check_unchanged(
    poll.revision,
    message: "The go wasn't recorded, because the poll has just changed. Everyone is still ready, so check the board and press again.",
  )

  poll.go = Go { at: tx.now, director_id: user.id }
  db.record(tx, id, poll, :go(window))
}

// Returns the window that a launch from `now` fits in, or else says who is in the way.
fn open_window(poll: Poll, now: Moment) -> Span {
  claim succeeds == allows_launch(poll, now)
  claim if succeeds { log_rules.is_shared(result, poll) }

  (answers, due_end) = (poll.answers(), launches.due_end(now, poll.launch_minutes))
  if readiness.window(answers) is some(window) and window.from <= now and due_end < window.until {
    return window
  }

  reasons = poll.systems.map((name, system) => obstacle(isolated(name), system, now, due_end))
  var message: Text = "The go wasn't recorded: {wording.listed(reasons.filter_map(it => it))}."
  if answers.any(answer => answer.lasts_beyond(now) and not answer.lasts_beyond(due_end)) {
    message += " The launch would be due to end at {wording.clock_to_the_second(due_end, now)}."
  }

  fail calls.invalid(message)
}

fn obstacle(name: Str, system: System, now: Moment, due_end: Moment) -> Text? {
  match system.answer() {
    :unanswered if system.is_struck => "the yes for {name} ended when its owner was disabled"
    :unanswered => "{name} hasn't answered"
    :no => "{name} has said no"
    :yes(span) if now < span.from => "{name} isn't ready until {wording.clock(span.from, now)}"
    :yes(span) if span.until <= now => "{name} ran out at {wording.clock(span.until, now)}"
    :yes(span) if span.until <= due_end =>
      "{name} runs out too soon ({wording.clock(span.until, now)})"
    :yes(_) => none
  }
}

// `seen` is the poll's revision, since whether this withdraws a go depends on every answer.
export mutation set_launch_length(
  user: User,
  edit db: State,
  edit tx: Tx,
  id: Text,
  seen: Seen<Int>,
  launch_minutes: LaunchMinutes,
) {
  claim succeeds
    == (old db.polls.row(id) is some(saved)
      and saved.closing is none
      and saved.director_id == user.id
      and user.role >= Role.director.rank()
      and saved.revision == seen.value)
  claim if succeeds { db.polls.row(id)?.launch_minutes == launch_minutes }
  claim if old db.polls.row(id)?.launch_minutes == launch_minutes {
    identical(db.polls.row(id), old db.polls.row(id))
  }

  var poll = access.poll_to_direct(db, user, id)
  seen.check_unchanged(
    poll.revision,
    message: "The poll has just changed, so the length wasn't saved. Check the board, and press again.",
  )

  if launch_minutes == poll.launch_minutes { return }
  event = Event.changed_length(poll.launch_minutes, launch_minutes)
  poll.set_launch_minutes(launch_minutes, tx.now)
  db.record(tx, id, poll, event)
}
