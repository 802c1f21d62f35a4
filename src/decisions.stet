// What a poll's director decides.
import calls { Seen }
import server/backend { Tx, User }
import ../share/readiness
import ../share/spans { Span }
import ../share/wording
import ./access
import ./log_rules
import ./model { Go, Poll, System }
import ./roles { Role }
import ./state { State }

spec fn is_all_ready(poll: Poll, now: Moment) -> Bool {
  poll.systems.size > 0 and every _, system in poll.systems {
    system.reply is some(reply) and reply.answer is :yes(span) and span.from <= now < span.until
  }
}

// The saved answers and the server's clock decide this. `seen` is the poll's revision, which only
// adds a reason to refuse: everyone may still be ready, but for less time than the director thinks.
export mutation record_go(user: User, edit db: State, edit tx: Tx, id: Text, seen: Seen<Int>) {
  // The rules would hold if every go were refused, so this also claims when one isn't.
  claim succeeds
    == (old db.polls.row(id) is some(saved)
      and saved.closing is none
      and saved.director_id == user.id
      and user.role >= Role.director.rank()
      and is_all_ready(saved, tx.now)
      and saved.go?.is_withdrawn != false
      and saved.revision == seen.value)
  claim if succeeds {
    db.polls.row(id)?.go == Go { at: tx.now, director_id: user.id }
  }

  var poll = access.poll_to_direct(db, user, id)
  window = open_window(poll, tx.now)
  if poll.has_go() {
    fail calls.invalid("The go has already been recorded, and it still stands.")
  }

  seen.check_unchanged(
    poll.revision,
    message: "The go wasn't recorded, because the poll has just changed. Everyone is still ready, so check the board and press again.",
  )

  poll.go = Go { at: tx.now, director_id: user.id }
  db.record(tx, id, poll, :go(window))
}

// Returns the window that `now` is in, or else says who isn't ready.
fn open_window(poll: Poll, now: Moment) -> Span {
  claim succeeds == is_all_ready(poll, now)
  claim if succeeds { log_rules.is_shared(result, poll) }

  if readiness.outlook(poll.answers(), now) is :open(window) { return window }
  reasons = poll.systems.map((name, system) => obstacle(name, system, now)).filter_map(it => it)
  fail calls.invalid("The go wasn't recorded: {wording.listed(reasons)}.")
}

fn obstacle(name: Str, system: System, now: Moment) -> Text? {
  match system.answer() {
    :unanswered => "{name} hasn't answered"
    :no => "{name} has said no"
    :yes(span) if now < span.from => "{name} isn't ready until {wording.clock(span.from, now)}"
    :yes(span) if span.until <= now => "{name} ran out at {wording.clock(span.until, now)}"
    :yes(_) => none
  }
}
