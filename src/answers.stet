// An owner's yes or no for their system, and the Undo for a no.
import calls { Seen }
import server/backend { Tx, User }
import ../share/direction { isolated }
import ../share/readiness { Answer }
import ../share/spans { Span }
import ../share/wording
import ./access
import ./model { Note, Poll, ReplacedYes, Reply, System }
import ./state { State }

// A time that's further off than this has a mistyped date, and would make a yes last for good.
const max_days_away = 30

spec fn system_in(db: State, id: Str, name: Str) -> System? {
  (try db.polls.row(id)).systems.get(name)
}

spec fn may_answer(db: State, user: User, id: Str, name: Str) -> Bool {
  db.polls.row(id)?.closing is none and system_in(db, id, name)?.owner_id == user.id
}

spec fn is_saved(db: State, id: Str, name: Str, answer: Answer, note: Str) -> Bool {
  system_in(db, id, name)?.reply is some(reply) and reply.answer == answer and reply.note == note
}

spec fn is_sensible(from: Moment, until: Moment, now: Moment) -> Bool {
  from < until
    and now < until
    and until - now <= 720h
    and now - from <= 720h
    and from == from.round_down(1m)
    and until == until.round_down(1m)
}

// A no can only stop a launch, so it's taken however old its sender's screen is.
export mutation say_no(
  user: User,
  edit db: State,
  edit tx: Tx,
  id: Text,
  system: Text,
  note: Note,
) {
  claim succeeds == may_answer(old db, user, id, system)
  claim if succeeds { is_saved(db, id, system, :no, note) }
  claim if succeeds { db.polls.row(id)?.go?.is_withdrawn != false }

  poll = access.poll_to_answer(db, user, id, system)
  save(edit db, tx, id, poll, system, :no, note)
}

// `seen` is the system's revision. Without it, a yes that was held up on one device could undo a
// no from another.
export mutation say_yes(
  user: User,
  edit db: State,
  edit tx: Tx,
  id: Text,
  system: Text,
  seen: Seen<Int>,
  from: Moment,
  until: Moment,
  note: Note,
) {
  claim succeeds
    == (may_answer(old db, user, id, system)
      and system_in(old db, id, system)?.revision == seen.value
      and is_sensible(from, until, tx.now))
  claim if succeeds { is_saved(db, id, system, :yes(Span { from, until }), note) }

  poll = access.poll_to_answer(db, user, id, system)
  seen.check_unchanged(
    poll.system(system).revision,
    message: "{isolated(system)} changed while your yes was on its way, so the yes wasn't saved. Check the board, and send it again if it's still true.",
  )
  save(edit db, tx, id, poll, system, :yes(checked_span(from, until, tx.now)), note, seen: seen)
}

fn checked_span(from: Moment, until: Moment, now: Moment) -> Span {
  claim if succeeds {
    result.from == from and result.until == until and now < until
  }

  if until <= from { fail calls.invalid("A yes has to end after it begins.") }
  if until <= now {
    fail calls.invalid("That end time has already passed. Times are in UTC.")
  }

  if max(until - now, now - from) > 24h * max_days_away {
    fail calls.invalid("Check the dates. They have to be within {max_days_away} days of today.")
  }

  // The board shows minutes, so seconds would make it look wrong.
  if from != from.round_down(1m) or until != until.round_down(1m) {
    fail calls.invalid("Give the times in whole minutes.")
  }

  Span { from, until }
}

fn save(
  edit db: State,
  tx: Tx,
  id: Str,
  take poll: Poll,
  name: Str,
  answer: Answer,
  note: Note,
  seen: Seen<Int>? = none,
) {
  require answer is not :unanswered
  proved require if answer is :yes(_) {
    seen is some(shown) and system_in(db, id, name)?.revision == shown.value
  }

  reply = Reply { answer, note, author_id: tx.user_id, at: tx.now }
  poll.put_system(name, tx.user_id, reply, tx.now)
  db.record(tx, id, poll, :answered(name, answer, note), seen: seen)
}

// Takes back a no that was pressed by mistake. This saves a yes, so it takes `seen` as that does.
export mutation undo_no(
  user: User,
  edit db: State,
  edit tx: Tx,
  id: Text,
  system: Text,
  seen: Seen<Int>,
) {
  spec earlier = system_in(old db, id, system)
  claim succeeds
    == (may_answer(old db, user, id, system)
      and earlier?.revision == seen.value
      and earlier?.reply?.answer is some(:no)
      and earlier?.replaced is some(it)
      and tx.now < it.no_at + 5m
      and tx.now < it.span.until)
  claim if succeeds {
    earlier?.replaced is some(it) and is_saved(db, id, system, :yes(it.span), it.note)
  }

  // The team has been told to hold, so nobody may launch again without the director's word.
  claim if succeeds { db.polls.row(id)?.go?.is_withdrawn != false }

  var poll = access.poll_to_answer(db, user, id, system)
  ReplacedYes { span, note, .. } = yes_to_put_back(system, poll.system(system), tx.now)
  seen.check_unchanged(
    poll.system(system).revision,
    message: "{isolated(system)} changed while your Undo was on its way, so the no stands. Check the board, and press again if the yes is still true.",
  )

  reply = Reply { answer: :yes(span), note, author_id: tx.user_id, at: tx.now }
  poll.put_system(system, tx.user_id, reply, tx.now)
  db.record(tx, id, poll, :undid_no(system, span, note), seen: seen)
}

fn yes_to_put_back(name: Str, system: System, now: Moment) -> ReplacedYes {
  if system.answer() is not :no {
    fail calls.invalid(
      "There's nothing to undo, because the answer for {isolated(name)} isn't a no."
    )
  }

  replaced = system.replaced
    else fail calls.invalid("The no stands, because Undo has no yes of yours to put back.")

  if now < replaced.undo_ends() { return replaced }
  if replaced.span.until <= now {
    fail calls.invalid(
      "The no stands, because the yes that it replaced ran out at {wording.clock(replaced.span.until, now)}."
    )
  }

  fail calls.invalid(
    "The no stands, because the five minutes for undoing it ended at {wording.clock_to_the_second(replaced.undo_ends(), now)}."
  )
}
