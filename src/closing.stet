// Closing a poll, after which it's a record.
import calls { Seen }
import server/backend { Tx, User }
import ./access
import ./model { Closing, Note, Outcome }
import ./state { State }

// A launch is entered after the fact, by when its go may have run out, so any go will do. `seen` is
// the poll's revision, so that closing can't hide a no that the director hasn't seen.
export mutation close(
  user: User,
  edit db: State,
  edit tx: Tx,
  id: Text,
  seen: Seen<Int>,
  outcome: Outcome,
  note: Note,
) {
  var poll = access.poll_to_direct(db, user, id)
  if outcome is :launched and poll.go is none {
    fail calls.invalid("No go has been recorded, so this poll can't be closed as launched.")
  }

  seen.check_unchanged(
    poll.revision,
    message: "The poll has just changed, so it's still open. Check the board, and press again.",
  )
  poll.closing = Closing { outcome, note, at: tx.now, go_end: poll.go_end(tx.now) }
  db.record(tx, id, poll, :closed(outcome, note))
}
