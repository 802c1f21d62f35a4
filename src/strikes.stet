// Striking a disabled owner's yeses from the open polls. A yes that has run out is left as it is.
import server/backend { Tx }
import ./log_rules
import ./model { Poll }
import ./poll_rules
import ./state { State }

// This counts a yes that Undo could put back. A closed poll is a record, so its yeses stay.
pub spec fn has_no_unexpired_yes_from(poll: Poll?, owner_id: Str, now: Moment) -> Bool {
  if poll is some(open) and open.closing is none {
    every _, system in open.systems {
      if system.owner_id == owner_id {
        not (system.reply?.answer is some(:yes(span)) and now < span.until)
          and not (system.replaced is some(it) and now < it.no_at + 5m and now < it.span.until)
      }
    }
  } else {
    true
  }
}

// Someone whose account is disabled can no longer say no, so their yeses mustn't go on counting.
pub fn strike_yeses(edit db: State, tx: Tx, owner_id: Str) {
  claim every id: Text {
    has_no_unexpired_yes_from(db.polls.row(id), owner_id, tx.now)
  }

  // A proof can't see that `members.disable` has done its job, so this is checked on every call.
  if tx.members.get(owner_id)?.disabled != true {
    panic("only a disabled owner's yeses are struck")
  }

  ids = db.polls.all().keys()
  spec (polls_before, log_before) = (db.polls, db.log)
  for done, id in ids {
    // The polls that are done have nothing left to strike, and the rest are as they were.
    invariant every other: Text {
      ids[done..].has(other) or has_no_unexpired_yes_from(db.polls.row(other), owner_id, tx.now)
    }

    invariant every i in done..ids.size {
      identical(db.polls.row(ids[i]), polls_before.row(ids[i]))
    }

    // These five are for `State.rules`: no poll is opened, no entry is lost, each strike is logged,
    // and each is allowed.
    invariant every other: Text {
      if polls_before.row(other) is none { db.polls.row(other) is none }
    }

    invariant every key: (Text, Int) {
      if log_before.row(key) is not none { db.log.row(key) is not none }
    }

    invariant every other: Text {
      identical(db.polls.row(other), polls_before.row(other))
        or (db.polls.row(other) is some(struck)
          and db.log.row((other, struck.revision)) is some(entry)
          and log_rules.describes(entry, polls_before.row(other), struck))
    }

    invariant every other: Text {
      identical(db.polls.row(other), polls_before.row(other))
        or (poll_rules.strikes_rightly(polls_before.row(other), db.polls.row(other), tx)
          and poll_rules.strands_no_answer(polls_before.row(other), db.polls.row(other), tx)
          and poll_rules.saves_end_of_go(polls_before.row(other), db.polls.row(other), tx.now))
    }

    invariant every other: Text {
      identical(db.polls.row(other), polls_before.row(other))
        or poll_rules.keeps_yeses_that_ran_out(
          polls_before.row(other),
          db.polls.row(other),
          tx.user_id,
          tx.now,
        )
    }

    var poll = db.polls.get(id) else continue
    if poll.closing is none
        and poll.systems.any(
          (_, it) => it.has_unexpired_yes_from(owner_id, tx.now)
            or it.has_undo_for(owner_id, tx.now)
        ) {
      poll.strike_yeses(owner_id, tx.now)
      prove poll_rules.saves_end_of_go(db.polls.row(id), poll, tx.now)
      db.record(tx, id, poll, :disabled(owner_id))
    }
  }
}
