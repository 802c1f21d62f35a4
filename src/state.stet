// What the server saves, and the rules that it follows. Rows are held in memory, and each change is
// synced to a log on disk before the reply is sent.
import calls { Seen }
import server/members
import server/saved_state
import server/store
import ./log_rules
import ./model { Entry, Event, Poll }
import ./poll_runs  // so that its claims are proved
import ./roles { Role }
import ./rules/answers
import ./rules/goes
import ./rules/handovers
import ./rules/names
import ./rules/polls
import ./rules/undo

// A form shows the message that follows each `where`.
pub type UserName = Text
  where not it.is_blank() and it.char_count() <= 100, "Enter a name of up to 100 characters."

// The whole team may see all of these rows.
pub type State {
  // By user id. Show these to others, and not email addresses.
  pub names: store.Table<Text, UserName> = store.Table(),
  pub polls: store.Table<Text, Poll> = store.Table(),  // by id, and so oldest first

  // By poll and revision. Only `record` adds to this, and the rules let no poll change without it.
  pub readonly log: store.Table<(Text, Int), Entry, store.InMemory, LogIndexes> = store.Table(),
}

pub State is store.Tables

// Handovers, by poll, system and the owner whom it left.
pub data LogIndexes { handovers: store.Index<(Text, Text, Text)> }

pub LogIndexes is store.Indexes<(Text, Int), Entry> {
  fn add_keys(edit self, key: (Text, Int), entry: Entry) {
    if entry.event is :handed_over(name, _) and entry.from_id is some(from_id) {
      @handovers.add((key.0, name, from_id))
    }
  }
}

// Saves a poll, and logs what has happened to it. A yes or an Undo has to come with `seen`, the
// revision of its system that was on the sender's screen. package.stet stops the server from making
// one up.
pub fn State.record(
  edit self,
  tx: saved_state.Tx,
  id: Str,
  take poll: Poll,
  take event: Event,
  seen: Seen<Int>? = none,
) {
  proved require if event is :answered(name, :yes(_), _) | :undid_no(name, _, _) {
    seen is some(shown) and @polls.row(id)?.systems.get(name)?.revision == shown.value
  }

  poll.revision += 1
  withdrew_go = @polls.get(id)?.has_go() == true and not poll.has_go()
  ran_out_at: Moment? = if withdrew_go and poll.go?.end is some(:ran_out(at)) { at } else { none }
  from_id: Text? = if event is :handed_over(name, _) {
    @polls.get(id)?.systems.get(name)?.owner_id
  } else {
    none
  }

  entry = Entry {
    at: tx.now,
    author_id: tx.user_id,
    event,
    withdrew_go,
    from_id,
    ran_out_at,
    launch_minutes: poll.launch_minutes,
  }

  @log.insert((id, poll.revision), entry)
  @polls.put(id, poll)
}

// Whether any board or log shows this person's name.
pub fn State.is_on_record(self, person_id: Str) -> Bool {
  for row in @polls.all() {
    if row.value().systems.any((_, system) => system.owner_id == person_id) { return true }
  }

  for row in @log.all() {
    if row.value().mentions(person_id) { return true }
  }

  false
}

pub const database = saved_state.Database<State>.new()

// Users sign in with an email address that they've shown is theirs. Their session is in a cookie.
pub const store_options: saved_state.Options = saved_state.Options {
  members: members.Options {
    token_transport: :cookie,
    names: :confirmed_emails,
    // So that an admin who leaves can be removed by another. Any admin can then demote or disable
    // the rest.
    top_role: Role.admin.rank(),
  },
}

pub State is saved_state.Stored {
  keeps_members = true
  keeps_jobs = true
  staff_role = Role.director.rank()  // The lowest rank for an export that takes `Staff`.

  // This runs after every change, whichever mutation, job or sign-up made it. If a rule is broken,
  // nothing is saved. Only the first that's broken is named, and the tests go by that name, so they
  // depend on the order here and in each file in rules/.
  fn rules(before: State, after: State, edit tx: saved_state.Tx) {
    // A new table won't compile until it's listed here, so decide then whether it needs a rule.
    State { names: _, polls: _, log: _ } = after
    may_direct = tx.role >= Role.director.rank()

    // ## What may change
    // Each subject has a file in rules/, with its tests beside it.
    names.check(before, after, edit tx, may_direct)
    polls.check(before, after, edit tx, may_direct)
    answers.check(before, after, edit tx)
    handovers.check(before, after, edit tx, may_direct)
    goes.check(before, after, edit tx, may_direct)

    // ## The log
    // These are tested in state.tests, since no other module can write to the log. At least one has
    // to stay in this function, or Stet won't have the mutations prove those in rules/ (stet doc
    // 18.2).
    every_change_is_logged = tx.keeps_rule(
      "every change to a poll is logged",
      after.polls.all_changes(before.polls, (id, _, next) => {
        next is some(poll)
          and after.log.has((id, poll.revision))
          and not before.log.has((id, poll.revision))
      }),
    )
    proved require every_change_is_logged

    log_says_who_and_when = tx.keeps_rule(
      "the log says who and when, and is never edited",
      after.log.all_changes(before.log, (_, previous, next) => {
        previous is none
          and next is some(entry)
          and entry.author_id == tx.user_id
          and entry.at == tx.now
      }),
    )
    proved require log_says_who_and_when

    entry_describes_change = tx.keeps_rule(
      "a log entry says just what changed",
      after.polls.all_changes(before.polls, (id, previous, next) => {
        next is some(poll)
          and after.log.get((id, poll.revision)) is some(entry)
          and log_rules.describes(entry, previous, poll)
      }),
    )
    proved require entry_describes_change

    only_changes_are_logged = tx.keeps_rule(
      "nothing is logged that wasn't saved",
      after.log.all_changes(before.log, ((id, number), _, _) => {
        after.polls.get(id)?.revision == number and before.polls.get(id)?.revision != number
      }),
    )
    proved require only_changes_are_logged

    // ## Undo
    // Only its entry tells an Undo from a new yes, so this follows the log's rules.
    undo.check(before, after, edit tx)
  }
}
