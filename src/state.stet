// What the server saves, and the rules that it follows. Rows are held in memory, and each change is
// synced to a log on disk before the reply is sent.
import calls { Seen }
import server/members
import server/saved_state
import server/store
import ./log_rules
import ./lookalikes
import ./model { Entry, Event, Poll }
import ./poll_rules
import ./poll_runs  // so that its claims are proved
import ./roles { Role }

// A form shows the message that follows each `where`.
pub type UserName = Text
  where not it.is_blank() and it.char_count() <= 100, "Enter a name of up to 100 characters."

// The whole team may see all of these rows.
pub type State {
  // By user id. Show these to others, and not email addresses.
  pub names: store.Table<Text, UserName> = store.Table(),
  pub polls: store.Table<Text, Poll> = store.Table(),  // by id, and so oldest first

  // By poll and revision. Only `record` adds to this, and the rules let no poll change without it.
  pub readonly log: store.Table<(Text, Int), Entry, store.InMemory, LogIndexes> = store.Table(),
}

pub State is store.Tables

// Handovers, by poll, system and the owner whom it left.
pub data LogIndexes { handovers: store.Index<(Text, Text, Text)> }

pub LogIndexes is store.Indexes<(Text, Int), Entry> {
  fn add_keys(edit self, key: (Text, Int), entry: Entry) {
    if entry.event is :handed_over(name, _) and entry.from_id is some(from_id) {
      @handovers.add((key.0, name, from_id))
    }
  }
}

// Saves a poll, and logs what has happened to it. A yes or an Undo has to come with `seen`, the
// revision of its system that was on the sender's screen. package.stet stops the server from making
// one up.
pub fn State.record(
  edit self,
  tx: saved_state.Tx,
  id: Str,
  take poll: Poll,
  take event: Event,
  seen: Seen<Int>? = none,
) {
  proved require if event is :answered(name, :yes(_), _) | :undid_no(name, _, _) {
    seen is some(shown) and @polls.row(id)?.systems.get(name)?.revision == shown.value
  }

  poll.revision += 1
  withdrew_go = @polls.get(id)?.has_go() == true and not poll.has_go()
  ran_out_at: Moment? = if withdrew_go and poll.go?.end is some(:ran_out(at)) { at } else { none }
  from_id: Text? = if event is :handed_over(name, _) {
    @polls.get(id)?.systems.get(name)?.owner_id
  } else {
    none
  }

  entry = Entry {
    at: tx.now,
    author_id: tx.user_id,
    event,
    withdrew_go,
    from_id,
    ran_out_at,
    launch_minutes: poll.launch_minutes,
  }

  @log.insert((id, poll.revision), entry)
  @polls.put(id, poll)
}

// Whether any board or log shows this person's name.
pub fn State.is_on_record(self, person_id: Str) -> Bool {
  for row in @polls.all() {
    if row.value().systems.any((_, system) => system.owner_id == person_id) { return true }
  }

  for row in @log.all() {
    if row.value().mentions(person_id) { return true }
  }

  false
}

pub const database = saved_state.Database<State>.new()

// Users sign in with an email address that they've shown is theirs. Their session is in a cookie.
pub const store_options: saved_state.Options = saved_state.Options {
  members: members.Options {
    token_transport: :cookie,
    names: :confirmed_emails,
    // So that an admin who leaves can be removed by another. Any admin can then demote or disable
    // the rest.
    top_role: Role.admin.rank(),
  },
}

pub State is saved_state.Stored {
  keeps_members = true
  keeps_jobs = true
  staff_role = Role.director.rank()  // The lowest rank for an export that takes `Staff`.

  // This runs after every change, whichever mutation, job or sign-up made it. If a rule is broken,
  // nothing is saved.
  fn rules(before: State, after: State, edit tx: saved_state.Tx) {
    // A new table won't compile until it's listed here. Give it a rule, or write `name: _`.
    State { names, polls, log } = after
    (user_id, may_direct) = (tx.user_id, tx.role >= Role.director.rank())

    only_own_name = names.all_changes(before.names, (member_id, _, _) => member_id == user_id)
    tx.guard_rule("only a director can set someone else's name", only_own_name or may_direct)

    names_differ = names.all_new_values(
      before.names,
      name => lookalikes.key(name),
      key => {
        names.all().values().count(other => lookalikes.key(other) == key) == 1
      },
    )

    tx.guard_rule("no two people have the same name", names_differ)

    plain_people = names.all_changes(before.names, (_, previous, next) => {
      previous == next or lookalikes.fault(next else "") is none
    })

    plain_systems = polls.all_changes(before.polls, (_, previous, next) => {
      poll = next else return true
      poll.systems.all(
        (name, _) => previous?.systems.has(name) == true or lookalikes.fault(name) is none
      )
    })

    tx.guard_rule("no new name has a misleading character", plain_people and plain_systems)

    // Polls and logs save ids, so a new name would change what they say.
    record_stands = names.all_changes(before.names, (member_id, previous, next) => {
      previous is none or previous == next or not after.is_on_record(member_id)
    })

    tx.guard_rule("a name that's on record never changes", record_stands)

    rightful_director = polls.all_changes(before.polls, (_, previous, next) => {
      poll_rules.has_rightful_director(previous, next, user_id, may_direct)
    })

    kept_director =
      tx.keeps_rule("only a flight director takes charge of a poll", rightful_director)
    proved require kept_director

    rightful_length = polls.all_changes(before.polls, (_, previous, next) => {
      poll_rules.has_rightful_length(previous, next, user_id, may_direct)
    })

    kept_length = tx.keeps_rule("only the director changes the launch length", rightful_length)
    proved require kept_length

    // An earlier build may have left several open, so this only tests a poll as it's opened.
    opened_alone = polls.all_changes(before.polls, (id, previous, _) => {
      previous is not none
        or polls.all().keys().all(other => other == id or polls.get(other)?.closing is not none)
    })

    kept_alone = tx.keeps_rule("no poll is opened while another is open", opened_alone)
    proved require kept_alone

    only_owners = polls.all_changes(before.polls, (_, previous, next) => {
      poll_rules.only_owners_answer(previous, next, user_id)
    })

    kept_answers = tx.keeps_rule("only a system's owner answers for it", only_owners)
    proved require kept_answers

    rightly_struck = polls.all_changes(
      before.polls,
      (_, previous, next) => poll_rules.strikes_rightly(previous, next, tx),
    )
    kept_yeses =
      tx.keeps_rule("only a disabled owner's yes is struck by someone else", rightly_struck)
    proved require kept_yeses

    rightful_owners = polls.all_changes(before.polls, (_, previous, next) => {
      poll_rules.has_rightful_owners(previous, next, user_id, may_direct)
    })

    kept_owners =
      tx.keeps_rule("only its owner hands over a system that has an answer", rightful_owners)
    proved require kept_owners

    nothing_taken = polls.all_changes(before.polls, (_, previous, next) => {
      poll_rules.takes_no_system(previous, next, user_id)
    })

    kept_apart = tx.keeps_rule("nobody makes someone else's system their own", nothing_taken)
    proved require kept_apart

    nothing_stranded = polls.all_changes(before.polls, (_, previous, next) => {
      poll_rules.strands_no_answer(previous, next, tx)
    })

    kept_in_reach =
      tx.keeps_rule("an answer only passes to someone who has joined", nothing_stranded)
    proved require kept_in_reach

    nothing_forgotten = polls.all_changes(before.polls, (_, previous, next) => {
      poll_rules.forgets_no_answer(previous, next, user_id)
    })

    kept_memory = tx.keeps_rule("nobody else makes an owner look silent", nothing_forgotten)
    proved require kept_memory

    spent_yeses_stay = polls.all_changes(before.polls, (_, previous, next) => {
      poll_rules.keeps_spent_yeses(previous, next, user_id, tx.now)
    })

    kept_spent = tx.keeps_rule("only its owner replaces a yes that has run out", spent_yeses_stay)
    proved require kept_spent

    rightful_go = polls.all_changes(before.polls, (_, previous, next) => {
      poll_rules.has_rightful_go(previous, next, user_id, may_direct, tx.now)
    })

    kept_go =
      tx.keeps_rule("only the director records a go, and only while all are ready", rightful_go)
    proved require kept_go

    unbroken_go = polls.all_changes(before.polls, (_, previous, next) => {
      poll_rules.go_ends_at_a_break(previous, next, tx.now)
    })

    kept_unbroken = tx.keeps_rule("a go doesn't outlast a break in readiness", unbroken_go)
    proved require kept_unbroken

    has_time = polls.all_changes(before.polls, (_, previous, next) => {
      poll_rules.leaves_time_for_launch(previous, next)
    })

    kept_time = tx.keeps_rule("every yes outlasts the launch of a go that stands", has_time)
    proved require kept_time

    end_is_saved = polls.all_changes(before.polls, (_, previous, next) => {
      poll_rules.saves_end_of_go(previous, next, tx.now)
    })

    kept_end = tx.keeps_rule("a withdrawn go says when and how it ended", end_is_saved)
    proved require kept_end

    rightly_closed = polls.all_changes(before.polls, (_, previous, next) => {
      poll_rules.is_rightly_closed(previous, next, user_id, may_direct)
    })

    kept_closing =
      tx.keeps_rule("only the director closes a poll, and it then never changes", rightly_closed)
    proved require kept_closing

    end_is_told = polls.all_changes(before.polls, (_, previous, next) => {
      poll_rules.closes_with_end_of_go(previous, next, tx.now)
    })

    kept_telling =
      tx.keeps_rule("a closing says that the last go had ended, just if it had", end_is_told)
    proved require kept_telling

    nothing_dropped = polls.all_changes(
      before.polls,
      (_, previous, next) => poll_rules.drops_nothing(previous, next),
    )
    kept_systems = tx.keeps_rule("no poll or system is ever dropped", nothing_dropped)
    proved require kept_systems

    has_systems =
      polls.all_changes(before.polls, (_, previous, next) => poll_rules.has_systems(previous, next))
    kept_size = tx.keeps_rule("a poll has 1 to 40 systems", has_systems)
    proved require kept_size

    is_logged = polls.all_changes(before.polls, (id, _, next) => {
      next is some(poll)
        and log.has((id, poll.revision))
        and not before.log.has((id, poll.revision))
    })

    kept_logging = tx.keeps_rule("every change to a poll is logged", is_logged)
    proved require kept_logging

    log_is_true = log.all_changes(before.log, (_, previous, next) => {
      previous is none and next is some(entry) and entry.author_id == user_id and entry.at == tx.now
    })

    kept_log = tx.keeps_rule("the log says who and when, and is never edited", log_is_true)
    proved require kept_log

    is_described = polls.all_changes(before.polls, (id, previous, next) => {
      next is some(poll)
        and log.get((id, poll.revision)) is some(entry)
        and log_rules.describes(entry, previous, poll)
    })

    kept_account = tx.keeps_rule("a log entry says just what changed", is_described)
    proved require kept_account

    rightly_undone = log.all_changes(before.log, ((id, _), _, next) => {
      next is some(entry) and poll_rules.undoes_rightly(entry, before.polls.get(id))
    })

    kept_undo =
      tx.keeps_rule("Undo puts back the yes that was replaced, within five minutes", rightly_undone)
    proved require kept_undo

    has_change = log.all_changes(before.log, ((id, number), _, _) => {
      polls.get(id)?.revision == number and before.polls.get(id)?.revision != number
    })

    kept_changes = tx.keeps_rule("nothing is logged that wasn't saved", has_change)
    proved require kept_changes
  }
}
