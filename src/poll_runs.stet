// What the rules add up to over many changes. Each rule is about a single change, and a run of
// changes that were all allowed could still get round an owner.
import ./log_rules
import ./model { Entry, Poll, ReplacedYes, Reply, System }
import ./poll_rules

// Someone changes a poll, and leaves it as `poll`, with `entry` in its log.
pub data Change { user_id: Text, may_direct: Bool, now: Moment, poll: Poll, entry: Entry }

// `State.rules` holds every change to each of these.
spec fn Change.is_allowed(self, earlier: Poll) -> Bool {
  poll_rules.drops_nothing(earlier, @poll)
    and poll_rules.only_owners_answer(earlier, @poll, @user_id)
    and poll_rules.has_rightful_owners(earlier, @poll, @user_id, @may_direct)
    and poll_rules.takes_no_system(earlier, @poll, @user_id)
    and poll_rules.forgets_no_answer(earlier, @poll, @user_id)
    and poll_rules.has_rightful_go(earlier, @poll, @user_id, @may_direct, @now)
    and poll_rules.leaves_time_for_launch(earlier, @poll)
}

// And to these.
spec fn Change.is_logged(self, earlier: Poll) -> Bool {
  @entry.at == @now
    and log_rules.describes(@entry, earlier, @poll)
    and poll_rules.undoes_rightly(@entry, earlier)
}

spec fn poll_after(start: Poll, run: [Change], count: Int) -> Poll {
  if 0 < count <= run.size { run[count - 1].poll } else { start }
}

// Once an owner has answered, then whatever everyone else does, the system stays theirs. Nobody
// lifts their no, and no go is recorded at a time for which they didn't say yes.
pub proof fn no_way_round(start: Poll, name: Str, answered: System, run: [Change], count: Size) {
  require start.systems.get(name) == answered and answered.reply is not none and count <= run.size
  require every i, change in run {
    change.user_id != answered.owner_id and change.is_allowed(poll_after(start, run, i))
  }

  spec end = poll_after(start, run, count)
  claim end.systems.get(name) is some(system)
    and system.owner_id == answered.owner_id
    and (system.reply == answered.reply
      or (answered.answer() is :yes(_) and system.reply is none and system.is_struck))
  claim if end.go is some(go) and not go.is_withdrawn and end.go != start.go {
    answered.answer() is :yes(span) and span.from <= go.at < span.until
  }

  if count > 0 { no_way_round(start, name, answered, run, count - 1) }
}

// Whatever one person does by themselves, as director or not, they never get to answer for a system
// that was someone else's, even if its owner is silent.
pub proof fn nobody_stands_in(start: Poll, name: Str, user_id: Str, run: [Change], count: Size) {
  require start.systems.get(name) is some(first) and first.owner_id != user_id
  require count <= run.size
  require every i, change in run {
    change.user_id == user_id and change.is_allowed(poll_after(start, run, i))
  }

  claim poll_after(start, run, count).systems.get(name) is some(system)
    and system.owner_id != user_id
    and (system.reply is none or system.reply == start.systems.get(name)?.reply)

  if count > 0 { nobody_stands_in(start, name, user_id, run, count - 1) }
}

// A poll starts with no go. Whatever anyone then does, no go stands with a yes that runs out during
// its launch.
pub proof fn no_launch_is_cut_short(start: Poll, run: [Change], count: Size) {
  require poll_rules.has_time_for_launch(start) and count <= run.size
  require every i, change in run { change.is_allowed(poll_after(start, run, i)) }

  spec end = poll_after(start, run, count)
  claim if end.go is some(go) and not go.is_withdrawn {
    every _, system in end.systems {
      system.answer() is :yes(span) and go.at + 1m * end.launch_minutes < span.until
    }
  }

  if count > 0 { no_launch_is_cut_short(start, run, count - 1) }
}

// The run's first change replaces a yes with a no, which still stands after `count` changes.
// Whatever those were, an Undo then gives the owner just what they had said, and comes within five
// minutes of that first change.
pub proof fn undo_gives_no_more(start: Poll, name: Str, yes: Reply, run: [Change], count: Size) {
  require start.systems.get(name)?.reply == yes and yes.answer is :yes(_) and 0 < count <= run.size
  require every i, change in run { change.is_logged(poll_after(start, run, i)) }
  require every i in 0..count { run[i].poll.systems.get(name)?.reply?.answer is some(:no) }

  claim if run[count - 1].poll.systems.get(name)?.replaced is some(kept) {
    yes.answer is :yes(span) and kept == ReplacedYes { span, note: yes.note, no_at: run[0].now }
  }

  claim if count < run.size
      and run[count].entry.event is :undid_no(system, _, _)
      and system == name {
    run[count].poll.systems.get(name)?.reply is some(reply)
      and (reply.answer, reply.note) == (yes.answer, yes.note)
      and run[count].now < run[0].now + 5m
  }

  if count > 1 { undo_gives_no_more(start, name, yes, run, count - 1) }
}
