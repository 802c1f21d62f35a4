// What the rules add up to over many changes. Each rule is about a single change, and a run of
// changes that were all allowed could still get round an owner.
import ./model { Poll, System }
import ./poll_rules

// Someone changes a poll, and leaves it as `poll`.
pub data Change { user_id: Text, may_direct: Bool, now: Moment, poll: Poll }

// `State.rules` holds every change to each of these.
spec fn Change.is_allowed(self, earlier: Poll) -> Bool {
  poll_rules.drops_nothing(earlier, @poll)
    and poll_rules.only_owners_answer(earlier, @poll, @user_id)
    and poll_rules.has_rightful_owners(earlier, @poll, @user_id, @may_direct)
    and poll_rules.takes_no_system(earlier, @poll, @user_id)
    and poll_rules.forgets_no_answer(earlier, @poll, @user_id)
    and poll_rules.has_rightful_go(earlier, @poll, @user_id, @may_direct, @now)
    and poll_rules.leaves_time_for_launch(earlier, @poll)
}

spec fn poll_after(start: Poll, run: [Change], count: Int) -> Poll {
  if 0 < count <= run.size { run[count - 1].poll } else { start }
}

// Once an owner has answered, then whatever everyone else does, the system stays theirs. Nobody
// lifts their no, and no go is recorded at a time for which they didn't say yes.
pub proof fn no_way_round(start: Poll, name: Str, answered: System, run: [Change], count: Size) {
  require start.systems.get(name) == answered and answered.reply is not none and count <= run.size
  require every i, change in run {
    change.user_id != answered.owner_id and change.is_allowed(poll_after(start, run, i))
  }

  spec end = poll_after(start, run, count)
  claim end.systems.get(name) is some(system)
    and system.owner_id == answered.owner_id
    and (system.reply == answered.reply
      or (answered.answer() is :yes(_) and system.reply is none and system.is_struck))
  claim if end.go is some(go) and not go.is_withdrawn and end.go != start.go {
    answered.answer() is :yes(span) and span.from <= go.at < span.until
  }

  if count > 0 { no_way_round(start, name, answered, run, count - 1) }
}

// Whatever one person does by themselves, as director or not, they never get to answer for a system
// that was someone else's, even if its owner is silent.
pub proof fn nobody_stands_in(start: Poll, name: Str, user_id: Str, run: [Change], count: Size) {
  require start.systems.get(name) is some(first) and first.owner_id != user_id
  require count <= run.size
  require every i, change in run {
    change.user_id == user_id and change.is_allowed(poll_after(start, run, i))
  }

  claim poll_after(start, run, count).systems.get(name) is some(system)
    and system.owner_id != user_id
    and (system.reply is none or system.reply == start.systems.get(name)?.reply)

  if count > 0 { nobody_stands_in(start, name, user_id, run, count - 1) }
}

// A poll starts with no go. Whatever anyone then does, no go stands with a yes that runs out during
// its launch.
pub proof fn no_launch_is_cut_short(start: Poll, run: [Change], count: Size) {
  require poll_rules.has_time_for_launch(start) and count <= run.size
  require every i, change in run { change.is_allowed(poll_after(start, run, i)) }

  spec end = poll_after(start, run, count)
  claim if end.go is some(go) and not go.is_withdrawn {
    every _, system in end.systems {
      system.answer() is :yes(span) and go.at + 1m * end.launch_minutes < span.until
    }
  }

  if count > 0 { no_launch_is_cut_short(start, run, count - 1) }
}
