// How a poll may change. `State.rules` holds every change to these. They're written apart from the
// mutations, so that one slip can't change both. They're grouped as the files in rules/ are.
//
// In each rule, `previous` is none for a poll that's being opened, and `next` for one that's being
// removed.
import server/saved_state { Tx }
import ../share/go_ends { GoEnd }
import ./model { Entry, Go, Poll, System }

// ## Polls

pub fn has_rightful_director(previous: Poll?, next: Poll?, user_id: Str, may_direct: Bool) -> Bool {
  next?.director_id == previous?.director_id or (may_direct and next?.director_id == user_id)
}

// With no systems, "everyone is ready" would be true of nobody.
pub fn has_systems(previous: Poll?, next: Poll?) -> Bool {
  size = next?.systems.size else return true
  1 <= size <= 40 or size == previous?.systems.size
}

pub fn drops_nothing(previous: Poll?, next: Poll?) -> Bool {
  earlier = previous else return true
  later = next else return false
  earlier.systems.all((name, _) => later.systems.has(name))
}

pub fn has_rightful_length(previous: Poll?, next: Poll?, user_id: Str, may_direct: Bool) -> Bool {
  (some(earlier), some(later)) = (previous, next) else return true
  later.launch_minutes == earlier.launch_minutes or (may_direct and earlier.director_id == user_id)
}

pub fn is_rightly_closed(previous: Poll?, next: Poll?, user_id: Str, may_direct: Bool) -> Bool {
  if previous?.closing is not none { return false }
  closing = next?.closing else return true
  may_direct
    and previous?.director_id == user_id
    and (closing.outcome is :scrubbed or previous?.go is not none)
}

// ## Answers

// A reply that appears, or takes another's place, is from whoever owned the system beforehand. A no
// can only be replaced, and `strikes_rightly` says who may take a yes off the board.
pub fn only_owners_answer(previous: Poll?, next: Poll?, user_id: Str) -> Bool {
  later = next else return true
  later.systems.all((name, system) => {
    earlier = system_in(previous, name) else return system.reply is none
    if system.reply == earlier.reply { return true }
    reply = system.reply else return earlier.answer() is :yes(_)
    earlier.owner_id == user_id and reply.author_id == user_id
  })
}

pub fn strikes_rightly(previous: Poll?, next: Poll?, tx: Tx) -> Bool {
  earlier = previous else return true
  earlier.systems.all((name, system) => {
    system.reply is none
      or system_in(next, name)?.reply is not none
      or system.owner_id == tx.user_id
      or tx.members.get(system.owner_id)?.disabled == true
  })
}

// A yes that has run out ended by itself, and the board mustn't come to give another reason.
pub fn keeps_yeses_that_ran_out(previous: Poll?, next: Poll?, user_id: Str, now: Moment) -> Bool {
  earlier = previous else return true
  earlier.systems.all((name, system) => {
    until = end_of_yes(system) else return true
    now < until
      or system.owner_id == user_id
      or (system_in(next, name) is some(kept)
        and kept.reply == system.reply
        and kept.is_struck == system.is_struck)
  })
}

// ## Handovers

// A system that gets a new owner doesn't bring a yes along.
pub fn has_rightful_owners(previous: Poll?, next: Poll?, user_id: Str, may_direct: Bool) -> Bool {
  later = next else return true
  is_director = may_direct and later.director_id == user_id
  later.systems.all((name, system) => {
    earlier = system_in(previous, name) else return is_director
    system.owner_id == earlier.owner_id
      or (system.answer() is not :yes(_)
        and (earlier.owner_id == user_id or (is_director and not is_spoken_for(earlier))))
  })
}

// Otherwise a director could give the answer that they want in a silent owner's place.
pub fn takes_no_system(previous: Poll?, next: Poll?, user_id: Str) -> Bool {
  later = next else return true
  later.systems.all((name, system) => {
    earlier = system_in(previous, name) else return true
    system.owner_id != user_id or earlier.owner_id == user_id
  })
}

// Nobody else can move a system that has an answer, so it mustn't go to someone who may never join.
pub fn strands_no_answer(previous: Poll?, next: Poll?, tx: Tx) -> Bool {
  later = next else return true
  later.systems.all((name, system) => {
    not is_spoken_for(system)
      or system_in(previous, name)?.owner_id == system.owner_id
      or tx.members.get(system.owner_id)?.invited != true
  })
}

// Otherwise one change could make an owner look silent, and the next could take their system.
pub fn forgets_no_answer(previous: Poll?, next: Poll?, user_id: Str) -> Bool {
  later = next else return true
  later.systems.all((name, system) => {
    earlier = system_in(previous, name) else return true
    is_spoken_for(system) or not is_spoken_for(earlier) or earlier.owner_id == user_id
  })
}

fn is_spoken_for(system: System) -> Bool { system.reply is not none or system.is_struck }

// ## Goes

pub fn has_rightful_go(
  previous: Poll?,
  next: Poll?,
  user_id: Str,
  may_direct: Bool,
  now: Moment,
) -> Bool {
  later = next else return true
  earlier = previous else return later.go is none
  if later.go == earlier.go { return true }
  if earlier.go is some(go)
      and not go.is_withdrawn
      and later.go is some(ended)
      and ended
        == Go { ..go, is_withdrawn: true, end: ended.end, launch_minutes: ended.launch_minutes } {
    return true
  }

  later.go == Go { at: now, director_id: user_id }
    and may_direct
    and earlier.director_id == user_id
    and is_inside_every_span(earlier, now)
    and is_inside_every_span(later, now)
}

// Otherwise a yes that follows a no, or one that has run out, would bring the old go back.
pub fn go_ends_at_a_break(previous: Poll?, next: Poll?, now: Moment) -> Bool {
  (some(earlier), some(later)) = (previous, next) else return true
  later.go?.is_withdrawn != false
    or later.systems.all((name, system) => earlier.systems.get(name) == system)
    or (is_inside_every_span(earlier, now) and is_inside_every_span(later, now))
}

// A change that touches the go, the systems or the length leaves no go without time for its launch.
pub fn leaves_time_for_launch(previous: Poll?, next: Poll?) -> Bool {
  later = next else return true
  has_time_for_launch(later)
    or (previous is some(earlier)
      and (later.go, later.launch_minutes) == (earlier.go, earlier.launch_minutes)
      and later.systems.all((name, system) => earlier.systems.get(name) == system))
}

// Whether every system's yes lasts beyond the due end of any go that isn't withdrawn.
pub fn has_time_for_launch(poll: Poll) -> Bool {
  go = poll.go else return true
  go.is_withdrawn or poll.systems.all((_, system) => {
    end_of_yes(system) is some(until) and go.at + 1m * poll.launch_minutes < until
  })
}

// A go that a change withdraws has either run out already, or ends with that change. It keeps the
// length that its launch had then.
pub fn saves_end_of_go(previous: Poll?, next: Poll?, now: Moment) -> Bool {
  (some(earlier), some(later)) = (previous, next) else return true
  if earlier.go?.is_withdrawn != false or later.go?.is_withdrawn != true { return true }
  if has_run_out(earlier, now) {
    is_first_end(later.go?.end, earlier) and later.go?.launch_minutes == earlier.launch_minutes
  } else {
    later.go?.end == GoEnd.withdrawn(now) and later.go?.launch_minutes == later.launch_minutes
  }
}

pub fn closes_with_end_of_go(previous: Poll?, next: Poll?, now: Moment) -> Bool {
  (some(earlier), some(closing)) = (previous, next?.closing) else return true
  go = earlier.go else return closing.go_end is none
  if go.is_withdrawn { return closing.go_end == (go.end else GoEnd.withdrawn(none)) }
  if has_run_out(earlier, now) {
    is_first_end(closing.go_end, earlier)
  } else {
    closing.go_end is none
  }
}

fn is_inside_every_span(poll: Poll, now: Moment) -> Bool {
  poll.systems.size > 0 and poll.systems.all((_, system) => {
    system.reply is some(reply) and reply.answer is :yes(span) and span.from <= now < span.until
  })
}

fn has_run_out(poll: Poll, now: Moment) -> Bool {
  poll.systems.any((_, system) => end_of_yes(system) is some(until) and until <= now)
}

// Whether `end` says that the go ran out just when the first of the poll's yeses did.
fn is_first_end(end: GoEnd?, poll: Poll) -> Bool {
  some(:ran_out(at)) = end else return false
  poll.systems.any((_, system) => end_of_yes(system) == at)
    and not poll.systems.any((_, system) => end_of_yes(system) is some(until) and until < at)
}

// ## Undo

// Only its log entry tells an Undo from a new yes. log_rules.stet says which yes a no remembers,
// and that the entry's yes is the one that's saved.
pub fn undoes_rightly(entry: Entry, previous: Poll?) -> Bool {
  :undid_no(name, span, note) = entry.event else return true
  system = system_in(previous, name) else return false
  replaced = system.replaced else return false
  system.answer() is :no
    and (span, note) == (replaced.span, replaced.note)
    and entry.at < replaced.no_at + 5m
    and entry.at < span.until
}

// ## Helpers for several subjects

fn end_of_yes(system: System) -> Moment? {
  if system.reply?.answer is some(:yes(span)) { span.until } else { none }
}

fn system_in(poll: Poll?, name: Str) -> System? { (try poll).systems.get(name) }
