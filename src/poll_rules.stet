// How a poll may change. `State.rules` holds every change to these. They're written apart from the
// mutations, so that one slip can't change both.
import ./model { Poll, System }

// In each rule, `previous` is none for a poll that's being opened, and `next` for one that's being
// removed.
pub fn drops_nothing(previous: Poll?, next: Poll?) -> Bool {
  earlier = previous else return true
  later = next else return false
  earlier.systems.all((name, _) => later.systems.has(name))
}

pub fn has_rightful_director(previous: Poll?, next: Poll?, user_id: Str, may_direct: Bool) -> Bool {
  next?.director_id == previous?.director_id or (may_direct and next?.director_id == user_id)
}

// A reply that appears, or takes another's place, is from whoever owned the system beforehand.
pub fn only_owners_answer(previous: Poll?, next: Poll?, user_id: Str) -> Bool {
  later = next else return true
  later.systems.all((name, system) => {
    earlier = system_in(previous, name)
    system.reply == earlier?.reply
      or (earlier?.owner_id == user_id and system.reply?.author_id == user_id)
  })
}

fn system_in(poll: Poll?, name: Str) -> System? { (try poll).systems.get(name) }
