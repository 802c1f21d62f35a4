// Who may see and do what. Queries and mutations get their polls from these functions, and don't
// test the user themselves.
import calls
import server/backend { User }
import ../share/direction { isolated }
import ./account
import ./model { Entry, Poll, System }
import ./roles { Role }
import ./state { State }

// Everyone who has an account was invited to the team, so they may all see every poll.
pub fn polls_newest_first(db: State, _user: User) -> List<(Text, Poll)> {
  claim every it in result { db.polls.row(it.0) is some(saved) and identical(saved, it.1) }
  claim every id: Text {
    if db.polls.row(id) is not none {
      any it in result { it.0 == id }
    }
  }

  db.polls.all().reversed().to_list()
}

pub fn poll(db: State, _user: User, id: Str) -> Poll {
  db.polls.get(id) else fail calls.not_found("There's no such poll.")
}

// Each entry comes with its number.
pub fn log_newest_first(
  db: State,
  user: User,
  id: Str,
  before: Int?,
  limit: Size,
) -> List<(Int, Entry)> {
  _ = poll(db, user, id)
  end = (id, before else Int.max_value())
  db.log.all()
    .under(id)
    .before(end)
    .reversed()
    .limit(limit)
    .to_list()
    .map(((key, entry)) => (key.1, entry))
}

fn open_poll(db: State, user: User, id: Str) -> Poll {
  found = poll(db, user, id)
  if found.closing is some(closing) {
    fail calls.invalid(
      "That wasn't saved, because this poll has been closed as {closing.outcome.name}."
    )
  }

  found
}

pub fn may_direct(user: User) -> Bool { user.role >= Role.director.rank() }

pub fn check_may_direct(user: User) {
  if not may_direct(user) { fail calls.forbidden("Only a flight director can do that.") }
}

pub fn is_self(user: User, person_id: Str) -> Bool { person_id == user.id }

pub fn owns(user: User, system: System) -> Bool { system.owner_id == user.id }

pub fn poll_to_answer(db: State, user: User, id: Str, name: Str) -> Poll {
  found = open_poll(db, user, id)
  system = found.system(name)
  if not owns(user, system) {
    fail calls.forbidden(
      "Only {isolated(account.name_of(db, system.owner_id))} can answer for {isolated(name)}."
    )
  }

  found
}

pub fn directs(user: User, directed: Poll) -> Bool {
  may_direct(user) and directed.director_id == user.id
}

pub fn poll_to_direct(db: State, user: User, id: Str) -> Poll {
  check_may_direct(user)
  found = open_poll(db, user, id)
  if not directs(user, found) {
    fail calls.forbidden(
      "{isolated(account.name_of(db, found.director_id))} is directing this poll, so only they can do that."
    )
  }

  found
}

pub fn poll_to_take_over(db: State, user: User, id: Str) -> Poll {
  check_may_direct(user)
  open_poll(db, user, id)
}

// The director can replace an owner who is silent, but can't shop around for a better answer, even
// by disabling the owner first.
pub fn may_hand_over(user: User, within: Poll, system: System) -> Bool {
  within.closing is none and (owns(user, system) or (directs(user, within) and system.is_silent()))
}

pub fn poll_to_hand_over(db: State, user: User, id: Str, name: Str, to_id: Str) -> Poll {
  found = open_poll(db, user, id)
  system = found.system(name)
  if not may_hand_over(user, found, system) {
    owner = account.name_of(db, system.owner_id)
    if system.is_struck {
      fail calls.forbidden(
        "Only {isolated(owner)} can hand over {isolated(name)}, because they had answered for it before their account was disabled."
      )
    }

    fail calls.forbidden(
      "Only {isolated(owner)} can hand over {isolated(name)}, or else the director while it has no answer."
    )
  }

  if is_self(user, to_id) and not owns(user, system) {
    fail calls.forbidden(
      "You can't take {isolated(name)} yourself. Choose someone else, or ask {isolated(account.name_of(db, system.owner_id))} to hand it to you."
    )
  }

  found
}

// Returns the id of whoever moved this system from the user, unless they last gave it up
// themselves.
pub fn replaced_by(db: State, user: User, id: Str, name: Str) -> Text? {
  handovers = db.log.all_with_key(it => it.handovers, (id, name, user.id))
  author_id = copy (try handovers.reversed().limit(1).values().first()).author_id
  if is_self(user, author_id) { none } else { author_id }
}
