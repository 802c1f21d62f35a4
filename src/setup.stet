// Opening a poll, with its systems and their owners.
import calls
import unicode
import server/backend { Tx, User }
import ../share/direction { isolated }
import ../share/launches { LaunchMinutes }
import ../share/wording
import ./access
import ./account
import ./name_checks
import ./model { Note, Poll, System, SystemName, Title }
import ./state { database, State }

// This is far more than a director can call by voice, and keeps a board quick to draw.
const max_systems = 40

pub data Teammate { key id: Text, name: Text, is_me: Bool }

// The people who can be given a system, by name.
export query teammates(user: User) -> List<Teammate> {
  active = database.members().list().items.filter(member => not member.disabled)
  active
    .map(member => Teammate {
      id: member.id,
      name: account.name_of(database.state(), member.id),
      is_me: access.is_self(user, member.id),
    })
    .sorted_by(teammate => unicode.name_key(teammate.name))
}

pub data Assignment { name: SystemName, owner_id: Text }

// Returns the new poll's id.
export mutation open(
  user: User,
  edit db: State,
  edit tx: Tx,
  title: Title,
  briefing: Note,
  systems: List<Assignment>,
  launch_minutes: LaunchMinutes = 0,
) -> Text {
  access.check_may_direct(user)
  check_none_open(db, user)
  if systems.is_empty() { fail calls.invalid("A poll needs at least one system.") }

  var poll = Poll { title, briefing, director_id: user.id, opened_at: tx.now, launch_minutes }
  for i, system in systems {
    invariant poll.go is none and poll.closing is none
    invariant poll.systems.size == i <= max_systems
    invariant every _, added in poll.systems {
      added == System { owner_id: added.owner_id, revision: 1 }
    }

    name = new_name(poll, system.name, field: "systems[{i}].name")
    check_on_team(tx, system.owner_id, field: "systems[{i}].owner_id")
    poll.put_system(name, system.owner_id, none, tx.now)
  }

  id = tx.new_id()
  if db.polls.has(id) { panic("a new id is never in use") }
  db.record(tx, id, poll, :opened)
  id
}

// There's one balloon, so a go in a second poll would get round a no in the first.
fn check_none_open(db: State, user: User) {
  claim succeeds == (every id: Text {
    if db.polls.row(id) is some(poll) { poll.closing is not none }
  })

  still_open = access.polls_newest_first(db, user).filter(it => it.1.closing is none)
  if not still_open.is_empty() {
    fail calls.invalid(wording.close_first(still_open.map(it => Text(it.1.title))))
  }
}

export mutation add_system(user: User, edit db: State, edit tx: Tx, id: Text, system: Assignment) {
  var poll = access.poll_to_direct(db, user, id)
  name = new_name(poll, system.name)
  check_on_team(tx, system.owner_id)
  poll.put_system(name, system.owner_id, none, tx.now)
  db.record(tx, id, poll, :added(name, system.owner_id))
}

// Returns the name under which the poll can take one more system.
fn new_name(poll: Poll, typed: Str, field: Str = "name") -> Text {
  claim if succeeds { not poll.systems.has(result) }

  name_checks.check_new(typed, field: field)
  name = Text(unicode.trim(typed))
  looks_taken = poll.systems.any((other, _) => name_checks.key(other) == name_checks.key(name))
  if poll.systems.has(name) or looks_taken {
    fail calls.invalid("This poll already has a system called {isolated(name)}.", field: field)
  }

  if name_checks.key(name).is_empty() { fail calls.invalid("Name the system.", field: field) }
  if poll.systems.size >= max_systems {
    fail calls.invalid("A poll can have at most {max_systems} systems.")
  }

  name
}

pub fn check_on_team(tx: Tx, owner_id: Str, field: Str = "owner_id") {
  if tx.members.get(owner_id)?.disabled != false {
    fail calls.invalid("Choose an owner who is on the team.", field: field)
  }
}
