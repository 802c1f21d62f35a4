// Changes of shift: a system gets a new owner, or a poll a new director.
import calls { Seen }
import server/backend { Tx, User }
import ../share/direction { isolated }
import ./access
import ./setup
import ./state { State }

// A yes is one person's word, so it doesn't pass to the new owner. A no does, until they answer.
// `seen` is the system's revision.
export mutation hand_over(
  user: User,
  edit db: State,
  edit tx: Tx,
  id: Text,
  name: Text,
  seen: Seen<Int>,
  owner_id: Text,
) {
  var poll = access.poll_to_hand_over(db, user, id, name, owner_id)
  system = poll.system(name)
  seen.check_unchanged(system.revision)
  setup.check_on_team(tx, owner_id)
  if owner_id == system.owner_id {
    fail calls.invalid("They already own {isolated(name)}.", field: "owner_id")
  }

  if system.answer() is :no and tx.members.get(owner_id)?.invited == true {
    fail calls.invalid(
      "They haven't accepted their invitation yet, so they couldn't lift the no.",
      field: "owner_id",
    )
  }

  poll.put_system(name, owner_id, if system.answer() is :no { system.reply } else { none }, tx.now)
  db.record(tx, id, poll, :handed_over(name, owner_id))
}

// This doesn't need the last director's consent, since they may be asleep or have left.
export mutation take_over(user: User, edit db: State, edit tx: Tx, id: Text) {
  var poll = access.poll_to_take_over(db, user, id)
  if poll.director_id == user.id { return }
  poll.director_id = user.id
  db.record(tx, id, poll, :took_over)
}
