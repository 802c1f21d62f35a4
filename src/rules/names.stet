// The rules for the names of people and systems. These are checked as the server runs, and aren't
// proved.
import server/saved_state { Tx }
import ../name_checks
import ../state { State }

pub fn check(before: State, after: State, edit tx: Tx, may_direct: Bool) {
  only_own_name =
    after.names.all_changes(before.names, (member_id, _, _) => member_id == tx.user_id)
  tx.guard_rule("only a director can set someone else's name", only_own_name or may_direct)

  names_differ = after.names.all_new_values(
    before.names,
    name => name_checks.key(name),
    key => {
      after.names.all().values().count(other => name_checks.key(other) == key) == 1
    },
  )

  tx.guard_rule("no two people have the same name", names_differ)

  plain_people = after.names.all_changes(before.names, (_, previous, next) => {
    previous == next or name_checks.fault(next else "") is none
  })

  plain_systems = after.polls.all_changes(before.polls, (_, previous, next) => {
    poll = next else return true
    poll.systems.all(
      (name, _) => previous?.systems.has(name) == true or name_checks.fault(name) is none
    )
  })

  tx.guard_rule("no new name has a misleading character", plain_people and plain_systems)

  // Polls and logs save ids, so a new name would change what they say.
  record_stands = after.names.all_changes(before.names, (member_id, previous, next) => {
    previous is none or previous == next or not after.is_on_record(member_id)
  })

  tx.guard_rule("a name that's on record never changes", record_stands)
}
