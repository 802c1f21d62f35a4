// The rule for taking back a no.
import server/saved_state { Tx }
import ../poll_rules
import ../state { State }

pub fn check(before: State, after: State, edit tx: Tx) {
  undo_is_exact_and_in_time = tx.keeps_rule(
    "Undo puts back the yes that was replaced, within five minutes",
    after.log.all_changes(before.log, ((id, _), _, next) => {
      next is some(entry) and poll_rules.undoes_rightly(entry, before.polls.get(id))
    }),
  )
  proved require undo_is_exact_and_in_time
}
