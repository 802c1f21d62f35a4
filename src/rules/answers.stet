// The rules for who may give an answer, and who may take one off the board.
import server/saved_state { Tx }
import ../poll_rules
import ../state { State }

pub fn check(before: State, after: State, edit tx: Tx) {
  only_owners_answer = tx.keeps_rule(
    "only a system's owner answers for it",
    after.polls.all_changes(before.polls, (_, previous, next) => {
      poll_rules.only_owners_answer(previous, next, tx.user_id)
    }),
  )
  proved require only_owners_answer

  only_disabled_are_struck = tx.keeps_rule(
    "only a disabled owner's yes is struck by someone else",
    after.polls.all_changes(before.polls, (_, previous, next) => {
      poll_rules.strikes_rightly(previous, next, tx)
    }),
  )
  proved require only_disabled_are_struck

  yeses_that_ran_out_stay = tx.keeps_rule(
    "only its owner replaces a yes that has run out",
    after.polls.all_changes(before.polls, (_, previous, next) => {
      poll_rules.keeps_yeses_that_ran_out(previous, next, tx.user_id, tx.now)
    }),
  )
  proved require yeses_that_ran_out_stay
}
