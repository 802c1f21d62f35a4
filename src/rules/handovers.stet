// The rules for how a system changes hands, which leave no way round its owner's answer.
import server/saved_state { Tx }
import ../poll_rules
import ../state { State }

pub fn check(before: State, after: State, edit tx: Tx, may_direct: Bool) {
  owners_are_rightful = tx.keeps_rule(
    "only its owner hands over a system that has an answer",
    after.polls.all_changes(before.polls, (_, previous, next) => {
      poll_rules.has_rightful_owners(previous, next, tx.user_id, may_direct)
    }),
  )
  proved require owners_are_rightful

  no_system_is_taken = tx.keeps_rule(
    "nobody makes someone else's system their own",
    after.polls.all_changes(before.polls, (_, previous, next) => {
      poll_rules.takes_no_system(previous, next, tx.user_id)
    }),
  )
  proved require no_system_is_taken

  no_answer_is_stranded = tx.keeps_rule(
    "an answer only passes to someone who has joined",
    after.polls.all_changes(before.polls, (_, previous, next) => {
      poll_rules.strands_no_answer(previous, next, tx)
    }),
  )
  proved require no_answer_is_stranded

  no_owner_is_silenced = tx.keeps_rule(
    "nobody else makes an owner look silent",
    after.polls.all_changes(before.polls, (_, previous, next) => {
      poll_rules.forgets_no_answer(previous, next, tx.user_id)
    }),
  )
  proved require no_owner_is_silenced
}
