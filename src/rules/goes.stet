// The rules for recording a go, and for how one ends.
import server/saved_state { Tx }
import ../poll_rules
import ../state { State }

pub fn check(before: State, after: State, edit tx: Tx, may_direct: Bool) {
  go_is_rightful = tx.keeps_rule(
    "only the director records a go, and only while all are ready",
    after.polls.all_changes(before.polls, (_, previous, next) => {
      poll_rules.has_rightful_go(previous, next, tx.user_id, may_direct, tx.now)
    }),
  )
  proved require go_is_rightful

  go_ends_at_a_break = tx.keeps_rule(
    "a go doesn't outlast a break in readiness",
    after.polls.all_changes(before.polls, (_, previous, next) => {
      poll_rules.go_ends_at_a_break(previous, next, tx.now)
    }),
  )
  proved require go_ends_at_a_break

  yeses_outlast_launch = tx.keeps_rule(
    "every yes outlasts the launch of a go that stands",
    after.polls.all_changes(before.polls, (_, previous, next) => {
      poll_rules.leaves_time_for_launch(previous, next)
    }),
  )
  proved require yeses_outlast_launch

  end_of_go_is_saved = tx.keeps_rule(
    "a withdrawn go says when and how it ended",
    after.polls.all_changes(before.polls, (_, previous, next) => {
      poll_rules.saves_end_of_go(previous, next, tx.now)
    }),
  )
  proved require end_of_go_is_saved

  closing_has_end_of_go = tx.keeps_rule(
    "a closing says that the last go had ended, just if it had",
    after.polls.all_changes(before.polls, (_, previous, next) => {
      poll_rules.closes_with_end_of_go(previous, next, tx.now)
    }),
  )
  proved require closing_has_end_of_go
}
