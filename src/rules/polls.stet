// The rules for opening, directing and closing a poll.
import server/saved_state { Tx }
import ../poll_rules
import ../state { State }

pub fn check(before: State, after: State, edit tx: Tx, may_direct: Bool) {
  only_directors_take_charge = tx.keeps_rule(
    "only a flight director takes charge of a poll",
    after.polls.all_changes(before.polls, (_, previous, next) => {
      poll_rules.has_rightful_director(previous, next, tx.user_id, may_direct)
    }),
  )
  proved require only_directors_take_charge

  opens_alone = tx.keeps_rule(
    "no poll is opened while another is open",
    after.polls.all_changes(before.polls, (id, previous, _) => {
      // An earlier build may have left several open, so this only tests a poll as it's opened.
      previous is not none or after.polls.all()
        .keys()
        .all(other => { other == id or after.polls.get(other)?.closing is not none })
    }),
  )
  proved require opens_alone

  has_1_to_40_systems = tx.keeps_rule(
    "a poll has 1 to 40 systems",
    after.polls.all_changes(before.polls, (_, previous, next) => {
      poll_rules.has_systems(previous, next)
    }),
  )
  proved require has_1_to_40_systems

  nothing_is_dropped = tx.keeps_rule(
    "no poll or system is ever dropped",
    after.polls.all_changes(before.polls, (_, previous, next) => {
      poll_rules.drops_nothing(previous, next)
    }),
  )
  proved require nothing_is_dropped

  only_director_sets_length = tx.keeps_rule(
    "only the director changes the launch length",
    after.polls.all_changes(before.polls, (_, previous, next) => {
      poll_rules.has_rightful_length(previous, next, tx.user_id, may_direct)
    }),
  )
  proved require only_director_sets_length

  is_rightly_closed = tx.keeps_rule(
    "only the director closes a poll, and it then never changes",
    after.polls.all_changes(before.polls, (_, previous, next) => {
      poll_rules.is_rightly_closed(previous, next, tx.user_id, may_direct)
    }),
  )
  proved require is_rightly_closed
}
