// Who may see and do what. Queries and mutations get their polls from these functions, and don't
// test the user themselves.
import server/backend { User }
import ./state { Poll, State }

// Everyone who has an account was invited to the team, so they may all see every poll.
pub fn polls_newest_first(db: State, _user: User) -> List<(Text, Poll)> {
  db.polls.all().reversed().map(row => (row.key(), row.value()))
}
