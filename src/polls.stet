// The list of polls.
import server/backend { User }
import ./access
import ./account
import ./state { State }

pub data Summary { key id: Text, title: Text, director: Text }

export query list(user: User, db: State) -> List<Summary> {
  access.polls_newest_first(db, user).map(((id, poll)) => Summary {
    id,
    title: poll.title,
    director: account.name_of(db, poll.director_id),
  })
}
