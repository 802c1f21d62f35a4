// The server's clock, which decides whether a go is allowed.
import server/backend { Now, User }

export query now(_user: User, now: Now) -> Moment { now }
