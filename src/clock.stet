// The time by the server's clock, which is the one that the rules go by.
import server/backend { Now, User }

export query read(_user: User, now: Now) -> Moment { now }
