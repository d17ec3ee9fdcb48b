// The puzzles that there are to play.
import time { Date }
import server/backend { Now, User }
import ./access
import ./state { State }

export query list(_user: User, db: State, now: Now) -> List<Date> { access.open_dates(db, now) }
