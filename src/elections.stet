// Listing elections, and preparing one.
import codec
import server/backend { Now, Staff, User }
import ../share/election { Details }
import ./access
import ./state { Election, State }

pub data Summary { key id: Text, details: Details }

export query list(user: User, db: State) -> List<Summary> {
  access.elections(db, user).map(((id, saved)) => Summary { id, details: saved.details })
}

export mutation create(_: Staff, edit db: State, now: Now, details: Details) -> Text {
  // The store's own ids have a counter, which would tell of elections that a member can't see.
  id = codec.hex(Random.bytes(12))
  db.elections.insert(id, Election { details, created_at: now })
  id
}
