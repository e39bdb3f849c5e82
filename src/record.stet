// An election's record, in which its voters can read what officers have done since it opened.
import server/backend { Tx, User }
import ./access
import ./account
import ./state { Entry, State }

pub type Event = state.Event

// `officer` is "" for what the server did by itself.
pub data ShownEntry { at: Moment, officer: Text, event: Event }

export query list(user: User, db: State, id: Text) -> List<ShownEntry> {
  claim succeeds == access.is_shown_to(db, user, id)

  access.record(db, user, id).map(entry => ShownEntry {
    at: entry.at,
    officer: account.name_of(db, entry.user_id),
    event: entry.event,
  })
}

pub fn add(edit db: State, tx: Tx, id: Str, event: Event) {
  db.record.insert((id, db.record.count_under(id)), Entry {
    at: tx.now,
    user_id: tx.user_id,
    event,
  })
}
