// An election's record, in which its voters can read what officers have done since it opened.
import server/backend { Tx, User }
import ./access
import ./account
import ./state { Entry, State }

pub type Event = state.Event

// `officer` is "" for what the server did by itself.
pub data ShownEntry { at: Moment, officer: Text, event: Event }

export query list(user: User, db: State, id: Text) -> List<ShownEntry> {
  claim succeeds == access.is_shown_to(db, user, id)

  access.record(db, user, id).map(entry => ShownEntry {
    at: entry.at,
    officer: account.name_of(db, entry.user_id),
    event: entry.event,
  })
}

pub fn add(edit db: State, tx: Tx, id: Str, event: Event) {
  db.record.insert((id, db.record.count_under(id)), Entry {
    at: tx.now,
    user_id: tx.user_id,
    event,
  })
}

// The times at which voters were added after opening. It leaves out the opening's own, which a
// draft's voters may share.
pub fn late_times(db: State, id: Str) -> Set<Moment> {
  lines = db.record.all().under(id).values()
  additions = lines.filter(line => line.event is :added_voters(_) and line.at != lines[0].at)
  Set.of(additions.map(line => line.at))
}
