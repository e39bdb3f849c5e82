// An election's record, in which its voters can read what officers have done since it opened.
import server/backend { Tx, User }
import server/store
import ./access
import ./account
import ./roles { Role }
import ./state { Entry, State }

pub type Event = state.Event

// `officer` is "" for what the server did by itself. `voter` is whose account the line is about.
pub data ShownEntry { at: Moment, officer: Text, event: Event, voter: Text? }

export query list(user: User, db: State, id: Text) -> List<ShownEntry> {
  claim succeeds == access.is_shown_to(db, user, id)
  claim if succeeds and user.role < Role.officer.rank() {
    every shown in result { shown.voter is none }
  }

  access.record(db, user, id).map(entry => ShownEntry {
    at: entry.at,
    officer: account.name_of(db, entry.user_id),
    event: entry.event,
    voter: entry.voter,
  })
}

pub fn add(edit db: State, tx: Tx, id: Str, event: Event) {
  db.record.insert((id, db.record.count_under(id)), Entry {
    at: tx.now,
    user_id: tx.user_id,
    event,
  })
}

// This isn't handed the ballots, so the proof of their privacy needn't follow its loop.
pub fn add_to_each(edit record: store.Table<(Text, Int), Entry>, ids: [Text], entry: Entry) {
  proved require ids.strictly_sorted((a, b) => a < b)

  for done, id in ids {
    invariant record.has_same_origin(old record)
    invariant every key: (Text, Int) {
      if (old record).row(key) is not none { identical(record.row(key), (old record).row(key)) }
    }

    invariant every other: Text {
      spec lines = (old record).count_in(:under(other))
      if ids[..done].has(other) {
        record.count_in(:under(other)) == lines + 1
          and 0 <= lines <= Int.max_value()
          and record.row((other, lines)) == entry
      } else {
        record.count_in(:under(other)) == lines
      }
    }

    record.insert((id, record.count_under(id)), entry)
  }
}

// The times at which voters were added after opening. It leaves out the opening's own, which a
// draft's voters may share.
pub fn late_times(db: State, id: Str) -> Set<Moment> {
  lines = db.record.all().under(id).values()
  additions = lines.filter(line => line.event is :added_voters(_) and line.at != lines[0].at)
  Set.of(additions.map(line => line.at))
}
