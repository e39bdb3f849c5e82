// Opening the vote, and giving it more time.
import calls { Seen }
import server/backend { Staff, Tx }
import ../share/election { Contest }
import ./access
import ./record
import ./state { Election, State }

export mutation open(
  staff: Staff,
  edit db: State,
  edit tx: Tx,
  id: Text,
  seen: Seen<Contest>,
  closes_at: Moment,
) {
  saved = access.election_to_prepare(db, staff, id)
  seen.check_unchanged(saved.contest)
  if saved.contest.lists.is_empty() { fail calls.invalid("Enter at least one list first.") }
  if db.roll_size(id) == 0 {
    fail calls.invalid("Put at least one voter on the roll first.")
  }

  check_closing_time(closes_at, tx.now)
  db.elections.put(id, Election { ..saved, phase: :open(closes_at) })
  record.add(edit db, tx, id, :opened(db.roll_size(id), closes_at))
}

export mutation extend(staff: Staff, edit db: State, edit tx: Tx, id: Text, closes_at: Moment) {
  // The store's rules would hold if every extension were refused, so this says which aren't.
  claim succeeds
    == ((old db).elections.row(id)?.phase is some(:open(was))
      and tx.now < was < closes_at <= tx.now + 24h * 366)
  claim if succeeds { db.elections.row(id)?.phase == some(:open(closes_at)) }

  saved = access.election_to_run(db, staff, id, tx.now)
  :open(announced) = saved.phase else fail calls.invalid("Voting hasn't opened yet.")
  if closes_at <= announced {
    fail calls.invalid("Choose a time after the present closing time.")
  }

  check_closing_time(closes_at, tx.now)
  db.elections.put(id, Election { ..saved, phase: :open(closes_at) })
  record.add(edit db, tx, id, :extended(closes_at))
}

fn check_closing_time(closes_at: Moment, now: Moment) {
  if closes_at <= now { fail calls.invalid("That time has already passed.") }
  if closes_at > now + 24h * 366 { fail calls.invalid("Voting has to close within a year.") }
}
