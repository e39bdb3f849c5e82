// Closing an election, at its time or earlier, and counting its ballots.
import calls { Seen }
import server/backend { Staff, Tx }
import server/jobs
import server/private_rows
import server/store
import ../share/ballot { Ballot }
import ./access
import ./count
import ./record
import ./signing
import ./state {
  CastBallot, Entry, Event, database, Election, Outcome, PaperOutcome, RollKey, State,
}

const changed_meanwhile = "The roll or the closing time has just changed, so voting is still open."

// `revision` is that of the overview by which the officer decided.
export mutation close_early(
  staff: Staff,
  edit db: State,
  edit tx: Tx,
  id: Text,
  revision: Seen<Int>,
) {
  // The store's rules would hold if nobody could close early, so this says when an officer can.
  spec is_unused = (old db).ballots.count_in(:under(id)) == 0
  spec is_complete = every key: RollKey {
    if key.0 == id and (old db).roll.row(key) is not none { (old db).ballots.row(key) is not none }
  }

  claim succeeds
    == ((old db).elections.row(id)?.phase is some(:open(closes_at))
      and tx.now < closes_at
      and revision.value == (old db).record.count_in(:under(id))
      and (old db).paper_roll.count_in(:under(id)) == 0
      and (is_unused or is_complete))
  claim if succeeds { db.elections.row(id)?.phase is some(:closed(_)) }

  if access.election_to_run(db, staff, id, tx.now).phase is :draft {
    fail calls.invalid("Voting hasn't opened yet.")
  }

  revision.check_unchanged(db.record.count_under(id), message: changed_meanwhile)

  if db.has_paper_voters(id) {
    fail calls.invalid("Envelopes may be in the post, so voting can't be closed early.")
  }

  // Officers see who has voted, so one who could choose the moment could single a ballot out.
  missing = db.roll.all().under(id).keys().count(key => not db.ballots.has(key))
  if missing > 0 and db.ballots.count_under(id) > 0 {
    voters = missing.with_noun("voter hasn't", "voters haven't")
    fail calls.invalid("{voters} voted, so voting can't be closed early.")
  }

  close(edit db, tx, id)
}

// Runs until the server stops. It also closes those that came due while the server was down.
// An election that two officers have signed is due at once.
pub fn close_when_due() {
  jobs.when_due(database, db => db.elections.times(it => it.closes), close_if_over)
}

fn close_if_over(edit db: State, edit tx: Tx, id: Str) {
  saved = db.elections.get(id) else return
  if not saved.is_over(tx.now) { return }
  if saved.phase is :open(closes_at) and db.has_paper_voters(id) {
    db.elections.put(id, Election { ..saved, phase: :counting(closes_at) })
    record.add(edit db, tx, id, :began_paper_count)
  } else if saved.phase is :open(_) | :signed(_) {
    close(edit db, tx, id)
  }
}

// This reads every ballot, so it returns nothing, and saves only their totals.
pub fn close(edit db: State, tx: Tx, id: Str) {
  claim (old db).elections.row(id) is some(was)
    and db.elections.row(id) is some(closed)
    and identical(closed, Election { ..was, phase: closed.phase })
    and closed.phase is :closed(final)
    and count.is_right(final.count, closed.contest, db.ballots_in(id) + db.sheets_in(id))
    and match was.phase {
      :open(due) => final.closed_at == min(tx.now, due) and final.paper is none
      :signed(closed_at) => final.closed_at == closed_at
        and final.paper is some(paper)
        and paper.sheets == db.sheets.count_in(:under(id))
        and paper.spoiled == paper.sheets - db.sheets_in(id).size
        and paper.signers == signing.signers(old db, id)
      else => false
    }

  // All else that it saves is one line in the record, so no ballot gets out that way.
  spec line = (id, (old db).record.count_in(:under(id)))
  claim identical(db, State { ..old db, elections: db.elections, record: db.record })
  claim db.elections.differs_only_at((old db).elections, id)
  claim db.record.differs_only_at((old db).record, line)
  claim db.record.row(line) == Entry {
    at: tx.now,
    user_id: tx.user_id,
    event: match (old db).elections.row(id)?.phase {
      some(:open(due)) => if tx.now < due { :closed_early } else { :closed_on_time }
      else => :counted_with_paper
    },
  }

  // The lots are drawn afresh, so nobody can foresee them, and they tell nothing of a ballot.
  claim before count.of(_, _, drawn) { last Random.below(Int.max_value()) returned drawn }

  saved = db.elections.get(id) else panic("only an election that exists is closed")
  (closed_at, event) = match saved.phase {
    :open(closes_at) if tx.now < closes_at => (tx.now, Event.closed_early)
    :open(closes_at) => (closes_at, Event.closed_on_time)
    :signed(at) => (at, Event.counted_with_paper)
    else => panic("only an open or a signed election is closed")
  }

  var ballots = open_box(db, id)
  from_paper = counted_sheets(db, id)
  paper = if saved.phase is :signed(_) { paper_outcome(db, id, from_paper.size) } else { none }
  ballots.append(from_paper)

  seed = Random.below(Int.max_value())
  outcome = Outcome { closed_at, count: count.of(saved.contest, ballots, seed), paper }
  db.elections.put(id, Election { ..saved, phase: :closed(outcome) })
  record.add(edit db, tx, id, event)
}

fn paper_outcome(db: State, id: Str, unspoiled: Size) -> PaperOutcome {
  sheets = db.sheets.count_under(id)
  PaperOutcome { sheets, spoiled: sheets - unspoiled, signers: signing.signers(db, id) }
}

fn counted_sheets(db: State, id: Str) -> List<Ballot> {
  claim result == db.sheets_in(id)

  rows_of(db.sheets, id).filter_map(((_, sheet)) => sheet.counted)
}

fn open_box(db: State, id: Str) -> List<Ballot> {
  claim result == db.ballots_in(id)

  var ballots = List<Ballot>()
  rows = rows_of(db.ballots, id)
  for done, (_, sealed) in rows {
    invariant ballots == rows[..done].filter_map(((_, it)) => state.contents(it)?.ballot)

    cast = sealed.read(private_rows.read_as(sealed.owner)) else panic("that's its owner")
    ballots.push(cast.ballot)
  }

  ballots
}

// One election's rows. The walk and the filter have the same ones, both in the order of their keys,
// so they're equal.
fn rows_of<K: store.SavedKey, V: Copy + Owned>(
  table: store.Table<(Text, K), V>,
  id: Str,
) -> List<((Text, K), V)> {
  spec own = table.entries().filter(((key, _)) => key.0 == id)
  claim identical(result[..], own)

  rows = table.all().under(id).to_list()
  prove every row in rows { row.0.0 == id }
  prove every row in rows { identical(table.row(row.0), some(row.1)) }
  prove every row in rows { table.entries().has(row) }
  prove every row in rows { own.has(row) }
  prove every row in own { rows.map(it => it.0).has(row.0) }
  prove every row in own { rows.has(row) }
  prove rows.strictly_sorted((a, b) => a.0 < b.0)
  prove own.strictly_sorted((a, b) => a.0 < b.0)
  proof same_members_sorted(rows, own, (a, b) => a.0 < b.0)
  rows
}
