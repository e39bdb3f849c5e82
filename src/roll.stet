// An election's roll, which has the email addresses of those who may vote online, and the staff
// numbers of those who vote on paper.
import calls
import fields
import text_search
import extra/data_table { Query, ServerPage }
import server/backend { Now, Staff, Tx }
import server/http
import server/members { Members }
import server/store
import ../share/election { Name }
import ../share/attempt { Attempt }
import ./access
import ./account { Account }
import ./record
import ./state { database, PaperKey, PaperVoter, RollKey, State }
import ./voter_input

pub type Status = no_account | not_voted | voted | on_paper | ticked_off

// The last two fields are for a voter who was added after opening. `added_by` is the officer's
// email address, or "" if an older version didn't save it.
pub data Voter {
  key address_or_number: Text,
  name: Text = "",
  status: Status = :no_account,
  is_disabled: Bool = false,
  added_at: Moment? = none,
  added_by: Text = "",
}

pub Voter is fields.Fields

// This can't take `db`, since it also reads the accounts.
export query list(
  request: http.Request,
  staff: Staff,
  id: Text,
  query: Query,
) -> ServerPage<Voter> {
  accounts = database.members()
  database.read(request, db => page(staff, db, accounts, id, query))
}

pub fn page(
  staff: Staff,
  db: State,
  accounts: Members,
  id: Str,
  query: Query,
) -> ServerPage<Voter> {
  (words, statuses) = (query.search_words(), query.filter_values("status"))
  (only_late, late_times) = (query.filter_values("added_at").has("late"), record.late_times(db, id))
  var found =
    access.roll(db, staff, id).map(((key, at)) => voter_at(db, accounts, key, at, late_times))
  found += access.paper_roll(db, staff, id).map(((key, saved)) => paper_voter_at(db, key, saved))
  found.retain(voter => not only_late or voter.added_at is not none)
  found.retain(voter => statuses.is_empty() or statuses.has(voter.status.name))
  found.retain(
    voter => words.all(word => text_search.contains("{voter.name} {voter.address_or_number}", word))
  )

  order = query.order("address")
  if order.field == "name" { found.sort_by(voter => text_search.fold(voter.name)) }
  if order.field == "status" { found.sort_by(voter => Int(voter.status)) }
  if order.field == "added_at" { found.sort_by(voter => voter.added_at else Moment.epoch()) }
  if order.field == "added_by" { found.sort_by(voter => voter.added_by[..]) }
  if order.is_descending { found.reverse() }
  query.page_of(found)
}

fn voter_at(
  db: State,
  accounts: Members,
  key: RollKey,
  added_at: Moment,
  late_times: Set<Moment>,
) -> Voter {
  Account { has_joined, name, is_disabled } = account.at_address(db, accounts, key.1)
  var voter = Voter { address_or_number: key.1, name, is_disabled }
  if has_joined {
    voter.status = if db.ballots.has(key) { :voted } else { :not_voted }
  }

  if db.ticks.has(key) { voter.status = :ticked_off }
  if db.added_by.get(key) is some(officer_id) {
    voter.added_at = added_at
    voter.added_by = address_of(db, officer_id)
  } else if late_times.has(added_at) {
    voter.added_at = added_at  // An older version added them, so only the time shows it.
  }

  voter
}

fn paper_voter_at(db: State, key: PaperKey, saved: PaperVoter) -> Voter {
  var voter = Voter { address_or_number: key.1, name: saved.name, status: :on_paper }
  if db.ticks.has(key) { voter.status = :ticked_off }
  if saved.added_by is some(officer_id) {
    voter.added_at = saved.added_at
    voter.added_by = address_of(db, officer_id)
  }

  voter
}

fn address_of(db: State, officer_id: Str) -> Text {
  db.addresses.get(officer_id) else panic("an account that was used stays")
}

// Returns how many of the addresses weren't on the roll already.
export mutation add(
  staff: Staff,
  edit db: State,
  edit tx: Tx,
  id: Text,
  pasted: Text,
  _attempt: Attempt? = none,  // so that the page doesn't take a new dialog for a retry
) -> Int {
  is_late = access.election_to_run(db, staff, id, tx.now).phase is not :draft
  added = enroll(edit db.roll, edit db.added_by, tx, id, voter_input.addresses(pasted), is_late)
  if added > 0 and is_late { record.add(edit db, tx, id, :added_voters(added)) }
  added
}

// This isn't handed the ballots, so the proof of their privacy needn't follow its loop.
fn enroll(
  edit roll: store.Table<RollKey, Moment>,
  edit added_by: store.Table<RollKey, Text>,
  tx: Tx,
  id: Str,
  addresses: [Text],
  is_late: Bool,
) -> Int {
  var added = 0
  for address in addresses {
    invariant added >= 0
      and roll.has_same_origin(old roll)
      and added_by.has_same_origin(old added_by)
    invariant every key: RollKey {
      if identical(roll.row(key), (old roll).row(key)) {
        identical(added_by.row(key), (old added_by).row(key))
      } else {
        key.0 == id
          and added > 0
          and (old roll).row(key) is none
          and roll.row(key) == tx.now
          and added_by.row(key) == if is_late { some(tx.user_id) } else { (old added_by).row(key) }
      }
    }

    if roll.has((id, address)) { continue }
    roll.insert((id, address), tx.now)
    if is_late { added_by.put((id, address), tx.user_id) }
    added += 1
  }

  added
}

// `pasted` has one voter to a line. Returns how many of them weren't on the roll already.
export mutation add_on_paper(
  staff: Staff,
  edit db: State,
  edit tx: Tx,
  id: Text,
  pasted: Text,
  _attempt: Attempt? = none,  // so that the page doesn't take a new dialog for a retry
) -> Int {
  is_late = access.election_to_run(db, staff, id, tx.now).phase is not :draft
  names = voter_input.new_paper_voters(db.paper_roll, id, pasted)
  if names.is_empty() { return 0 }
  enroll_on_paper(edit db.paper_roll, id, names, tx.now, if is_late { tx.user_id } else { none })
  if is_late { record.add(edit db, tx, id, :added_voters(names.size)) }
  names.size
}

fn enroll_on_paper(
  edit roll: store.Table<PaperKey, PaperVoter>,
  id: Str,
  names: Map<Text, Name>,
  added_at: Moment,
  added_by: Text?,
) {
  for number, name in names {
    invariant roll.has_same_origin(old roll)
    invariant every key: PaperKey {
      identical(roll.row(key), (old roll).row(key))
        or (key.0 == id
          and (old roll).row(key) is none
          and roll.row(key) is some(voter)
          and voter.added_at == added_at
          and voter.added_by == added_by)
    }

    roll.insert((id, number), PaperVoter { name, added_at, added_by })
  }
}

// This tries both halves of the roll, since no address can be mistaken for a staff number.
export mutation remove(
  staff: Staff,
  edit db: State,
  now: Now,
  id: Text,
  address_or_number: Text,
  _attempt: Attempt? = none,  // so that the page doesn't take a new press for a retry
) {
  if access.election_to_run(db, staff, id, now).phase is not :draft {
    fail calls.forbidden("Voting has opened, so nobody can be taken off the roll.")
  }

  key: RollKey = (id, address_or_number.lower_ascii())
  if db.ballots.has(key) { panic("nobody can have voted in a draft") }
  db.roll.remove(key)
  db.paper_roll.remove((id, voter_input.staff_number(address_or_number)))
}
