// Who may see and do what. Queries and mutations get their rows from these functions, and don't
// test the user themselves. An export that takes `Staff` is only for officers and admins.
import calls
import server/backend { Staff, User }
import server/private_rows { Private }
import ../share/election { Contest }
import ./roles { Role }
import ./state {
  CastBallot, Election, Entry, PaperKey, PaperVoter, RollKey, Sheet, SheetKey, State, TickKey,
}

pub fn is_officer(user: User) -> Bool { user.role >= Role.officer.rank() }

// ## Elections

// The user's place on an election's roll, if they have one.
fn roll_key(db: State, user_id: Str, id: Str) -> RollKey? {
  key: RollKey = (id, try db.addresses.get(user_id))
  if db.roll.has(key) { key } else { none }
}

fn may_see(db: State, user: User, id: Str, saved: Election) -> Bool {
  is_officer(user) or (saved.phase is not :draft and roll_key(db, user.id, id) is not none)
}

// Who sees an election, as NOTES.md says it. It shares no helper with the code that it judges.
pub spec fn is_shown_to(db: State, user: User, id: Str) -> Bool {
  saved = db.elections.row(id) else return false
  user.role >= Role.officer.rank()
    or (saved.phase is not :draft
      and db.addresses.row(user.id) is some(address)
      and db.roll.row((id, address)) is not none)
}

// The elections that the user may see, by id, with the newest first.
pub fn elections(db: State, user: User) -> List<(Text, Election)> {
  claim every (id, _) in result { is_shown_to(db, user, id) }
  claim every row in db.elections.entries() {
    if is_shown_to(db, user, row.0) { result.has(row) }
  }

  var visible = db.elections.all().to_list().filter(((id, saved)) => may_see(db, user, id, saved))
  visible.sort_by(((_, election)) => -election.created_at.ms())
  visible
}

// This is the same whether an election is hidden or doesn't exist.
const no_such_election = "There's no such election, or you aren't on its roll."

pub fn election_to_see(db: State, user: User, id: Str) -> Election {
  claim succeeds == is_shown_to(db, user, id)

  if db.elections.get(id) is some(saved) and may_see(db, user, id, saved) { return saved }
  fail calls.not_found(no_such_election)
}

pub fn election_to_prepare(db: State, _: Staff, id: Str) -> Election {
  saved = db.elections.get(id) else fail calls.not_found("That election has been deleted.")
  if saved.phase is not :draft {
    fail calls.forbidden("Voting has opened, so this can no longer be changed.")
  }

  saved
}

pub fn election_to_run(db: State, _: Staff, id: Str, now: Moment) -> Election {
  saved = db.elections.get(id) else fail calls.not_found("That election has been deleted.")
  if saved.is_over(now) { fail calls.forbidden("Voting has closed.") }
  saved
}

pub fn election_to_count(db: State, _: Staff, id: Str) -> Election {
  saved = db.elections.get(id) else fail calls.not_found("That election has been deleted.")
  match saved.phase {
    :draft | :open(_) => fail calls.forbidden("The paper count only begins at the closing time.")
    :counting(_) => saved
    :signed(_) | :closed(_) =>
      fail calls.forbidden("The count is final, so this can no longer be changed.")
  }
}

// An election's roll in the order of its addresses, with when each was added.
pub fn roll(db: State, _: Staff, id: Str) -> List<(RollKey, Moment)> {
  db.roll.all().under(id).to_list()
}

// Its paper voters, in the order of their numbers.
pub fn paper_roll(db: State, _: Staff, id: Str) -> List<(PaperKey, PaperVoter)> {
  db.paper_roll.all().under(id).to_list()
}

// Those of its addresses that are ticked off, in order.
pub fn ticked_addresses(db: State, _: Staff, id: Str) -> List<TickKey> {
  db.ticks.all().under(id).keys().filter(key => db.roll.has(key))
}

pub fn sheet(db: State, _: Staff, key: SheetKey) -> Sheet {
  db.sheets.get(key)
    else fail calls.not_found("There's no sheet {key.1}. It may have been deleted.")
}

// Only an officer is told whose account a line is about.
pub fn record(db: State, user: User, id: Str) -> List<Entry> {
  _ = election_to_see(db, user, id)
  entries = db.record.all().under(id).values()
  if is_officer(user) { entries } else { entries.map(entry => Entry { ..entry, voter: none }) }
}

// ## Ballots

pub spec fn may_vote(db: State, user_id: Str, id: Str, now: Moment) -> Bool {
  db.addresses.get(user_id) is some(address)
    and db.roll.has((id, address))
    and db.elections.get(id)?.phase is some(:open(closes_at))
    and now < closes_at
    and (db.ballots.row((id, address)) is none or db.ballots.row((id, address))?.owner == user_id)
}

// Returns where the user's ballot goes, and what they're choosing from.
pub fn place_to_vote(db: State, user_id: Str, id: Str, now: Moment) -> (RollKey, Contest) {
  // The store's rules would all hold if every voter were turned away, so this says exactly who
  // isn't.
  claim succeeds == may_vote(db, user_id, id, now)

  key = roll_key(db, user_id, id) else fail calls.not_found(no_such_election)
  saved = db.elections.get(id) else fail calls.not_found(no_such_election)
  if saved.phase is :draft { fail calls.not_found(no_such_election) }
  if saved.is_over(now) {
    fail calls.forbidden("Voting has closed, so this ballot wasn't counted.")
  }

  // No address can pass from a voter to another account today, but that would change if accounts
  // could be deleted or renamed.
  if db.ballots.read(key, sealed => sealed.owner != user_id) == true {
    fail calls.forbidden("Another account has already voted with this address.")
  }

  (key, saved.contest)
}

pub type Participation = not_on_roll | not_voted | voted

pub fn participation(db: State, user: User, id: Str) -> Participation {
  key = roll_key(db, user.id, id) else return :not_on_roll
  if db.ballots.has(key) { :voted } else { :not_voted }
}

pub fn own_ballot(db: State, user: User, id: Str) -> CastBallot? {
  unseal(user, try db.ballots.get(try roll_key(db, user.id, id)))
}

// This is a query's only way to look inside a ballot, as main.stet claims.
pub fn unseal(user: User, sealed: Private<CastBallot>) -> CastBallot? {
  claim if result is not none { sealed.owner == user.id }

  copy try sealed.read(private_rows.read_as(user.id))
}
