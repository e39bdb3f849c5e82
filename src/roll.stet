// An election's roll, which has the email addresses of those who may vote in it.
import calls
import email { Email }
import fields
import text_search
import unicode
import extra/data_table { Query, ServerPage }
import server/backend { Now, Staff, Tx }
import server/store
import ./access
import ./account
import ./record
import ./state { RollKey, State }

pub type Status = no_account | not_voted | voted

pub data Voter { key address: Text, name: Text, status: Status }

pub Voter is fields.Fields

export query list(staff: Staff, db: State, id: Text, query: Query) -> ServerPage<Voter> {
  (words, statuses) = (query.search_words(), query.filter_values("status"))
  var found = access.roll(db, staff, id).map(address => voter_at(db, id, address))
  found.retain(voter => statuses.is_empty() or statuses.has(voter.status.name))
  found.retain(
    voter => words.all(word => text_search.contains("{voter.name} {voter.address}", word))
  )

  order = query.order("address")
  if order.field == "name" { found.sort_by(voter => text_search.fold(voter.name)) }
  if order.field == "status" { found.sort_by(voter => Int(voter.status)) }
  if order.is_descending { found.reverse() }
  query.page_of(found)
}

fn voter_at(db: State, id: Str, address: Str) -> Voter {
  (user_id, _) = db.addresses.find(it => it.address, address)
    else return Voter { address, name: "", status: :no_account }
  status: Status = if db.ballots.has((id, address)) { :voted } else { :not_voted }
  Voter { address, name: account.name_of(db, user_id), status }
}

// Returns how many of the addresses weren't on the roll already.
export mutation add(staff: Staff, edit db: State, edit tx: Tx, id: Text, addresses: Text) -> Int {
  saved = access.election_to_run(db, staff, id, tx.now)
  added = enroll(edit db.roll, id, read_addresses(addresses), tx.now)
  if added > 0 and saved.phase is not :draft { record.add(edit db, tx, id, :added_voters(added)) }
  added
}

// This isn't handed the ballots, so the proof of their privacy needn't follow its loop.
fn enroll(edit roll: store.Table<RollKey, Moment>, id: Str, addresses: [Text], now: Moment) -> Int {
  var added = 0
  for address in addresses {
    invariant added >= 0 and roll.has_same_origin(old roll)
    invariant every key: RollKey {
      identical(roll.row(key), (old roll).row(key)) or (key.0 == id and added > 0)
    }

    if roll.has((id, address)) { continue }
    roll.insert((id, address), now)
    added += 1
  }

  added
}

export mutation remove(staff: Staff, edit db: State, now: Now, id: Text, address: Text) {
  if access.election_to_run(db, staff, id, now).phase is not :draft {
    fail calls.forbidden("Voting has opened, so nobody can be taken off the roll.")
  }

  key: RollKey = (id, address.lower_ascii())
  if db.ballots.has(key) { panic("nobody can have voted in a draft") }
  db.roll.remove(key)
}

// Every word has to be an address. If others were skipped, "ann meier@example.com" would give a
// vote to the wrong person.
fn read_addresses(pasted: Str) -> List<Text> {
  var addresses = List<Text>()
  spaced = pasted.replace(",", " ").replace(";", " ")
  for word in unicode.words(spaced) {
    address = Email.read(word) else fail calls.invalid(
      "“{word.first_bytes(100)}” isn't an email address, so nobody was added.",
      field: "addresses",
    )
    addresses.push("{address}")
  }

  if addresses.is_empty() {
    fail calls.invalid("Enter an email address.", field: "addresses")
  }

  addresses
}
