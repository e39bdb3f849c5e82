// Ticking off the voters whose envelopes came.
import calls
import fields
import text_search
import unicode
import extra/data_table { Query, ServerPage }
import server/backend { Staff, Tx }
import server/http
import server/members { Members }
import ../share/attempt { Attempt }
import ./access
import ./account
import ./signing
import ./state { database, State, TickKey }
import ./voter_input

// The name is "" for an address that has no account.
pub data Envelope { key address_or_number: Text, name: Text, has_come: Bool }

pub Envelope is fields.Fields

// This can't take `db`, since it also reads the accounts.
export query list(
  request: http.Request,
  staff: Staff,
  id: Text,
  query: Query,
) -> ServerPage<Envelope> {
  accounts = database.members()
  database.read(request, db => page(staff, db, accounts, id, query))
}

pub fn page(
  staff: Staff,
  db: State,
  accounts: Members,
  id: Str,
  query: Query,
) -> ServerPage<Envelope> {
  (words, wanted) = (query.search_words(), query.filter_values("has_come"))
  var found = access.paper_roll(db, staff, id).map(((key, voter)) => Envelope {
    address_or_number: key.1,
    name: voter.name,
    has_come: db.ticks.has(key),
  })

  found += access.ticked_addresses(db, staff, id).map(key => Envelope {
    address_or_number: key.1,
    name: account.at_address(db, accounts, key.1).name,
    has_come: true,
  })

  found.retain(it => wanted.is_empty() or wanted.has("{it.has_come}"))
  found.retain(
    it => words.all(word => text_search.contains("{it.address_or_number} {it.name}", word))
  )
  query.page_of(found)
}

// Returns the envelope as it was before, so that the officer can be told of a second one.
export mutation set(
  staff: Staff,
  edit db: State,
  edit tx: Tx,
  id: Text,
  address_or_number: Text,
  has_come: Bool,
  _attempt: Attempt? = none,  // so that the page doesn't take a new press for a retry
) -> Envelope {
  // The store's rules would hold if every address were refused, so this says exactly which aren't.
  spec place = (id, unicode.trim(address_or_number).lower_ascii())
  claim if address_or_number.has('@') {
    succeeds
      == ((old db).elections.row(id)?.phase is some(:counting(_))
        and (old db).roll.row(place) is not none
        and not (has_come and (old db).ballots.row(place) is not none))
  }

  claim if succeeds and address_or_number.has('@') {
    (db.ticks.row(place) is not none) == has_come
      and db.ticks.differs_only_at((old db).ticks, place)
  }

  _ = access.election_to_count(db, staff, id)
  (key, name) = find_voter(db, tx.members, id, address_or_number)
  if has_come and db.ballots.has(key) {
    fail calls.invalid(
      "{key.1} has voted online, and that ballot counts. Set the envelope aside unopened.",
      field: "address_or_number",
    )
  }

  had_come = db.ticks.has(key)
  if has_come != had_come {
    if has_come { db.ticks.put(key, ()) } else { db.ticks.remove(key) }
    signing.start_over(edit db, tx, id)
  }

  Envelope { address_or_number: key.1, name, has_come: had_come }
}

// Returns where the voter's tick goes, and their name.
fn find_voter(db: State, accounts: Members, id: Str, typed: Str) -> (TickKey, Text) {
  if typed.has('@') {
    key: TickKey = (id, unicode.trim(typed).lower_ascii())
    if db.roll.has(key) { return (key, account.at_address(db, accounts, key.1).name) }
    fail calls.invalid("That address isn't on this election's roll.", field: "address_or_number")
  }

  key: TickKey = (id, voter_input.staff_number(typed))
  if db.paper_roll.get(key) is some(voter) { return (key, voter.name) }
  fail calls.invalid("No paper voter has that staff number.", field: "address_or_number")
}
