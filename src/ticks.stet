// Ticking off the paper voters whose envelopes came.
import calls
import fields
import text_search
import extra/data_table { Query, ServerPage }
import server/backend { Staff, Tx }
import ./access
import ./paper_voters
import ./signing
import ./state { PaperKey, State }

pub data Envelope { key number: Text, name: Text, has_come: Bool }

pub Envelope is fields.Fields

export query list(staff: Staff, db: State, id: Text, query: Query) -> ServerPage<Envelope> {
  (words, wanted) = (query.search_words(), query.filter_values("has_come"))
  var found = access.paper_roll(db, staff, id).map(((key, voter)) => Envelope {
    number: key.1,
    name: voter.name,
    has_come: db.ticks.has(key),
  })

  found.retain(it => wanted.is_empty() or wanted.has("{it.has_come}"))
  found.retain(it => words.all(word => text_search.contains("{it.number} {it.name}", word)))
  query.page_of(found)
}

// Returns the envelope as it was before, so that the officer can be told of a second one.
export mutation set(
  staff: Staff,
  edit db: State,
  edit tx: Tx,
  id: Text,
  number: Text,
  has_come: Bool,
) -> Envelope {
  _ = access.election_to_count(db, staff, id)
  key: PaperKey = (id, paper_voters.in_capitals(number))
  voter = db.paper_roll.get(key)
    else fail calls.invalid("No paper voter has that staff number.", field: "number")

  had_come = db.ticks.has(key)
  if has_come != had_come {
    if has_come { db.ticks.put(key, ()) } else { db.ticks.remove(key) }
    signing.start_over(edit db, tx, id)
  }

  Envelope { number: key.1, name: voter.name, has_come: had_come }
}
