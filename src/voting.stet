// A voter's own ballot.
import calls { Seen }
import server/backend { Tx, User }
import server/private_rows { Private }
import ../share/ballot { Ballot }
import ./access
import ./state { CastBallot, State }

// `revision` counts the times that it has been cast.
pub data OwnBallot { ballot: Ballot, cast_at: Moment, revision: Int }

export query mine(user: User, db: State, id: Text) -> OwnBallot? {
  claim succeeds == access.is_shown_to(db, user, id)

  // A voter is shown their ballot just as it's saved.
  claim if succeeds
      and db.addresses.row(user.id) is some(address)
      and db.roll.has((id, address))
      and db.ballots.row((id, address))?.owner == user.id {
    result?.ballot == db.ballot_at((id, address))?.ballot
  }

  _ = access.election_to_see(db, user, id)
  CastBallot { ballot, cast_at, revision } = try access.own_ballot(db, user, id)
  OwnBallot { ballot, cast_at, revision }
}

// `replacing` is the revision that the voter knows of, or 0. With it, a request that was held up
// can't replace a ballot that they've cast since.
export mutation cast(
  user: User,
  edit db: State,
  edit tx: Tx,
  id: Text,
  replacing: Seen<Int>,
  ballot: Ballot,
) {
  spec place = (id, (old db).addresses.row((old tx).user_id) else "")

  // The ballot that's saved is the one that was sent, and no other changes.
  claim if succeeds {
    db.ballot_at(place) is some(kept)
      and kept.ballot == ballot
      and kept.revision == replacing.value + 1
      and db.ballots.differs_only_at((old db).ballots, place)
  }

  // This says exactly which ballots are accepted. The two ids are the same in every request.
  claim if tx.user_id == user.id {
    succeeds
      == (access.may_vote(old db, user.id, id, tx.now)
        and (old db).elections.row(id) is some(saved)
        and ballot.is_valid(saved.contest)
        and replacing.value == ((old db).ballot_at(place)?.revision else 0))
  }

  (key, contest) = access.place_to_vote(db, tx.user_id, id, tx.now)
  if ballot.fault(contest) is some(fault) { fail calls.invalid(fault.message) }

  revision = access.own_ballot(db, user, id)?.revision else 0
  replacing.check_unchanged(
    revision,
    message: "You've cast a ballot somewhere else meanwhile. Cast this one again to replace it.",
  )
  db.ballots.put(key, Private(tx.user_id, CastBallot {
    ballot,
    cast_at: tx.now,
    revision: revision + 1,
  }))
}
