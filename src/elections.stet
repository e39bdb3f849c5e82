// Listing elections, and preparing one.
import calls { Edit, Seen }
import codec
import server/backend { Now, Staff, User }
import ../share/election { Contest, Details }
import ./access
import ./contests
import ./state { Election, State }

pub type Phase = state.Phase
pub type PaperOutcome = state.PaperOutcome
pub type Participation = access.Participation

pub data Summary { key id: Text, details: Details, phase: Phase, participation: Participation }

export query list(user: User, db: State) -> List<Summary> {
  claim succeeds and every summary in result { access.is_shown_to(db, user, summary.id) }

  access.elections(db, user).map(((id, saved)) => Summary {
    id,
    details: saved.contest.details,
    phase: saved.phase,
    participation: access.participation(db, user, id),
  })
}

pub data Overview {
  id: Text,
  contest: Contest,
  phase: Phase,
  voters: Int,
  has_paper_voters: Bool,
  ballots: Int,  // Sheets are only included once there's a result.
  participation: Participation,
  may_run: Bool,
  revision: Int,  // the lines in its record, which grows with each change to it or its roll
}

export query overview(user: User, db: State, id: Text) -> Overview {
  claim succeeds == access.is_shown_to(db, user, id)

  // The page is sent the lists and the result just as they're saved.
  claim if succeeds {
    db.elections.row(id) is some(kept)
      and result.contest == kept.contest
      and result.phase == kept.phase
  }

  claim if succeeds { result.revision == db.record.count_in(:under(id)) }

  saved = access.election_to_see(db, user, id)
  paper = if saved.phase is :closed(outcome) { outcome.paper } else { none }
  Overview {
    id,
    contest: saved.contest,
    phase: saved.phase,
    voters: db.roll_size(id),
    has_paper_voters: db.has_paper_voters(id),
    ballots: db.ballots.count_under(id) + (paper?.sheets else 0),
    participation: access.participation(db, user, id),
    may_run: access.is_officer(user),
    revision: db.record.count_under(id),
  }
}

export mutation create(_: Staff, edit db: State, now: Now, details: Details) -> Text {
  // The store's own ids have a counter, which would tell of elections that a member can't see.
  id = codec.hex(Random.bytes(12))
  db.elections.insert(id, Election { contest: Contest { details }, created_at: now })
  id
}

export mutation update(staff: Staff, edit db: State, id: Text, change: Edit<Details>) -> Details {
  saved = access.election_to_prepare(db, staff, id)
  details = change.over(saved.contest.details)
  contest = Contest { ..saved.contest, details }
  contests.check(contest)
  db.elections.put(id, Election { ..saved, contest })
  details
}

export mutation delete(staff: Staff, edit db: State, id: Text, seen: Seen<Contest>) {
  seen.check_unchanged(access.election_to_prepare(db, staff, id).contest)
  if db.ballots.count_under(id) > 0 { panic("nobody can have voted in a draft") }
  _ = db.roll.remove_range(:under(id))
  _ = db.paper_roll.remove_range(:under(id))
  db.elections.remove(id)
}
