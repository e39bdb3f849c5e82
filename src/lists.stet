// Entering the associations' lists.
import calls { Edit, Seen }
import codec
import server/backend { Staff }
import ../share/election { CandidateList, Contest }
import ./access
import ./contests
import ./state { Election, State }

export mutation add(staff: Staff, edit db: State, id: Text, list: CandidateList) {
  saved = access.election_to_prepare(db, staff, id)
  var contest = copy saved.contest
  contest.lists.push(CandidateList { ..list, id: codec.hex(Random.bytes(12)) })
  save(edit db, id, saved, contest)
}

export mutation update(
  staff: Staff,
  edit db: State,
  id: Text,
  list_id: Text,
  change: Edit<CandidateList>,
) -> CandidateList {
  saved = access.election_to_prepare(db, staff, id)
  var contest = copy saved.contest
  at = position(contest, list_id)
  list = CandidateList { ..change.over(contest.lists[at]), id: list_id }
  contest.lists[at] = list
  save(edit db, id, saved, contest)
  list
}

export mutation remove(staff: Staff, edit db: State, id: Text, seen: Seen<CandidateList>) {
  saved = access.election_to_prepare(db, staff, id)
  var contest = copy saved.contest
  seen.check_unchanged(contest.lists.remove(position(saved.contest, seen.value.id)))
  save(edit db, id, saved, contest)
}

fn position(contest: Contest, list_id: Str) -> Int {
  contest.lists.find_where(list => list.id == list_id)
    else fail calls.not_found("That list has been removed.")
}

fn save(edit db: State, id: Str, saved: Election, contest: Contest) {
  contests.check(contest)
  db.elections.put(id, Election { ..saved, contest })
}
