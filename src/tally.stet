// Adding up the ballots.
import ../share/ballot { Ballot, Vote }
import ../share/election { Contest }

pub data ListTally {
  ballots: Size = 0,            // how many started from this list
  empty_lines: Size = 0,        // on those ballots
  candidate_votes: List<Size>,  // from every ballot, in the list's order
}

pub fn ListTally.votes(self) -> Int { @candidate_votes.sum() + @empty_lines }

// The same for claims, where a sum can't overflow.
pub spec fn ListTally.total(self) -> Int { @candidate_votes.sum() + @empty_lines }

// What one ballot is worth to a list, in the brief's words: every line counts for its candidate's
// association, and empty lines count for the list chosen.
pub spec fn worth(ballot: Ballot, list: Int, seats: Int) -> Int {
  empty_lines = if ballot.list is some(chosen) and chosen == list {
    seats - ballot.votes.size
  } else {
    0
  }

  ballot.votes.count(vote => vote.list == list) + empty_lines
}

pub spec fn mentions(votes: [Vote], list: Int, place: Int) -> Int {
  votes.count(vote => vote.list == list and vote.place == place)
}

pub fn of_list(contest: Contest, list: Size, ballots: [Ballot]) -> ListTally {
  require list < contest.lists.size
  claim result.total() == ballots.sum(ballot => worth(ballot, list, contest.details.seats))
  claim result.candidate_votes.size == contest.lists[list].candidates.size
  claim every place, votes in result.candidate_votes {
    votes == ballots.sum(ballot => mentions(ballot.votes, list, place))
  }

  var tally = ListTally { candidate_votes: List.filled(contest.lists[list].candidates.size, 0) }
  for done, next in ballots {
    invariant tally.candidate_votes.size == contest.lists[list].candidates.size
    invariant tally.total()
      == ballots[..done].sum(ballot => worth(ballot, list, contest.details.seats))
    invariant every place, votes in tally.candidate_votes {
      votes == ballots[..done].sum(ballot => mentions(ballot.votes, list, place))
    }

    tally.add(next, list, contest.details.seats)
  }

  tally
}

fn ListTally.add(edit self, ballot: Ballot, list: Size, seats: Size) {
  claim @total() == old @total() + worth(ballot, list, seats)
  claim @candidate_votes.size == old @candidate_votes.size
  claim every place, votes in @candidate_votes {
    votes == (old @candidate_votes)[place] + mentions(ballot.votes, list, place)
  }

  spec before = @candidate_votes
  for done, next in ballot.votes {
    invariant @candidate_votes.size == before.size
    invariant @candidate_votes.sum()
      == before.sum() + ballot.votes[..done].count(vote => vote.list == list)
    invariant every place, votes in @candidate_votes {
      votes == before[place] + mentions(ballot.votes[..done], list, place)
    }

    if next.list == list { @candidate_votes[next.place] += 1 }
  }

  if ballot.list == list {
    @ballots += 1
    @empty_lines += seats - ballot.votes.size
  }
}
