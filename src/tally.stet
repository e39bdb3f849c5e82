// Adding up the ballots.
import ../share/ballot { Ballot, Vote }
import ../share/election { Contest }
import ../share/result { ListTally }

// What one ballot is worth to a list, in the brief's words: every line counts for its candidate's
// association, and empty lines count for the list chosen.
pub spec fn worth(ballot: Ballot, list: Int, seats: Int) -> Int {
  ballot.votes.count(vote => vote.list == list) + empty_lines(ballot, list, seats)
}

pub spec fn empty_lines(ballot: Ballot, list: Int, seats: Int) -> Int {
  if starts_from(ballot, list) { seats - ballot.votes.size } else { 0 }
}

pub spec fn starts_from(ballot: Ballot, list: Int) -> Bool {
  ballot.list is some(chosen) and chosen == list
}

pub spec fn mentions(votes: [Vote], list: Int, place: Int) -> Int {
  votes.count(vote => vote.list == list and vote.place == place)
}

pub spec fn adds_up(tally: ListTally, ballots: [Ballot], list: Int, seats: Int) -> Bool {
  tally.total() == ballots.sum(ballot => worth(ballot, list, seats))
    and tally.ballots == ballots.count(ballot => starts_from(ballot, list))
    and tally.empty_lines == ballots.sum(ballot => empty_lines(ballot, list, seats))
    and every place, votes in tally.candidate_votes {
      votes == ballots.sum(ballot => mentions(ballot.votes, list, place))
    }
}

pub fn of_list(contest: Contest, list: Size, ballots: [Ballot]) -> ListTally {
  require list < contest.lists.size
  claim adds_up(result, ballots, list, contest.details.seats)
  claim result.candidate_votes.size == contest.lists[list].candidates.size

  var tally = ListTally { candidate_votes: List.filled(contest.lists[list].candidates.size, 0) }
  for done, next in ballots {
    invariant adds_up(tally, ballots[..done], list, contest.details.seats)

    add(edit tally, next, list, contest.details.seats)
  }

  tally
}

fn add(edit tally: ListTally, ballot: Ballot, list: Size, seats: Size) {
  claim tally.total() == old tally.total() + worth(ballot, list, seats)
  claim tally.ballots == old tally.ballots + Int(starts_from(ballot, list))
  claim tally.empty_lines == old tally.empty_lines + empty_lines(ballot, list, seats)
  claim tally.candidate_votes.size == old tally.candidate_votes.size
  claim every place, votes in tally.candidate_votes {
    votes == (old tally.candidate_votes)[place] + mentions(ballot.votes, list, place)
  }

  spec before = tally.candidate_votes
  for done, next in ballot.votes {
    invariant every place, votes in tally.candidate_votes {
      votes == before[place] + mentions(ballot.votes[..done], list, place)
    }

    if next.list == list { tally.candidate_votes[next.place] += 1 }
  }

  if ballot.list == list {
    tally.ballots += 1
    tally.empty_lines += seats - ballot.votes.size
  }
}
