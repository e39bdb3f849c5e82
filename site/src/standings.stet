// Reads a count for the result's screen. The claims rest on `Count.follows_from_votes`, which the
// server proves of every result that it saves.
import fields
import ../../share/election { Candidate, Contest }
import ../../share/result { Count }

// How one list did.
pub data Standing {
  key position: Size,
  association: Text = "",
  candidates: Size,
  ballots: Int = 0,
  name_votes: Int = 0,
  empty_lines: Int = 0,
  votes: Int,
  seats: Size,
}

pub Standing is fields.Fields

pub fn of_lists(contest: Contest, count: Count) -> List<Standing> {
  claim result.size == contest.lists.size
  claim every at, shown in result {
    shown.position == at
      and shown.association == contest.lists[at].association
      and shown.candidates == contest.lists[at].candidates.size
      and shown.ballots == count.tallies[at].ballots
      and shown.empty_lines == count.tallies[at].empty_lines
      and shown.name_votes + shown.empty_lines == shown.votes
      and shown.votes == count.tallies[at].total()
      and shown.seats == count.won[at]
  }

  List.filled_by(contest.lists.size, position => {
    (list, tally) = (contest.lists[position], count.tallies[position])
    name_votes = tally.candidate_votes.sum()
    Standing {
      position,
      association: list.association,
      candidates: list.candidates.size,
      ballots: tally.ballots,
      name_votes,
      empty_lines: tally.empty_lines,
      votes: name_votes + tally.empty_lines,
      seats: count.won[position],
    }
  })
}

// How one candidate did. `is_by_lot` says that a lot decided whether they got a seat.
pub data Placing { candidate: Candidate, votes: Int, is_elected: Bool, is_by_lot: Bool }

// A list's candidates, with the most votes first.
pub fn of_candidates(contest: Contest, count: Count, list: Size) -> List<Placing> {
  // Each candidate is there once, with their own votes.
  claim if count.follows_from_votes(contest) {
    result.size == contest.lists[list].candidates.size
      and every place, candidate in contest.lists[list].candidates {
        any shown in result {
          shown.candidate == candidate and shown.votes == count.tallies[list].candidate_votes[place]
        }
      }
  }

  // As many are elected as the list won seats, and nobody who's left out has more votes.
  claim if count.follows_from_votes(contest) {
    result.count(shown => shown.is_elected) == count.won[list] and every winner in result {
      every loser in result {
        if winner.is_elected and not loser.is_elected { winner.votes >= loser.votes }
      }
    }
  }

  // A lot is mentioned just where someone with as many votes fared differently.
  claim if count.follows_from_votes(contest) {
    every shown in result {
      shown.is_by_lot == any other in result {
        other.votes == shown.votes and other.is_elected != shown.is_elected
      }
    }
  }

  (ranking, won) = (count.rankings[list], count.won[list])
  votes = ranking.map(place => count.tallies[list].candidate_votes[place])
  has_tie = 0 < won < votes.size and votes[won - 1] == votes[won]
  List.filled_by(ranking.size, rank => Placing {
    candidate: contest.lists[list].candidates[ranking[rank]],
    votes: votes[rank],
    is_elected: rank < won,
    is_by_lot: has_tie and votes[rank] == votes[won],
  })
}

// Those who take a list's seats.
pub fn delegates(contest: Contest, count: Count, list: Size) -> List<Placing> {
  claim if count.follows_from_votes(contest) { result.size == count.won[list] }
  claim every shown in result {
    shown.is_elected and of_candidates(contest, count, list).has(shown)
  }

  of_candidates(contest, count, list).filter(placing => placing.is_elected)
}
