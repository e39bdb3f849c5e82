// The whole count, from the ballots to who is elected.
import random
import ../share/ballot { Ballot }
import ../share/election { Contest }
import ./seats { Contender }
import ./tally { ListTally }

pub data Count {
  ballots: Size,
  blank_ballots: Size,  // those with no list and no name

  // These have an item for each list. A ranking has the candidates' places on their list, with the
  // most votes first, and the first `won` of them are elected.
  tallies: List<ListTally>,
  won: List<Size>,
  rankings: List<List<Size>>,

  seat_order: List<Size>,  // the list that took each seat in turn
}

// `seed` decides the lots, which only matter in a tie.
pub fn of(contest: Contest, ballots: [Ballot], seed: Int) -> Count {
  claim result.tallies.size == contest.lists.size
  claim every list, counted in result.tallies {
    counted.total() == ballots.sum(ballot => tally.worth(ballot, list, contest.details.seats))
      and is_ranking(result.rankings[list], counted.candidate_votes)
      and result.won[list] <= contest.lists[list].candidates.size
  }

  claim every list, counted in result.tallies {
    every place in 0..contest.lists[list].candidates.size {
      counted.candidate_votes[place]
        == ballots.sum(ballot => tally.mentions(ballot.votes, list, place))
    }
  }

  claim result.won.sum()
    == min(contest.details.seats, contest.lists.sum(list => list.candidates.size))
  claim every holder, held in result.won {
    every rival, rivals in result.won {
      if rivals < contest.lists[rival].candidates.size {
        result.tallies[holder].total() * (rivals + 1) >= result.tallies[rival].total() * held
      }
    }
  }

  var rng = random.new(seed)
  list_lots = draw_lots(edit rng, contest.lists.size)
  tallies = List.filled_by(contest.lists.size, list => tally.of_list(contest, list, ballots))
  contenders = List.filled_by(contest.lists.size, list => Contender {
    votes: tallies[list].votes(),
    candidates: contest.lists[list].candidates.size,
    lot: list_lots[list],
  })

  award = seats.award(contenders, contest.details.seats)

  var rankings = List<List<Size>>()
  for done, counted in tallies {
    invariant rankings.size == done
    invariant every list in 0..done { is_ranking(rankings[list], tallies[list].candidate_votes) }

    rankings.push(rank(counted.candidate_votes, draw_lots(edit rng, counted.candidate_votes.size)))
  }

  Count {
    ballots: ballots.size,
    blank_ballots: ballots.count(ballot => ballot.list is none and ballot.votes.is_empty()),
    tallies,
    won: award.won,
    rankings,
    seat_order: award.order,
  }
}

fn draw_lots(edit rng: random.Rng, size: Size) -> List<Int> {
  var lots = List.filled_by(size, lot => Int(lot))
  rng.shuffle(edit lots)
  lots
}

// It has each candidate once, and nobody is ahead of someone with more votes.
spec fn is_ranking(ranking: [Size], votes: [Size]) -> Bool {
  ranking.size == votes.size
    and (every place in 0..votes.size { ranking.has(place) })
    and every at in 1..ranking.size { votes[ranking[at - 1]] >= votes[ranking[at]] }
}

fn rank(votes: [Size], lots: [Int]) -> List<Size> {
  claim is_ranking(result, votes)

  List.filled_by(votes.size, place => Size(place)).sorted_by(place => (-votes[place], lots[place]))
}
