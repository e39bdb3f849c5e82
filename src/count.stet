// The whole count, from the ballots to who is elected.
import random
import ../share/ballot { Ballot }
import ../share/election { Contest }
import ../share/result { Count, ListTally, is_ranking }
import ./seats { Award, Contender }
import ./tally

// This settles every figure of a count, apart from what a lot decides.
pub spec fn is_right(count: Count, contest: Contest, ballots: [Ballot]) -> Bool {
  count.ballots == ballots.size
    and count.blank_ballots
      == ballots.count(ballot => ballot.list is none and ballot.votes.size == 0)
    and (every list, counted in count.tallies {
      tally.adds_up(counted, ballots, list, contest.details.seats)
    })
    and count.follows_from_votes(contest)
}

// `seed` decides the lots, which only matter in a tie.
pub fn of(contest: Contest, ballots: [Ballot], seed: Int) -> Count {
  claim is_right(result, contest, ballots)

  tallies = List.filled_by(contest.lists.size, list => tally.of_list(contest, list, ballots))
  (award, rankings) = decide(contest, tallies, seed)
  Count {
    ballots: ballots.size,
    blank_ballots: ballots.count(ballot => ballot.list is none and ballot.votes.is_empty()),
    tallies,
    won: award.won,
    rankings,
    seat_order: award.order,
  }
}

// The seats and the rankings, which go by the totals and the lots alone.
fn decide(contest: Contest, tallies: [ListTally], seed: Int) -> (Award, List<List<Size>>) {
  var rng = random.new(seed)
  list_lots = draw_lots(edit rng, contest.lists.size)
  contenders = List.filled_by(contest.lists.size, list => Contender {
    votes: tallies[list].votes(),
    candidates: contest.lists[list].candidates.size,
    lot: list_lots[list],
  })

  award = seats.award(contenders, contest.details.seats)

  var rankings = List<List<Size>>()
  for done, counted in tallies {
    invariant rankings.size == done
    invariant every list in 0..done { is_ranking(rankings[list], tallies[list].candidate_votes) }

    rankings.push(rank(counted.candidate_votes, draw_lots(edit rng, counted.candidate_votes.size)))
  }

  (award, rankings)
}

fn draw_lots(edit rng: random.Rng, size: Size) -> List<Int> {
  var lots = List.filled_by(size, lot => Int(lot))
  rng.shuffle(edit lots)
  lots
}

fn rank(votes: [Size], lots: [Int]) -> List<Size> {
  claim is_ranking(result, votes)

  List.filled_by(votes.size, place => Size(place)).sorted_by(place => (-votes[place], lots[place]))
}

// Ballots are saved in the order of their voters' addresses. With the same lots, any other order
// gives the same result, so that says nothing of who cast which.
pub proof fn order_is_forgotten(
  contest: Contest,
  ballots: [Ballot],
  shuffled: [Ballot],
  seed: Int,
) {
  require is_permutation(ballots, shuffled)
  claim if of(contest, ballots, seed) returns one and of(contest, shuffled, seed) returns other {
    one == other
  }
}
