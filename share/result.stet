// An election's result, and how its seats follow from its votes. The server proves that of every
// result that it saves, and the page's claims start from there.
import ./election { Contest }

pub data ListTally {
  ballots: Size = 0,            // how many started from this list
  empty_lines: Size = 0,        // on those ballots
  candidate_votes: List<Size>,  // from every ballot, in the list's order
}

pub fn ListTally.votes(self) -> Int { @candidate_votes.sum() + @empty_lines }

// The same for claims, where a sum can't overflow.
pub spec fn ListTally.total(self) -> Int { @candidate_votes.sum() + @empty_lines }

pub data Count {
  ballots: Size,
  blank_ballots: Size,  // those with no list and no name

  // These have an item for each list. A ranking has the candidates' places on their list, with the
  // most votes first, and the first `won` of them are elected.
  tallies: List<ListTally>,
  won: List<Size>,
  rankings: List<List<Size>>,

  seat_order: List<Size>,  // the list that took each seat in turn
}

pub spec fn Count.follows_from_votes(self, contest: Contest) -> Bool {
  @has_fair_seats(contest) and @has_seats_in_order(contest) and @has_true_rankings(contest)
}

pub spec fn Count.has_each_list(self, contest: Contest) -> Bool {
  @tallies.size == contest.lists.size
    and @won.size == contest.lists.size
    and @rankings.size == contest.lists.size
}

// Every seat is filled if there are enough candidates, and none is held with a lower average than
// a list with a candidate to spare would have with it. Averages are cross-multiplied.
pub spec fn Count.has_fair_seats(self, contest: Contest) -> Bool {
  @has_each_list(contest)
    and @won.sum() == min(contest.details.seats, contest.lists.sum(list => list.candidates.size))
    and (every list, held in @won { held <= contest.lists[list].candidates.size })
    and every holder, held in @won {
      every rival, rivals in @won {
        if rivals < contest.lists[rival].candidates.size {
          @tallies[holder].total() * (rivals + 1) >= @tallies[rival].total() * held
        }
      }
    }
}

// The order has each list as often as it won. Each seat went to the highest average at its turn, of
// the lists that still had a candidate.
pub spec fn Count.has_seats_in_order(self, contest: Contest) -> Bool {
  @has_each_list(contest)
    and @seat_order.size == @won.sum()
    and (every list, held in @won { taken(@seat_order, list) == held })
    and every turn, taker in @seat_order {
      earlier = @seat_order[..turn]
      taker < @tallies.size and every rival, counted in @tallies {
        if taken(earlier, rival) < contest.lists[rival].candidates.size {
          @tallies[taker].total() * (taken(earlier, rival) + 1)
            >= counted.total() * (taken(earlier, taker) + 1)
        }
      }
    }
}

pub spec fn taken(seat_order: [Size], list: Int) -> Int { seat_order.count(taker => taker == list) }

pub spec fn Count.has_true_rankings(self, contest: Contest) -> Bool {
  @has_each_list(contest) and every list, counted in @tallies {
    counted.candidate_votes.size == contest.lists[list].candidates.size
      and is_ranking(@rankings[list], counted.candidate_votes)
  }
}

// It has each candidate once, and nobody is ahead of someone with more votes.
pub spec fn is_ranking(ranking: [Size], votes: [Size]) -> Bool {
  ranking.size == votes.size
    and (every place in 0..votes.size { ranking.has(place) })
    and (every place in ranking { place < votes.size })
    and every behind in 0..ranking.size {
      every ahead in 0..behind { votes[ranking[ahead]] >= votes[ranking[behind]] }
    }
}
