// Reads a count for the result's screen, and finds what needs explaining in it.
import fields
import ../../share/election { Candidate, Contest }
import ../../share/result { Count }

// How one list did.
pub data Standing {
  key position: Size,
  association: Text = "",
  candidates: Size,
  ballots: Int = 0,
  name_votes: Int = 0,
  empty_lines: Int = 0,
  votes: Int,
  seats: Size,
}

pub Standing is fields.Fields

pub fn of_lists(contest: Contest, count: Count) -> List<Standing> {
  List.filled_by(contest.lists.size, position => {
    (list, tally) = (contest.lists[position], count.tallies[position])
    name_votes = tally.candidate_votes.sum()
    Standing {
      position,
      association: list.association,
      candidates: list.candidates.size,
      ballots: tally.ballots,
      name_votes,
      empty_lines: tally.empty_lines,
      votes: name_votes + tally.empty_lines,
      seats: count.won[position],
    }
  })
}

// How one candidate did. `is_by_lot` says that a lot decided whether they got a seat.
pub data Placing { candidate: Candidate, votes: Int, is_elected: Bool, is_by_lot: Bool }

// A list's candidates, with the most votes first.
pub fn of_candidates(contest: Contest, count: Count, list: Size) -> List<Placing> {
  (ranking, won) = (count.rankings[list], count.won[list])
  votes = ranking.map(place => count.tallies[list].candidate_votes[place])
  has_tie = 0 < won < votes.size and votes[won - 1] == votes[won]
  List.filled_by(ranking.size, rank => Placing {
    candidate: contest.lists[list].candidates[ranking[rank]],
    votes: votes[rank],
    is_elected: rank < won,
    is_by_lot: has_tie and votes[rank] == votes[won],
  })
}

// The lists that would have taken another seat, if they'd had a candidate for it. `last` is the
// list that took the last seat.
pub fn passed_on(lists: [Standing], last: Standing) -> List<Standing> {
  lists.filter(list => list.seats == list.candidates and margin(list, list.seats + 1, last) > 0)
}

// The lists between which a lot decided a seat.
pub fn tied(lists: [Standing], last: Standing) -> List<Standing> {
  level = lists.filter(
    list => lost_lot(list, last) or (list.seats > 0 and margin(list, list.seats, last) == 0)
  )
  if level.size > 1 and level.any(list => lost_lot(list, last)) { level } else { [] }
}

fn lost_lot(list: Standing, last: Standing) -> Bool {
  list.seats < list.candidates and margin(list, list.seats + 1, last) == 0
}

// Its sign compares one of a list's averages with the one that took the last seat.
fn margin(list: Standing, divisor: Int, last: Standing) -> Int {
  list.votes * last.seats - last.votes * divisor
}
