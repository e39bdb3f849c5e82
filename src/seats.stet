// Sharing seats between lists by highest averages, which is D'Hondt's method.
import ../share/result { taken }

// Of two lists with the same average, the one with the higher `lot` goes first.
pub data Contender { votes: Size, candidates: Size, lot: Int = 0 }

// `won` has each list's number of seats, and `order` has the list that took each seat in turn.
pub data Award { won: List<Size>, order: List<Size> }

// No seat is held with a lower average than another list would have with it, if that list has a
// candidate to spare. The averages are cross-multiplied, so nothing is rounded.
pub spec fn is_fair(lists: [Contender], won: [Size]) -> Bool {
  won.size == lists.size and every holder in 0..lists.size {
    every rival in 0..lists.size {
      if won[rival] < lists[rival].candidates {
        lists[holder].votes * (won[rival] + 1) >= lists[rival].votes * won[holder]
      }
    }
  }
}

// After the `earlier` seats, no list with a candidate to spare has a higher average than `taker`.
pub spec fn is_next(lists: [Contender], earlier: [Size], taker: Size) -> Bool {
  taker < lists.size and every rival, list in lists {
    if taken(earlier, rival) < list.candidates {
      lists[taker].votes * (taken(earlier, rival) + 1) >= list.votes * (taken(earlier, taker) + 1)
    }
  }
}

pub fn award(lists: [Contender], seats: Size) -> Award {
  claim is_fair(lists, result.won)
  claim every at, list in lists { result.won[at] <= list.candidates }
  claim result.won.sum() == min(seats, lists.sum(list => list.candidates))
  claim result.order.size == result.won.sum()
  claim every list, held in result.won { taken(result.order, list) == held }
  claim every turn, taker in result.order { is_next(lists, result.order[..turn], taker) }

  var won = List.filled(lists.size, Size(0)), order = List<Size>()
  for filled in 0..seats {
    invariant won.sum() == filled and is_fair(lists, won)

    winner = next_winner(lists, won) else break
    won[winner] += 1
    order.push(winner)
  }

  Award { won, order }
}

// The list with the highest average, of those that still have a candidate without a seat.
fn next_winner(lists: [Contender], won: [Size]) -> Size? {
  require won.size == lists.size
  claim if result is some(winner) {
    winner < lists.size and won[winner] < lists[winner].candidates
  }

  claim every rival in 0..lists.size {
    if won[rival] < lists[rival].candidates {
      result is some(winner) and lead(lists, won, winner, rival) >= 0
    }
  }

  var best: Size? = none
  for at, list in lists {
    if won[at] >= list.candidates { continue }
    if best is some(leader) {
      margin = lead(lists, won, at, leader)
      if margin < 0 or (margin == 0 and list.lot <= lists[leader].lot) { continue }
    }

    best = at
  }

  best
}

// This is positive if one list's average is higher than the other's, and 0 if they're equal.
fn lead(lists: [Contender], won: [Size], one: Size, other: Size) -> i128 {
  i128(lists[one].votes) * (won[other] + 1) - i128(lists[other].votes) * (won[one] + 1)
}

// The harm that proportional seats must never do: a list with more votes than another doesn't end
// up with fewer seats, unless it has run out of candidates.
pub proof fn more_votes_never_win_fewer_seats(
  lists: [Contender],
  seats: Size,
  big: Size,
  small: Size,
) {
  require big < lists.size, small < lists.size, lists[big].votes > lists[small].votes
  claim award(lists, seats).won[big] >= min(award(lists, seats).won[small], lists[big].candidates)
}
