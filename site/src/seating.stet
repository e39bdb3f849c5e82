// What the result's screen reads from the order in which the seats were taken.
part seating_proofs

import ../../share/election { Contest }
import ../../share/result { Count, taken }
import ./standings { Standing }

// The numbers of a list's seats, counting from 1.
pub fn seat_numbers(seat_order: [Size], list: Size) -> List<Int> {
  claim result.size == taken(seat_order, list)
  claim every earlier, seat in result {
    1 <= seat <= seat_order.size
      and seat_order[seat - 1] == list
      and taken(seat_order[..seat - 1], list) == earlier
  }

  var numbers = List<Int>()
  for turn, taker in seat_order {
    if taker == list { numbers.push(turn + 1) }
  }

  numbers
}

// What's unusual about how the seats were shared.
pub data Remarks { vacant: Int = 0, passed_on: List<Standing> = [], tied: List<Standing> = [] }

// It has run out of candidates, and its next average is above one that took a seat.
spec fn has_passed_on(list: Standing, lists: [Standing]) -> Bool {
  list.seats == list.candidates
    and any holder in lists { list.votes * holder.seats > holder.votes * (list.seats + 1) }
}

// `loser` had a candidate for the last of `winner`'s seats, and the same average.
spec fn beat_by_lot(winner: Standing, loser: Standing) -> Bool {
  winner.position != loser.position
    and winner.seats > 0
    and loser.seats < loser.candidates
    and loser.votes * winner.seats == winner.votes * (loser.seats + 1)
}

spec fn drew_lots(list: Standing, lists: [Standing]) -> Bool {
  any other in lists { beat_by_lot(list, other) or beat_by_lot(other, list) }
}

// The code goes by the order of the seats, and the claims by the votes alone.
pub fn remarks(contest: Contest, count: Count) -> Remarks {
  claim if count.follows_from_votes(contest) {
    result.vacant == max(contest.details.seats - contest.lists.sum(list => list.candidates.size), 0)
  }

  claim if count.follows_from_votes(contest)
      and result.vacant == 0
      and standings.of_lists(contest, count) returns all {
    result.passed_on == all.filter(list => has_passed_on(list, all))
      and result.tied == all.filter(list => drew_lots(list, all))
  }

  vacant = contest.details.seats - count.seat_order.size
  if vacant > 0 { return Remarks { vacant } }

  lists = standings.of_lists(contest, count)
  last = lists[count.seat_order.last() else panic("an election has at least one seat")]
  prove if count.follows_from_votes(contest) { took_last_seat(last, lists) } by {
    prove every holder in lists { last.votes * holder.seats <= holder.votes * last.seats } by {
      last_is_lowest(contest, count, holder.position, count.seat_order.size)
    }
  }

  Remarks { passed_on: passed_on(lists, last), tied: tied(lists, last) }
}

// The lists that would have taken another seat, if they'd had a candidate for it. `last` is the
// list that took the last seat.
fn passed_on(lists: [Standing], last: Standing) -> List<Standing> {
  claim if took_last_seat(last, lists) {
    result == lists.filter(list => has_passed_on(list, lists))
  }

  lists.filter(list => list.seats == list.candidates and margin(list, list.seats + 1, last) > 0)
}

// The lists between which a lot decided a seat.
fn tied(lists: [Standing], last: Standing) -> List<Standing> {
  claim if took_last_seat(last, lists) { result == lists.filter(list => drew_lots(list, lists)) }

  level = lists.filter(
    list => lost_lot(list, last) or (list.seats > 0 and margin(list, list.seats, last) == 0)
  )
  prove level == lists.filter(list => wants_level(list, last) or holds_level(list, last))
  proof lots_are_among(level, lists, last)
  if level.size > 1 and level.any(list => lost_lot(list, last)) { level } else { [] }
}

fn lost_lot(list: Standing, last: Standing) -> Bool {
  list.seats < list.candidates and margin(list, list.seats + 1, last) == 0
}

// Its sign compares one of a list's averages with the one that took the last seat.
fn margin(list: Standing, divisor: Int, last: Standing) -> Int {
  list.votes * last.seats - last.votes * divisor
}
