// Why the last seat's average is enough to tell which seats were passed on or went by lot.
part of seating

// No seat was taken at a lower average, and no list with a candidate to spare has a higher one.
spec fn took_last_seat(last: Standing, lists: [Standing]) -> Bool {
  lists.has(last) and last.seats > 0 and every at, list in lists {
    list.position == at
      and list.votes >= 0
      and list.votes * last.seats >= last.votes * list.seats
      and (if list.seats < list.candidates {
        last.votes * (list.seats + 1) >= list.votes * last.seats
      })
  }
}

// Of the first `turns` seats, none went to `holder` at a lower average than the last of all did.
proof fn last_is_lowest(contest: Contest, count: Count, holder: Size, turns: Int) {
  require count.follows_from_votes(contest), holder < contest.lists.size
  require 0 <= turns <= count.seat_order.size, count.seat_order.size > 0

  spec last = count.seat_order[count.seat_order.size - 1]
  claim count.tallies[holder].total() * count.won[last]
    >= count.tallies[last].total() * taken(count.seat_order[..turns], holder)

  if turns > 0 {
    last_is_lowest(contest, count, holder, turns - 1)
    prove taken(count.seat_order[..turns - 1], last) < count.won[last]
  }
}

// Its own last seat went at the same average as the last of all.
spec fn holds_level(list: Standing, last: Standing) -> Bool {
  list.seats > 0 and list.votes * last.seats == last.votes * list.seats
}

// It has a candidate for another seat at that average.
spec fn wants_level(list: Standing, last: Standing) -> Bool {
  list.seats < list.candidates and list.votes * last.seats == last.votes * (list.seats + 1)
}

// Of the lists at that average, all drew lots if there are two and one missed out, and else none
// did.
proof fn lots_are_among(level: [Standing], lists: [Standing], last: Standing) {
  spec is_level = took_last_seat(last, lists)
    and level == lists.filter(list => wants_level(list, last) or holds_level(list, last))
  spec is_tie = level.size > 1 and level.any(list => wants_level(list, last))
  claim if is_level {
    lists.filter(list => drew_lots(list, lists)) == if is_tie { level } else { [] }
  }

  if not is_level { return }
  prove every winner in lists {
    every loser in lists {
      beat_by_lot(winner, loser)
        == (winner.position != loser.position
          and holds_level(winner, last)
          and wants_level(loser, last))
    }
  }

  prove if is_tie {
    every list in level { drew_lots(list, lists) }
  }

  prove every list in lists {
    drew_lots(list, lists) == (is_tie and (wants_level(list, last) or holds_level(list, last)))
  }
}
