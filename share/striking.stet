// A paper sheet, and what's struck from one that breaks the limits.
import ./ballot { Ballot, Vote }

// A marked sheet has its names as they're written, in order, however many there are.
pub type Written = spoiled | marked(Ballot)

pub type Fate = counts | third_mention | beyond_seats

// `fates` has one for each name that's written, and `ballot` has the names that count.
pub data Reading { ballot: Ballot, fates: List<Fate> }

// The rule's first half: each third or later mention of a person goes.
pub spec fn without_thirds(votes: [Vote]) -> [Vote] {
  last = votes.last() else return []
  above = votes[..votes.size - 1]
  if above.count(it => it == last) >= 2 {
    without_thirds(above)
  } else {
    without_thirds(above) + [last]
  }
}

// Its second half: any names beyond the seats then go, from the bottom.
pub spec fn left_on(votes: [Vote], seats: Size) -> [Vote] {
  without_thirds(votes)[..min(seats, without_thirds(votes).size)]
}

spec fn fate_at(votes: [Vote], at: Int, seats: Size) -> Fate {
  if votes[..at].count(it => it == votes[at]) >= 2 { return :third_mention }
  if without_thirds(votes[..at]).size >= seats { :beyond_seats } else { :counts }
}

pub spec fn Written.counts_as(self, counted: Ballot?, seats: Size) -> Bool {
  match self {
    :spoiled => counted is none
    :marked(marks) => counted is some(ballot)
      and ballot.list == marks.list
      and ballot.votes == left_on(marks.votes, seats)
  }
}

pub fn read(marks: Ballot, seats: Size) -> Reading {
  claim result.ballot.list == marks.list and result.ballot.votes == left_on(marks.votes, seats)

  // The page shows what was struck by these.
  claim result.fates.size == marks.votes.size
  claim every at, fate in result.fates { fate == fate_at(marks.votes, at, seats) }

  // No sheet counts for more than a ballot could, or for anyone who isn't on it.
  claim result.ballot.votes.size <= seats
  claim every vote in result.ballot.votes {
    marks.votes.has(vote) and result.ballot.votes.count(other => other == vote) <= 2
  }

  var votes = List<Vote>(), fates = List<Fate>(), mentions = Map<Vote, Int>()
  for done, vote in marks.votes {
    invariant every it: Vote {
      (mentions.get(it) else 0) == marks.votes[..done].count(other => other == it)
    }

    invariant fates.size == done
    invariant every at, fate in fates { fate == fate_at(marks.votes, at, seats) }
    invariant votes == left_on(marks.votes[..done], seats)
    invariant every it: Vote {
      votes.count(other => other == it) <= min(2, mentions.get(it) else 0)
    }

    above = mentions.get(vote) else 0
    mentions[vote] = above + 1
    if above >= 2 {
      fates.push(:third_mention)
    } else if votes.size >= seats {
      fates.push(:beyond_seats)
    } else {
      fates.push(:counts)
      votes.push(vote)
    }
  }

  Reading { ballot: Ballot { list: marks.list, votes }, fates }
}

// What a sheet counts as, which is nothing if it's spoiled.
pub fn Written.counted(self, seats: Size) -> Ballot? {
  claim @counts_as(result, seats)

  if self is :marked(marks) { read(marks, seats).ballot } else { none }
}
