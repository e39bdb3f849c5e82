// A paper sheet, and what's struck from one that breaks the limits.
import ./ballot { Ballot, Vote }

// A marked sheet has its names as they're written, in order, however many there are.
pub type Written = spoiled | marked(Ballot)

pub type Fate = counts | third_mention | beyond_seats

// `fates` has one for each name that's written, and `ballot` has the names that count.
pub data Reading { ballot: Ballot, fates: List<Fate> }

pub fn read(marks: Ballot, seats: Size) -> Reading {
  var votes = List<Vote>(), fates = List<Fate>(), mentions = Map<Vote, Int>()
  for vote in marks.votes {
    above = mentions.get(vote) else 0
    mentions[vote] = above + 1
    if above >= 2 {
      fates.push(:third_mention)
    } else if votes.size >= seats {
      fates.push(:beyond_seats)
    } else {
      fates.push(:counts)
      votes.push(vote)
    }
  }

  Reading { ballot: Ballot { list: marks.list, votes }, fates }
}

// What a sheet counts as, which is nothing if it's spoiled.
pub fn Written.counted(self, seats: Size) -> Ballot? {
  if self is :marked(marks) { read(marks, seats).ballot } else { none }
}
