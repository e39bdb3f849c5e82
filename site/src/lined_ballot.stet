// An online ballot as it's being filled in. Each name stays on the line where it was put.
import ../../share/ballot { Ballot, Vote }
import ../../share/election { Contest }

// `printed` is the name that the list came with, and `vote` is the one that counts.
pub data Line { printed: Vote? = none, vote: Vote? = none }

pub fn Line.is_struck(self) -> Bool { @printed is not none and @vote != @printed }

pub fn Line.written_in(self) -> Vote? {
  if @vote == @printed { none } else { @vote }
}

pub data LinedBallot { list: Size?, lines: List<Line> }

// A list as its association offers it, or a blank sheet.
pub fn LinedBallot.new(contest: Contest, list: Size?) -> LinedBallot {
  var lines = List.filled(contest.details.seats, Line {})
  if list is some(chosen) {
    for place in 0..contest.lists[chosen].candidates.size {
      vote = Vote { list: chosen, place }
      lines[place] = Line { printed: vote, vote }
    }
  }

  LinedBallot { list, lines }
}

// Lays out a valid ballot. Printed names go first, so that nobody else takes their lines.
pub fn LinedBallot.showing(contest: Contest, ballot: Ballot) -> LinedBallot {
  var lined = LinedBallot(contest, ballot.list)
  for edit line in lined.lines {
    if line.vote is some(vote) and not ballot.votes.has(vote) { line.vote = none }
  }

  for at, vote in ballot.votes {
    so_far = ballot.votes[..at + 1].count(other => other == vote)
    if lined.ballot().count_for(vote) < so_far { lined.add(vote) }
  }

  lined
}

pub fn LinedBallot.ballot(self) -> Ballot {
  Ballot { list: @list, votes: @lines.filter_map(line => line.vote) }
}

// Whether it counts just as this ballot does. The order of the lines makes no difference.
pub fn LinedBallot.matches(self, ballot: Ballot) -> Bool {
  own = @ballot()
  own.list == ballot.list
    and own.votes.size == ballot.votes.size
    and own.votes.all(vote => own.count_for(vote) == ballot.count_for(vote))
}

pub fn LinedBallot.empty_lines(self) -> Int { @lines.count(line => line.vote is none) }

pub fn LinedBallot.lines_for(self, list: Size) -> Int {
  @lines.count(line => if line.vote is some(vote) { vote.list == list } else { @list == list })
}

pub fn LinedBallot.strike(edit self, line: Size) { @lines[line].vote = none }

// Says why a vote can't be added, or returns none if it can.
pub fn LinedBallot.obstacle(self, contest: Contest, vote: Vote) -> Text? {
  if @empty_lines() == 0 { return "Every line is taken. Strike a name to make room." }
  var longer = @ballot()
  longer.votes.push(vote)
  Text((try longer.fault(contest)).message)
}

// Restores the name if it was struck from a line that's still empty. Otherwise it's written on the
// first empty line.
pub fn LinedBallot.add(edit self, vote: Vote) {
  at = @lines.find_where(line => line.vote is none and line.printed == vote)
    else @lines.find_where(line => line.vote is none)
    else panic("the caller has checked that there's room")
  @lines[at].vote = vote
}
