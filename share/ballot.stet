// A ballot, and what makes one valid. The page and the server go by the same rule.
import ./election { Candidate, Contest }

// A vote for the candidate at `place` on a list. Both count from 0, and they can't come to mean
// anyone else, since the lists are fixed before anyone votes.
pub data Vote { list: Size, place: Size }

pub fn candidate_for(contest: Contest, vote: Vote) -> Candidate {
  contest.lists[vote.list].candidates[vote.place]
}

// `list` is the one that the voter started from, or none for a blank sheet. Each vote takes one
// line, and the remaining lines are empty.
pub data Ballot { list: Size?, votes: List<Vote> }

pub table Fault     | message: Str {
  unknown_list      | "That list isn't in this election."
  too_many_votes    | "A ballot can't have more votes than there are seats."
  unknown_candidate | "That person isn't standing in this election."
  third_vote        | "Nobody can have more than two of your votes."
}

pub spec fn Ballot.is_valid(self, contest: Contest) -> Bool {
  (if @list is some(list) { list < contest.lists.size })
    and @votes.size <= contest.details.seats
    and every vote in @votes {
      vote.list < contest.lists.size
        and vote.place < contest.lists[vote.list].candidates.size
        and @votes.count(other => other == vote) <= 2
    }
}

pub fn Ballot.fault(self, contest: Contest) -> Fault? {
  claim (result is none) == @is_valid(contest)

  if @list is some(list) and list >= contest.lists.size { return :unknown_list }
  if @votes.size > contest.details.seats { return :too_many_votes }
  if not @votes.all(vote => is_standing(contest, vote)) { return :unknown_candidate }
  if @votes.any(vote => @count_for(vote) > 2) { return :third_vote }
  none
}

// The faults that striking names can't mend.
pub fn Ballot.stray_mark(self, contest: Contest) -> Fault? {
  if @list is some(list) and list >= contest.lists.size { return :unknown_list }
  if not @votes.all(vote => is_standing(contest, vote)) { return :unknown_candidate }
  none
}

fn is_standing(contest: Contest, vote: Vote) -> Bool {
  contest.lists.get(vote.list) is some(list) and vote.place < list.candidates.size
}

pub fn Ballot.count_for(self, vote: Vote) -> Int { @votes.count(other => other == vote) }
