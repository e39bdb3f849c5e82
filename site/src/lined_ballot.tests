import ../../share/election { Candidate, CandidateList, Details }

// Two lists of three, for four seats.
fn contest() -> Contest {
  candidates = List.filled_by(3, id => Candidate { id, name: "Someone" })
  lists = List.filled(2, CandidateList { association: "Staff", short_name: "S", candidates })
  Contest { details: Details { title: "Board", seats: 4 }, lists }
}

type ListNumber = Int where 0 <= it < 2
type Place = Int where 0 <= it < 3
type LineNumber = Int where 0 <= it < 4
type Stroke = strike(LineNumber) | add(ListNumber, Place)

test "a struck name comes back on its own line" {
  var lined = LinedBallot(contest(), 0)
  lined.strike(0)
  lined.strike(2)
  lined.add(Vote { list: 0, place: 2 })
  expect lined.lines.map(line => line.is_struck()) == [true, false, false, false]
}

test "names that were written in keep their order when the ballot is shown again" {
  var lined = LinedBallot(contest(), 0)
  lined.strike(1)
  lined.add(Vote { list: 1, place: 0 })
  lined.add(Vote { list: 0, place: 0 })
  expect LinedBallot.showing(contest(), lined.ballot()) == lined
}

test "whatever a voter does, the lines make a valid ballot that can be shown again" (
  start: ListNumber?,
  strokes: List<Stroke>,
) {
  var lined = LinedBallot(contest(), start.map(list => Size(list)))
  for stroke in strokes {
    match stroke {
      :strike(line) => lined.strike(line)
      :add(list, place) => {
        vote = Vote { list, place }
        if lined.obstacle(contest(), vote) is none { lined.add(vote) }
      }
    }

    expect lined.ballot().fault(contest()) is none
    expect sorted_votes(LinedBallot.showing(contest(), lined.ballot())) == sorted_votes(lined)
  }
}

test "the lines match a ballot with the same list and votes, in any order, and no other" {
  (a, b) = (Vote { list: 0, place: 0 }, Vote { list: 1, place: 0 })
  lined = LinedBallot.showing(contest(), Ballot { list: none, votes: [a, a, b] })
  expect lined.matches(Ballot { list: none, votes: [b, a, a] })
  expect not lined.matches(
    each(
      Ballot { list: 0, votes: [a, a, b] },
      Ballot { list: none, votes: [a, b, b] },
      Ballot { list: none, votes: [a, a, b, Vote { list: 1, place: 1 }] },
    )
  )
}

fn sorted_votes(lined: LinedBallot) -> List<Vote> {
  lined.ballot().votes.sorted_by(vote => (vote.list, vote.place))
}
