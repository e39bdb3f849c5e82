import ../../share/election { Candidate, CandidateList, Details }

// Two lists of three, for four seats.
fn contest() -> Contest {
  candidates = List.filled_by(3, id => Candidate { id, name: "Someone" })
  lists = List.filled(2, CandidateList { association: "Staff", short_name: "S", candidates })
  Contest { details: Details { title: "Board", seats: 4 }, lists }
}

type ListNumber = Int where 0 <= it < 2
type Place = Int where 0 <= it < 3
type LineNumber = Int where 0 <= it < 4
type Stroke = strike(LineNumber) | add(ListNumber, Place)

test "a struck name comes back on its own line" {
  var paper = Paper(contest(), 0)
  paper.strike(0)
  paper.strike(2)
  paper.add(Vote { list: 0, place: 2 })
  expect paper.lines.map(line => line.is_struck()) == [true, false, false, false]
}

test "names that were written in keep their order when the ballot is shown again" {
  var paper = Paper(contest(), 0)
  paper.strike(1)
  paper.add(Vote { list: 1, place: 0 })
  paper.add(Vote { list: 0, place: 0 })
  expect Paper.showing(contest(), paper.ballot()) == paper
}

test "whatever a voter does, the paper is a valid ballot that can be shown again" (
  start: ListNumber?,
  strokes: List<Stroke>,
) {
  var paper = Paper(contest(), start.map(list => Size(list)))
  for stroke in strokes {
    match stroke {
      :strike(line) => paper.strike(line)
      :add(list, place) => {
        vote = Vote { list, place }
        if paper.obstacle(contest(), vote) is none { paper.add(vote) }
      }
    }

    expect paper.ballot().fault(contest()) is none
    expect sorted_votes(Paper.showing(contest(), paper.ballot())) == sorted_votes(paper)
  }
}

test "a paper matches a ballot with the same list and votes, in any order, and no other" {
  (a, b) = (Vote { list: 0, place: 0 }, Vote { list: 1, place: 0 })
  paper = Paper.showing(contest(), Ballot { list: none, votes: [a, a, b] })
  expect paper.matches(Ballot { list: none, votes: [b, a, a] })
  expect not paper.matches(
    each(
      Ballot { list: 0, votes: [a, a, b] },
      Ballot { list: none, votes: [a, b, b] },
      Ballot { list: none, votes: [a, a, b, Vote { list: 1, place: 1 }] },
    )
  )
}

fn sorted_votes(paper: Paper) -> List<Vote> {
  paper.ballot().votes.sorted_by(vote => (vote.list, vote.place))
}
