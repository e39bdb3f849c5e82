// The election that most tests use. It has five seats, and lists of four, three and one.
import server/scenarios { TestClient }
import ../share/ballot { Ballot, Vote }
import ../share/election { Candidate, CandidateList, Contest, Details }
import ./elections
import ./lists

pub fn list_of(association: Str, short_name: Str, names: [Str]) -> CandidateList {
  candidates = List.filled_by(names.size, at => Candidate { id: at, name: names[at] })
  CandidateList { association, short_name, candidates }
}

pub fn board() -> Contest {
  Contest {
    details: Details { title: "Board 2027", seats: 5 },
    lists: [
      list_of("Nurses", "NUR", ["Anna", "Bruno", "Carla", "Deniz"]),
      list_of("Technicians", "TEC", ["Eva", "Farid", "Greta"]),
      list_of("Doctors", "DOC", ["Hugo"]),
    ],
  }
}

// Enters an election and its lists, and returns its id.
pub fn prepared(officer: TestClient, contest: Contest = board()) -> Text {
  id = officer.send(Server.elections.create(contest.details))
  for list in contest.lists { officer.send(Server.lists.add(id, list)) }
  id
}

pub fn contest_of(client: TestClient, id: Str) -> Contest {
  client.send(Server.elections.overview(id)).contest
}

// A ballot in `board()` that starts from `list`, and has these names on it.
pub fn ballot_for(list: Size?, names: [Str]) -> Ballot {
  Ballot { list, votes: names.map(name => vote_for(name)) }
}

fn vote_for(name: Str) -> Vote {
  for list, entered in board().lists {
    if entered.candidates.find_where(it => it.name == name) is some(place) {
      return Vote { list, place }
    }
  }

  panic("that's not a candidate")
}
