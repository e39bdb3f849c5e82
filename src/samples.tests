// The election that most tests use. It has five seats, and lists of four, three and one.
import server/scenarios { TestClient }
import ../share/election { Candidate, CandidateList, Contest, Details }
import ./elections
import ./lists

pub fn list_of(association: Str, short_name: Str, names: [Str]) -> CandidateList {
  candidates = List.filled_by(names.size, at => Candidate { id: at, name: names[at] })
  CandidateList { association, short_name, candidates }
}

pub fn board() -> Contest {
  Contest {
    details: Details { title: "Board 2027", seats: 5 },
    lists: [
      list_of("Nurses", "NUR", ["Anna", "Bruno", "Carla", "Deniz"]),
      list_of("Technicians", "TEC", ["Eva", "Farid", "Greta"]),
      list_of("Doctors", "DOC", ["Hugo"]),
    ],
  }
}

// Enters an election and its lists, and returns its id.
pub fn prepared(officer: TestClient, contest: Contest = board()) -> Text {
  id = officer.send(Server.elections.create(contest.details))
  for list in contest.lists { officer.send(Server.lists.add(id, list)) }
  id
}

pub fn contest_of(client: TestClient, id: Str) -> Contest {
  client.send(Server.elections.overview(id)).contest
}
