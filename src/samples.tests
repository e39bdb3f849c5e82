// The election that most tests use. It has five seats, and lists of four, three and one.
import calls { ExportCall, Seen }
import time
import server/scenarios
import server/scenarios { TestClient }
import ../share/ballot { Ballot, Vote }
import ../share/election { Candidate, CandidateList, Contest, Details }
import ../share/striking { Written }
import ./account { joined, signed_in }
import ./closing
import ./elections
import ./lists
import ./people { appointed }
import ./polls
import ./roll
import ./voting

pub fn list_of(association: Str, short_name: Str, names: [Str]) -> CandidateList {
  candidates = List.filled_by(names.size, at => Candidate { id: at, name: names[at] })
  CandidateList { association, short_name, candidates }
}

pub fn board() -> Contest {
  Contest {
    details: Details { title: "Board 2027", seats: 5 },
    lists: [
      list_of("Nurses", "NUR", ["Anna", "Bruno", "Carla", "Deniz"]),
      list_of("Technicians", "TEC", ["Eva", "Farid", "Greta"]),
      list_of("Doctors", "DOC", ["Hugo"]),
    ],
  }
}

// A smaller one, for the scenes about what an officer can do to four voters.
pub fn committee() -> Contest {
  Contest {
    details: Details { title: "Committee", seats: 3 },
    lists: [
      list_of("Nurses", "NUR", ["Nora", "Nils", "Nina"]),
      list_of("Technicians", "TEC", ["Tom", "Tess", "Theo"]),
    ],
  }
}

pub const four_voters: [Str] = ["ann", "ben", "cleo", "dan"]

// Enters an election and its lists, and returns its id.
pub fn prepared(officer: TestClient, contest: Contest = board()) -> Text {
  id = officer.send(Server.elections.create(contest.details))
  for list in contest.lists { officer.send(Server.lists.add(id, list)) }
  id
}

pub fn contest_of(client: TestClient, id: Str) -> Contest {
  client.send(Server.elections.overview(id)).contest
}

// A ballot that starts from `list`, and has these names on it.
pub fn ballot_for(list: Size?, names: [Str], contest: Contest = board()) -> Ballot {
  Ballot { list, votes: names.map(name => vote_for(name, contest)) }
}

fn vote_for(name: Str, contest: Contest) -> Vote {
  for list, entered in contest.lists {
    if entered.candidates.find_where(it => it.name == name) is some(place) {
      return Vote { list, place }
    }
  }

  panic("that's not a candidate")
}

// Worked out by hand:
// - The Nurses have 9 votes: Carla 4, Anna 2, Deniz 1, Bruno 0, and 2 empty lines.
// - The Technicians have 5: Farid 2, Eva 1, Greta 0, and 2 empty lines.
// - The Doctors have 8: Hugo 5, and 3 empty lines.
// The seats go at averages of 9, 8, 5, 4.5 and 3. The Doctors would take the last with 4, but have
// no second candidate.
pub fn six_ballots() -> List<Ballot> {
  [
    ballot_for(0, ["Anna", "Carla", "Carla"]),
    ballot_for(1, ["Farid", "Farid", "Hugo"]),
    ballot_for(2, ["Hugo", "Hugo"]),
    ballot_for(none, ["Carla", "Carla", "Hugo", "Hugo", "Deniz"]),
    ballot_for(none, ["Anna", "Eva"]),
    ballot_for(none, []),
  ]
}

// Scenes start on the Monday before this.
pub fn friday() -> Moment {
  time.parse("2027-03-05T18:00:00Z") else panic("that's a time")
}

// Opens an election to these voters, and returns its id.
pub fn opened(
  officer: TestClient,
  voters: [Str],
  contest: Contest = board(),
  closes_at: Moment = friday(),
) -> Text {
  id = prepared(officer, contest)
  _ = officer.send(Server.roll.add(id, voters.map(name => "{name}@example.com").join(" ")))
  officer.send(Server.polls.open(id, Seen.of(contest_of(officer, id)), closes_at))
  id
}

pub const five_on_paper = "101, Paul\n102, Pia\n103, Pete\n104, Petra\nA7, Pablo"

// A draft of the committee's election, with Ann, Ben and five paper voters on its roll.
pub fn prepared_with_paper(officer: TestClient) -> Text {
  id = prepared(officer, committee())
  _ = officer.send(Server.roll.add(id, "ann@example.com ben@example.com"))
  _ = officer.send(Server.roll.add_on_paper(id, five_on_paper))
  id
}

pub fn open_until_friday(officer: TestClient, id: Str) {
  officer.send(Server.polls.open(id, Seen.of(contest_of(officer, id)), friday()))
}

pub fn opened_with_paper(officer: TestClient) -> Text {
  id = prepared_with_paper(officer)
  open_until_friday(officer, id)
  id
}

// Ann casts Nora, Nils and Nils, and Ben casts Nora, Nora and an empty line, both from the Nurses'
// list. The closing time then comes. Returns the election's id, and the officers Olga and Omar.
pub fn at_paper_count() -> (Text, TestClient, TestClient) {
  _ = appointed("omar", :officer)
  id = opened_with_paper(appointed("olga", :officer).0)
  vote_online(id)
  scenarios.wait(24h * 5)
  (id, signed_in("olga"), signed_in("omar"))
}

fn vote_online(id: Str) {
  joined("ann").send(casting(id, ballot_for(0, ["Nora", "Nils", "Nils"], committee())))
  joined("ben").send(casting(id, ballot_for(0, ["Nora", "Nora"], committee())))
}

// An open election in which Ann and Ben have voted in the same way. Cleo and Dan are on its roll by
// address too, and only Cleo has an account.
pub fn opened_to_four(on_paper: Str? = "101, Paul\n102, Pia") -> Text {
  ((olga, _), _, _) = (appointed("olga", :officer), appointed("omar", :officer), joined("cleo"))
  id = prepared(olga, committee())
  _ = olga.send(Server.roll.add(id, four_voters.map(name => "{name}@example.com").join(" ")))
  if on_paper is some(voters) { _ = olga.send(Server.roll.add_on_paper(id, voters)) }
  open_until_friday(olga, id)
  vote_online(id)
  id
}

// That election at its paper count, with Olga and Omar.
pub fn counting_for_four() -> (Text, TestClient, TestClient) {
  id = opened_to_four()
  scenarios.wait(24h * 5)
  (id, signed_in("olga"), signed_in("omar"))
}

// An open election whose roll has Ann, Ben, 101 Paul and 102 Pia. Only Ann has voted.
pub fn waiting_for_ben() -> Text {
  ((olga, _), _, _) = (appointed("olga", :officer), appointed("omar", :officer), joined("ben"))
  id = prepared(olga, committee())
  _ = olga.send(Server.roll.add(id, "ann@example.com ben@example.com"))
  _ = olga.send(Server.roll.add_on_paper(id, "101, Paul\n102, Pia"))
  open_until_friday(olga, id)
  joined("ann").send(casting(id, ballot_for(0, ["Nora", "Nils", "Nils"], committee())))
  id
}

// An election at its paper count, whose roll has just the paper voters 101 to 113.
pub fn counting_for_thirteen(contest: Contest = committee()) -> (Text, TestClient, TestClient) {
  ((olga, _), (omar, _)) = (appointed("olga", :officer), appointed("omar", :officer))
  id = prepared(olga, contest)
  voters = List.filled_by(13, at => "{101 + at}, Voter {at + 1}")
  _ = olga.send(Server.roll.add_on_paper(id, voters.join("\n")))
  olga.send(Server.polls.open(id, Seen.of(contest_of(olga, id)), Clock.now() + 1m))
  scenarios.wait(2m)
  (id, olga, omar)
}

// One of the committee's lists, with nothing changed.
pub fn unchanged(list: Size) -> Written {
  :marked(Ballot { list, votes: List.filled_by(3, place => Vote { list, place }) })
}

// A sheet in the committee's election.
pub fn sheet_for(list: Size?, names: [Str]) -> Written {
  :marked(ballot_for(list, names, committee()))
}

pub fn casting(id: Str, ballot: Ballot, replacing: Int = 0) -> ExportCall<()> {
  Server.voting.cast(id, Seen.of(replacing), ballot)
}

// Closes an election as the officer sees it now.
pub fn closing_early(officer: TestClient, id: Str) -> ExportCall<()> {
  Server.closing.close_early(id, Seen.of(officer.send(Server.elections.overview(id)).revision))
}

// Opens an election, and has a different voter cast each ballot. Ann is on its roll too.
pub fn voted_in(officer: TestClient, ballots: [Ballot], contest: Contest = board()) -> Text {
  id = opened(officer, ["ann"], contest)
  for number, ballot in ballots {
    _ = officer.send(Server.roll.add(id, "voter{number}@example.com"))
    joined("voter{number}").send(casting(id, ballot))
  }

  id
}
