// The elections that scenes start from, and the calls that many of them make.
import calls { ExportCall, Seen }
import time
import server/scenarios
import server/scenarios { TestClient }
import ../share/ballot { Ballot, Vote }
import ../share/election { Candidate, CandidateList, Contest, Details }
import ../share/striking { Written }
import ./account { joined, signed_in }
import ./closing
import ./elections
import ./lists
import ./people { appointed }
import ./polls
import ./roll
import ./state { Outcome }
import ./voting

pub fn list_of(association: Str, short_name: Str, names: [Str]) -> CandidateList {
  candidates = List.filled_by(names.size, at => Candidate { id: at, name: names[at] })
  CandidateList { association, short_name, candidates }
}

// The election that most tests use. It has five seats, and lists of four, three and one.
pub fn board() -> Contest {
  Contest {
    details: Details { title: "Board 2027", seats: 5 },
    lists: [
      list_of("Nurses", "NUR", ["Anna", "Bruno", "Carla", "Deniz"]),
      list_of("Technicians", "TEC", ["Eva", "Farid", "Greta"]),
      list_of("Doctors", "DOC", ["Hugo"]),
    ],
  }
}

// A smaller one, which the scenes about paper use.
pub fn committee() -> Contest {
  Contest {
    details: Details { title: "Committee", seats: 3 },
    lists: [
      list_of("Nurses", "NUR", ["Nora", "Nils", "Nina"]),
      list_of("Technicians", "TEC", ["Tom", "Tess", "Theo"]),
    ],
  }
}

pub const four_voters: [Str] = ["ann", "ben", "cleo", "dan"]

// Enters an election and its lists, and returns its id.
pub fn prepared(officer: TestClient, contest: Contest = board()) -> Text {
  id = officer.send(Server.elections.create(contest.details))
  for list in contest.lists { officer.send(Server.lists.add(id, list)) }
  id
}

pub fn contest_of(client: TestClient, id: Str) -> Contest {
  client.send(Server.elections.overview(id)).contest
}

// A ballot that starts from `list`, and has these names on it.
pub fn ballot_for(list: Size?, names: [Str], contest: Contest = board()) -> Ballot {
  Ballot { list, votes: names.map(name => vote_for(name, contest)) }
}

fn vote_for(name: Str, contest: Contest) -> Vote {
  for list, entered in contest.lists {
    if entered.candidates.find_where(it => it.name == name) is some(place) {
      return Vote { list, place }
    }
  }

  panic("that's not a candidate")
}

// Worked out by hand:
// - The Nurses have 9 votes: Carla 4, Anna 2, Deniz 1, Bruno 0, and 2 empty lines.
// - The Technicians have 5: Farid 2, Eva 1, Greta 0, and 2 empty lines.
// - The Doctors have 8: Hugo 5, and 3 empty lines.
// The seats go at averages of 9, 8, 5, 4.5 and 3. The Doctors would take the last with 4, but have
// no second candidate.
pub fn six_ballots() -> List<Ballot> {
  [
    ballot_for(0, ["Anna", "Carla", "Carla"]),
    ballot_for(1, ["Farid", "Farid", "Hugo"]),
    ballot_for(2, ["Hugo", "Hugo"]),
    ballot_for(none, ["Carla", "Carla", "Hugo", "Hugo", "Deniz"]),
    ballot_for(none, ["Anna", "Eva"]),
    ballot_for(none, []),
  ]
}

// Scenes start on the Monday before this.
pub fn friday() -> Moment {
  time.parse("2027-03-05T18:00:00Z") else panic("that's a time")
}

// A draft with these voters' addresses on its roll, and any paper voters.
fn prepared_for(officer: TestClient, voters: [Str], on_paper: Str?, contest: Contest) -> Text {
  id = prepared(officer, contest)
  addresses = voters.map(name => "{name}@example.com").join(" ")
  if not voters.is_empty() { _ = officer.send(Server.roll.add(id, addresses)) }
  if on_paper is some(pasted) { _ = officer.send(Server.roll.add_on_paper(id, pasted)) }
  id
}

pub fn open_voting(officer: TestClient, id: Str, closes_at: Moment = friday()) {
  officer.send(Server.polls.open(id, Seen.of(contest_of(officer, id)), closes_at))
}

// Opens an election to these voters, and returns its id.
pub fn opened(
  officer: TestClient,
  voters: [Str],
  contest: Contest = board(),
  closes_at: Moment = friday(),
  on_paper: Str? = none,
) -> Text {
  id = prepared_for(officer, voters, on_paper, contest)
  open_voting(officer, id, closes_at)
  id
}

pub const five_on_paper = "101, Paul\n102, Pia\n103, Pete\n104, Petra\nA7, Pablo"

// A draft of the committee's election, with Ann, Ben and five paper voters on its roll.
pub fn prepared_with_paper(officer: TestClient) -> Text {
  prepared_for(officer, ["ann", "ben"], five_on_paper, committee())
}

pub fn opened_with_paper(officer: TestClient, closes_at: Moment = friday()) -> Text {
  opened(officer, ["ann", "ben"], committee(), closes_at, five_on_paper)
}

// Who is on a roll, by how far they've got. `on_paper` is as an officer would paste it.
pub data Roll {
  voted: List<Text> = [],
  not_voted: List<Text> = [],
  no_account: List<Text> = [],
  on_paper: Text? = none,
}

pub const with_five_on_paper = Roll { voted: ["ann", "ben"], on_paper: five_on_paper }

pub const with_four_addresses = Roll {
  voted: ["ann", "ben"],
  not_voted: ["cleo"],
  no_account: ["dan"],
  on_paper: "101, Paul\n102, Pia",
}

pub const with_ben_to_vote = Roll {
  voted: ["ann"],
  not_voted: ["ben"],
  on_paper: "101, Paul\n102, Pia",
}

// Their numbers are 101 to 113.
pub const with_thirteen_on_paper = Roll {
  on_paper: List.filled_by(13, at => "{101 + at}, Voter {at + 1}").join("\n"),
}

// An open election, whose officers are Olga and Omar. Up to two have voted, both from the Nurses'
// list: the first cast Nora, Nils and Nils, and the second Nora, Nora and an empty line.
pub fn under_way(voters: Roll, contest: Contest = committee()) -> Text {
  ((olga, _), _) = (appointed("olga", :officer), appointed("omar", :officer))
  names = voters.voted + voters.not_voted + voters.no_account
  id = opened(olga, names.map(name => name[..]), contest, on_paper: voters.on_paper)
  for name in voters.not_voted { _ = joined(name) }
  ballots = [
    ballot_for(0, ["Nora", "Nils", "Nils"], committee()),
    ballot_for(0, ["Nora", "Nora"], committee()),
  ]
  for at, name in voters.voted { joined(name).send(casting(id, ballots[at])) }
  id
}

// That election after its closing time. Returns its id, Olga and Omar.
pub fn at_paper_count(
  voters: Roll = with_five_on_paper,
  contest: Contest = committee(),
) -> (Text, TestClient, TestClient) {
  id = under_way(voters, contest)
  scenarios.wait(24h * 5)
  (id, signed_in("olga"), signed_in("omar"))
}

// One of the committee's lists, with nothing changed.
pub fn unchanged(list: Size) -> Written {
  :marked(Ballot { list, votes: List.filled_by(3, place => Vote { list, place }) })
}

// A sheet in the committee's election.
pub fn sheet_for(list: Size?, names: [Str]) -> Written {
  :marked(ballot_for(list, names, committee()))
}

pub fn casting(id: Str, ballot: Ballot, replacing: Int = 0) -> ExportCall<()> {
  Server.voting.cast(id, Seen.of(replacing), ballot)
}

// Closes an election as the officer sees it now.
pub fn closing_early(officer: TestClient, id: Str) -> ExportCall<()> {
  Server.closing.close_early(id, Seen.of(officer.send(Server.elections.overview(id)).revision))
}

// Opens an election, and has a different voter cast each ballot. Ann is on its roll too.
pub fn voted_in(officer: TestClient, ballots: [Ballot], contest: Contest = board()) -> Text {
  id = opened(officer, ["ann"], contest)
  for number, ballot in ballots {
    _ = officer.send(Server.roll.add(id, "voter{number}@example.com"))
    joined("voter{number}").send(casting(id, ballot))
  }

  id
}

// The result as it stands now. An early close has to have saved it by the time of its reply.
pub fn outcome_of(client: TestClient, id: Str) -> Outcome? {
  if client.send(Server.elections.overview(id)).phase is :closed(outcome) { outcome } else { none }
}

// The same once closing's job has had time to run, since that's what counts a signed election.
pub fn settled_outcome_of(client: TestClient, id: Str) -> Outcome? {
  scenarios.wait(2s)
  outcome_of(client, id)
}
