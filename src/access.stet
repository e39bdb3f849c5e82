// Who may see and do what. Queries and mutations get their rows from these functions, and don't
// test the user themselves. An export that takes `Staff` is only for officers and admins.
import calls
import server/backend { Staff, User }
import ./roles { Role }
import ./state { Election, State }

pub fn is_officer(user: User) -> Bool { user.role >= Role.officer.rank() }

// The elections that the user may see, by id, with the newest first.
pub fn elections(db: State, user: User) -> List<(Text, Election)> {
  var visible = db.elections.all().to_list().filter(_ => is_officer(user))
  visible.sort_by(((_, election)) => -election.created_at.ms())
  visible
}

// This is the same whether an election is hidden or doesn't exist.
const no_such_election = "There's no such election, or you aren't on its roll."

pub fn election(db: State, user: User, id: Str) -> Election {
  if db.elections.get(id) is some(saved) and is_officer(user) { return saved }
  fail calls.not_found(no_such_election)
}

pub fn election_to_prepare(db: State, _: Staff, id: Str) -> Election {
  db.elections.get(id) else fail calls.not_found("That election has been deleted.")
}

// The addresses on an election's roll, in order.
pub fn roll(db: State, _: Staff, id: Str) -> List<Text> {
  db.roll.all().under(id).keys().map(key => key.1)
}
