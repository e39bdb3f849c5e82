// Who may see and do what. Queries and mutations get their rows from these functions, and don't
// test the user themselves. An export that takes `Staff` is only for officers and admins.
import server/backend { User }
import ./roles { Role }
import ./state { Election, State }

pub fn is_officer(user: User) -> Bool { user.role >= Role.officer.rank() }

// The elections that the user may see, by id, with the newest first.
pub fn elections(db: State, user: User) -> List<(Text, Election)> {
  var visible = db.elections.all().to_list().filter(_ => is_officer(user))
  visible.sort_by(((_, election)) => -election.created_at.ms())
  visible
}
