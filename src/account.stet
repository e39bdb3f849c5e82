// Joining, signing in, and a user's own account.
import calls
import server/backend { Password, Session, User }
import server/members { Members }
import ../share/election
import ./access
import ./account_mail
import ./roles { Role }
import ./state { database, State }

pub type UserName = election.Name

pub fn name_of(db: State, user_id: Str) -> Text { db.names.get(user_id) else "" }

// An invitation that an older version sent can be disabled, but has no name until it's accepted.
pub data Account { has_joined: Bool = false, name: Text = "", is_disabled: Bool = false }

// All its fields have their defaults if the address has neither an account nor an invitation.
pub fn at_address(db: State, accounts: Members, address: Str) -> Account {
  (user_id, _) = db.addresses.find(it => it.address, address) else return Account {}
  member = accounts.get(user_id) else return Account {}
  if member.invited { return Account { is_disabled: member.disabled } }
  Account { has_joined: true, name: name_of(db, user_id), is_disabled: member.disabled }
}

export query my_name(user: User, db: State) -> Text { name_of(db, user.id) }

export query is_officer(user: User) -> Bool { access.is_officer(user) }
export query is_admin(user: User) -> Bool { user.role >= Role.admin.rank() }

const invited_earlier = "You were invited, so choose a password by the link in your invitation. If it has expired, ask an officer to delete it, and then join."

// The page calls this twice: the first call mails a code, and the second brings it. Without that, a
// stranger could take someone's address, and be given their records by staff who go by it. The
// function that's passed last runs in the transaction that adds the user. It can refuse them or
// save rows.
export mutation join(
  edit session: Session,
  name: UserName,
  email: Text,
  password: Password,
  code: Text?,
) by anyone {
  safe to repeat

  account_mail.check_can_send()
  backend.sign_up_with_code(edit session, email, password, code, database, (draft, user) => {
    draft.state.names.insert(user.id, name)
    draft.state.addresses.insert(user.id, user.name.lower_ascii())
  }) catch calls.CallError(refusal) {
    // The library's own message says to ask for another invitation.
    if refusal.code == "invited" { fail calls.CallError { ..refusal, message: invited_earlier } }
    fail refusal
  }
}

export mutation sign_in(edit session: Session, email: Text, password: Password) by anyone {
  safe to repeat

  backend.sign_in(edit session, email, password, database)
}

export mutation change_password(
  edit session: Session,
  user: User,
  old_password: Password,
  new_password: Password,
) {
  backend.change_password(edit session, user, old_password, new_password, database, (_, _) => {})
}
