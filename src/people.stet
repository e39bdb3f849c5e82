// What officers and admins do to other people's accounts. Each can change those of a lower rank,
// and admins can also demote or disable each other. Nobody can change their own, so an admin is
// always left.
//
// Nothing here sets a password or an address, since whoever can do that can sign in as anyone, and
// read what's private to them. Everyone joins by themselves, and an admin then gives roles.
import fields
import server/backend { Staff, Tx }
import server/members
import ../share/attempt { Attempt }
import ./account
import ./record
import ./roles
import ./roles { Role }
import ./state { database, Entry, Event, State }

// If the role went to whoever joined first, a stranger could take over a new server. If no admin
// can sign in, a new ADMIN_EMAIL adds another, who can then disable the old ones.
pub fn add_first_admin() {
  members.add_admin_from_env_with(
    "ADMIN_EMAIL",
    "ADMIN_PASSWORD",
    database,
    Role.admin.rank(),
    (draft, admin) => {
      draft.state.names.insert(admin.id, "Admin")
      draft.state.addresses.insert(admin.id, admin.name.lower_ascii())
    },
  )
}

pub data Person {
  key id: Text,
  name: Text,
  email: Text,
  role: Role,
  is_invited: Bool,
  is_disabled: Bool,
  may_change: Bool,
}

pub Person is fields.Fields

export query list(staff: Staff) -> List<Person> {
  database.members().list().items.map(member => Person {
    id: member.id,
    name: account.name_of(database.state(), member.id),
    email: member.name,
    role: roles.with_rank(member.role),
    is_invited: member.invited,
    is_disabled: member.disabled,
    may_change: member.role < staff.role
      or (member.role == staff.role and staff.role >= Role.admin.rank() and member.id != staff.id),
  })
}

// An earlier version could invite people. This removes one who hasn't accepted, which ends their
// link and frees their address, so that they can join.
export mutation withdraw(staff: Staff, edit db: State, edit tx: Tx, id: Text) {
  members.withdraw_invitation(edit tx, id, members.as_staff(staff), database)
  db.names.remove(id)
  db.addresses.remove(id)
}

export mutation set_role(
  staff: Staff,
  edit _db: State,
  edit tx: Tx,
  id: Text,
  role: Role,
  _attempt: Attempt? = none,  // so that the page doesn't take a new press for a retry
) {
  roles.check_at_least(staff.role, :admin)
  members.set_role(edit tx, id, role.rank(), members.as_staff(staff), database)
}

// For someone who has left. They're signed out and can't sign in, and their rows stay. This also
// keeps them from voting, so it takes an admin, and goes in the record.
export mutation set_disabled(
  staff: Staff,
  edit db: State,
  edit tx: Tx,
  id: Text,
  is_disabled: Bool,
  _attempt: Attempt? = none,  // so that the page doesn't take a new press for a retry
) {
  // If the account changes, each open election whose roll has its address gets a line that says so.
  // No other record changes.
  spec is_change = (old tx).members.get(id)?.disabled == not is_disabled
  spec line = Entry {
    at: (old tx).now,
    user_id: (old tx).user_id,
    event: if is_disabled { :disabled_voter } else { :enabled_voter },
    voter: (old db).addresses.row(id),
  }

  claim if succeeds {
    every election: Text {
      spec lines = (old db).record.count_in(:under(election))
      if is_change
          and line.voter is some(address)
          and (old db).roll.row((election, address)) is not none
          and (old db).elections.row(election)?.phase is some(:open(closes_at))
          and tx.now < closes_at {
        db.record.count_in(:under(election)) == lines + 1
          and 0 <= lines <= Int.max_value()
          and db.record.row((election, lines)) == line
      } else {
        db.record.count_in(:under(election)) == lines
      }
    }
  }

  roles.check_at_least(staff.role, :admin)
  was_disabled = tx.members.get(id)?.disabled
  if is_disabled {
    members.disable(edit tx, id, members.as_staff(staff), database)
  } else {
    members.enable(edit tx, id, members.as_staff(staff), database)
  }

  if was_disabled == not is_disabled and db.addresses.get(id) is some(address) {
    event: Event = if is_disabled { :disabled_voter } else { :enabled_voter }
    entry = Entry { at: tx.now, user_id: tx.user_id, event, voter: address }
    record.add_to_each(edit db.record, open_elections_of(db, address, tx.now), entry)
  }
}

fn open_elections_of(db: State, address: Str, now: Moment) -> List<Text> {
  db.elections.all().keys().filter(id => {
    db.roll.has((id, address))
      and db.elections.get(id)?.phase is some(:open(closes_at))
      and now < closes_at
  })
}
