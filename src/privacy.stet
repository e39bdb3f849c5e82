// Proves that no reply tells anyone else how someone voted. Nothing calls this code.
//
// It makes one call on two servers, which differ only in what's inside one ballot, and proves that
// they give the same reply or the same refusal. After a mutation they still differ in nothing else,
// so the same goes for any series of calls, up to a count. Each export that takes `db` has a
// function here, so add one for each new export.
import calls { Edit, Seen }
import extra/data_table { Query }
import server/backend { Staff, Tx, User }
import server/members { Members }
import server/private_rows { Private }
import ../share/attempt { Attempt }
import ../share/ballot { Ballot }
import ../share/election { CandidateList, Contest, Details }
import ../share/striking { Written }
import ./account
import ./closing
import ./elections
import ./lists
import ./people
import ./polls
import ./record
import ./roles { Role }
import ./roll
import ./sheets
import ./signing
import ./state { CastBallot, RollKey, State }
import ./ticks
import ./voting

// Two servers' data, which is the same apart from what's inside `voter`'s ballot at `key`.
pub type Twins { one: State, other: State, key: RollKey, voter: Text }
  claim identical(@other, State { ..@one, ballots: @other.ballots })
  claim @other.ballots.differs_only_at(@one.ballots, @key)
  claim @one.ballots.row(@key) is some(sealed) and sealed.owner == @voter
  claim @other.ballots.row(@key) is some(sealed) and sealed.owner == @voter

// Any ballot can be swapped for any other, so those claims leave no case out.
pub fn Twins.of(db: State, key: RollKey, instead: CastBallot) -> Twins? {
  voter = (try db.ballots.get(key)).owner
  var other = copy db
  other.ballots.put(key, Private(voter, instead))
  Twins { one: copy db, other, key, voter }
}

pub type Alike = ProofOnly<Bool>

type Reply<T, E> = sent(T) | refused(E)

fn reply_to<T, E>(call: fn() -> T fails E) -> Reply<T, E> {
  :sent(call() catch refusal { return :refused(refusal) })
}

// ## Queries

fn reads_alike<T, E>(twins: Twins, query: fn(State) -> T fails E) -> Alike {
  (first, second) = (reply_to(() => query(twins.one)), reply_to(() => query(twins.other)))
  proof_only(identical(first, second))
}

pub fn account_my_name(twins: Twins, user: User) -> Alike fails nothing {
  claim result

  reads_alike(twins, db => account.my_name(user, db))
}

pub fn elections_list(twins: Twins, user: User) -> Alike fails nothing {
  claim result

  reads_alike(twins, db => elections.list(user, db))
}

pub fn elections_overview(twins: Twins, user: User, id: Text) -> Alike fails nothing {
  claim result

  reads_alike(twins, db => elections.overview(user, db, id))
}

pub fn record_list(twins: Twins, user: User, id: Text) -> Alike fails nothing {
  claim result

  reads_alike(twins, db => record.list(user, db, id))
}

pub fn roll_list(twins: Twins, staff: Staff, accounts: Members, id: Text, query: Query) -> Alike
    fails nothing {
  claim result

  reads_alike(twins, db => roll.page(staff, db, accounts, id, query))
}

pub fn sheets_list(twins: Twins, staff: Staff, id: Text, query: Query) -> Alike fails nothing {
  claim result

  reads_alike(twins, db => sheets.list(staff, db, id, query))
}

pub fn signing_progress(twins: Twins, staff: Staff, id: Text) -> Alike fails nothing {
  claim result

  reads_alike(twins, db => signing.progress(staff, db, id))
}

pub fn ticks_list(twins: Twins, staff: Staff, accounts: Members, id: Text, query: Query) -> Alike
    fails nothing {
  claim result

  reads_alike(twins, db => ticks.page(staff, db, accounts, id, query))
}

pub fn voting_mine(twins: Twins, user: User, id: Text) -> Alike fails nothing {
  claim result

  if user.id == twins.voter { return proof_only(true) }
  reads_alike(twins, db => voting.mine(user, db, id))
}

// ## Mutations

// Both servers draw the same numbers, whatever those are.
pub shared type Luck { number: Int, bytes: List<u8> }

Luck is Random {
  fn below(self, n: Int) -> Int {
    if 0 <= @number < n { @number } else { 0 }
  }

  fn bytes(self, n: Int) -> List<u8> { List.filled_by(n, at => @bytes.get(at) else 0) }
}

// What most mutations are given, apart from the data.
pub data Call { staff: Staff, id: Text, tx: Tx }

// This compares the transactions too, since they hold the accounts and any mail.
fn writes_alike<T, E>(
  edit one: State,
  edit other: State,
  call: Call,
  mutation: fn(edit State, edit Tx) -> T fails E,
) -> Alike {
  (first, second) = (run(edit one, call, mutation), run(edit other, call, mutation))
  proof_only(identical(first, second))
}

fn run<T, E>(
  edit db: State,
  call: Call,
  mutation: fn(edit State, edit Tx) -> T fails E,
) -> (Reply<T, E>, Tx) {
  var tx = copy call.tx
  reply = reply_to(() => mutation(edit db, edit tx))
  (reply, tx)
}

pub fn voting_cast(
  edit twins: Twins,
  call: Call,
  user: User,
  seen: Seen<Int>,
  ballot: Ballot,
) -> Alike fails nothing {
  claim result

  if user.id == twins.voter { return proof_only(true) }
  writes_alike(edit twins.one, edit twins.other, call, (db, tx) => {
    voting.cast(user, edit db, edit tx, call.id, seen, ballot)
  })
}

pub fn elections_create(edit twins: Twins, call: Call, luck: Luck, details: Details) -> Alike
    fails nothing {
  claim result

  with Random = luck {
    writes_alike(edit twins.one, edit twins.other, call, (db, tx) => {
      elections.create(call.staff, edit db, tx.now, details)
    })
  }
}

pub fn elections_update(edit twins: Twins, call: Call, change: Edit<Details>) -> Alike
    fails nothing {
  claim result

  writes_alike(edit twins.one, edit twins.other, call, (db, _) => {
    elections.update(call.staff, edit db, call.id, change)
  })
}

pub fn elections_delete(edit twins: Twins, call: Call, seen: Seen<Contest>) -> Alike fails nothing {
  claim result

  writes_alike(edit twins.one, edit twins.other, call, (db, _) => {
    elections.delete(call.staff, edit db, call.id, seen)
  })
}

pub fn lists_add(edit twins: Twins, call: Call, luck: Luck, list: CandidateList) -> Alike
    fails nothing {
  claim result

  with Random = luck {
    writes_alike(edit twins.one, edit twins.other, call, (db, _) => {
      lists.add(call.staff, edit db, call.id, list)
    })
  }
}

pub fn lists_update(
  edit twins: Twins,
  call: Call,
  list_id: Text,
  change: Edit<CandidateList>,
) -> Alike fails nothing {
  claim result

  writes_alike(edit twins.one, edit twins.other, call, (db, _) => {
    lists.update(call.staff, edit db, call.id, list_id, change)
  })
}

pub fn lists_remove(edit twins: Twins, call: Call, seen: Seen<CandidateList>) -> Alike
    fails nothing {
  claim result

  writes_alike(edit twins.one, edit twins.other, call, (db, _) => {
    lists.remove(call.staff, edit db, call.id, seen)
  })
}

pub fn roll_add(edit twins: Twins, call: Call, pasted: Text) -> Alike fails nothing {
  claim result

  writes_alike(edit twins.one, edit twins.other, call, (db, tx) => {
    roll.add(call.staff, edit db, edit tx, call.id, pasted)
  })
}

pub fn roll_add_on_paper(edit twins: Twins, call: Call, pasted: Text) -> Alike fails nothing {
  claim result

  writes_alike(edit twins.one, edit twins.other, call, (db, tx) => {
    roll.add_on_paper(call.staff, edit db, edit tx, call.id, pasted)
  })
}

pub fn roll_remove(edit twins: Twins, call: Call, address_or_number: Text) -> Alike fails nothing {
  claim result

  writes_alike(edit twins.one, edit twins.other, call, (db, tx) => {
    roll.remove(call.staff, edit db, tx.now, call.id, address_or_number)
  })
}

pub fn polls_open(edit twins: Twins, call: Call, seen: Seen<Contest>, closes_at: Moment) -> Alike
    fails nothing {
  claim result

  writes_alike(edit twins.one, edit twins.other, call, (db, tx) => {
    polls.open(call.staff, edit db, edit tx, call.id, seen, closes_at)
  })
}

pub fn polls_extend(edit twins: Twins, call: Call, closes_at: Moment) -> Alike fails nothing {
  claim result

  writes_alike(edit twins.one, edit twins.other, call, (db, tx) => {
    polls.extend(call.staff, edit db, edit tx, call.id, closes_at)
  })
}

pub fn ticks_set(edit twins: Twins, call: Call, address_or_number: Text, has_come: Bool) -> Alike
    fails nothing {
  claim result

  writes_alike(edit twins.one, edit twins.other, call, (db, tx) => {
    ticks.set(call.staff, edit db, edit tx, call.id, address_or_number, has_come)
  })
}

pub fn sheets_enter(
  edit twins: Twins,
  call: Call,
  written: Written,
  dialog_attempt: Attempt?,
) -> Alike fails nothing {
  claim result

  writes_alike(edit twins.one, edit twins.other, call, (db, tx) => {
    sheets.enter(call.staff, edit db, edit tx, call.id, written, dialog_attempt: dialog_attempt)
  })
}

pub fn sheets_correct(
  edit twins: Twins,
  call: Call,
  number: Int,
  seen: Seen<Int>,
  written: Written,
) -> Alike fails nothing {
  claim result

  writes_alike(edit twins.one, edit twins.other, call, (db, tx) => {
    sheets.correct(call.staff, edit db, edit tx, call.id, number, seen, written)
  })
}

pub fn sheets_delete(edit twins: Twins, call: Call, number: Int, seen: Seen<Int>) -> Alike
    fails nothing {
  claim result

  writes_alike(edit twins.one, edit twins.other, call, (db, tx) => {
    sheets.delete(call.staff, edit db, edit tx, call.id, number, seen)
  })
}

pub fn signing_sign(edit twins: Twins, call: Call, seen: Seen<Int>) -> Alike fails nothing {
  claim result

  writes_alike(edit twins.one, edit twins.other, call, (db, tx) => {
    signing.sign(call.staff, edit db, edit tx, call.id, seen)
  })
}

pub fn people_withdraw(edit twins: Twins, call: Call) -> Alike fails nothing {
  claim result

  writes_alike(edit twins.one, edit twins.other, call, (db, tx) => {
    people.withdraw(call.staff, edit db, edit tx, call.id)
  })
}

pub fn people_set_role(edit twins: Twins, call: Call, role: Role) -> Alike fails nothing {
  claim result

  writes_alike(edit twins.one, edit twins.other, call, (db, tx) => {
    people.set_role(call.staff, edit db, edit tx, call.id, role)
  })
}

pub fn people_set_disabled(edit twins: Twins, call: Call, is_disabled: Bool) -> Alike
    fails nothing {
  claim result

  writes_alike(edit twins.one, edit twins.other, call, (db, tx) => {
    people.set_disabled(call.staff, edit db, edit tx, call.id, is_disabled)
  })
}

// Closing saves the totals, which do depend on the ballot, so only its reply is compared.
pub fn closing_close_early(twins: Twins, call: Call, luck: Luck, seen: Seen<Int>) -> Alike
    fails nothing {
  claim result

  var one = copy twins.one, other = copy twins.other

  with Random = luck {
    // allow(lost-edit): these are two trial runs.
    writes_alike(edit one, edit other, call, (db, tx) => {
      closing.close_early(call.staff, edit db, edit tx, call.id, seen)
    })
  }
}
