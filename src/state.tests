// These tests break each rule in `State.rules` on purpose. The mutations never do, so nothing else
// would notice if a rule were weakened or removed.
import ./samples { board, list_of }

const officer = Role.officer.rank()
const deadline = Moment.epoch() + 1h

fn draft(contest: Contest) -> Election { Election { contest, created_at: Moment.epoch() } }
fn open_board() -> Election { Election { ..draft(board()), phase: :open(deadline) } }

// Returns whether the rules let `user_id` make this edit, while an election is open to Ann and Bo.
fn is_allowed(user_id: Str, role: Int = 0, make_edit: fn(edit State)) -> Bool {
  var before = State {}
  before.elections.put("open", open_board())
  for name in ["ann", "bo"] { before.roll.put(("open", "{name}@x.org"), Moment.epoch()) }
  var after = copy before, tx = saved_state.fake_tx(user_id, Moment.epoch(), role)
  make_edit(edit after)
  saved_state.run_rules(before, after, edit tx)
  tx.broken_rule is none
}

test "only an officer can set someone else's name" {
  expect is_allowed("ann", db => db.names.put("ann", "Ann"))
  expect not is_allowed("bo", db => db.names.put("ann", "Ann"))
  expect is_allowed("bo", officer, db => db.names.put("ann", "Ann"))
}

test "only an officer can change an election or its roll" {
  expect not is_allowed("ann", db => db.roll.put(("open", "cy@x.org"), Moment.epoch()))
  expect is_allowed("ann", officer, db => db.elections.put("new", draft(board())))
  expect not is_allowed("ann", db => db.elections.put("new", draft(board())))
}

test "no list is too long, and nobody stands twice" {
  var contest = board()
  contest.lists.push(
    each(list_of("Cooks", "COO", ["A", "B", "C", "D", "E", "F"]), list_of("Cooks", "COO", ["Hugo"]))
  )
  expect not is_allowed("ann", officer, db => db.elections.put("new", draft(contest)))
}

test "nobody takes an address that they don't sign in with" {
  expect not is_allowed("ann", officer, db => db.addresses.put("ann", "zoe@x.org"))
}

test "an open election can't be edited, made a draft or deleted" {
  var edited = open_board()
  edited.contest.details.seats = 6
  expect not is_allowed("ann", officer, db => db.elections.put("open", edited))
  expect not is_allowed("ann", officer, db => db.elections.put("open", draft(board())))
  expect not is_allowed("ann", officer, db => db.elections.remove("open"))
}
