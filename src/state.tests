// These tests break each rule in `State.rules` on purpose. The mutations never do, so nothing else
// would notice if a rule were weakened or removed.
import ./count
import ./samples { ballot_for, board, list_of }

const officer = Role.officer.rank()
const deadline = Moment.epoch() + 1h

fn draft(contest: Contest) -> Election { Election { contest, created_at: Moment.epoch() } }
fn open_board() -> Election { Election { ..draft(board()), phase: :open(deadline) } }

fn closed_board(ballots: [Ballot] = []) -> Election {
  outcome = Outcome { closed_at: deadline, count: count.of(board(), ballots, 0) }
  Election { ..draft(board()), phase: :closed(outcome) }
}

fn entry_by(user_id: Str) -> Entry { Entry { at: Moment.epoch(), user_id, event: :removed_voter } }

fn put_ballot(edit db: State, voter: Str, ballot: Ballot = ballot_for(0, []), id: Str = "open") {
  cast = CastBallot { ballot, cast_at: Moment.epoch(), revision: 1 }
  db.ballots.put((id, "{voter}@x.org"), Private(voter, cast))
}

fn add_cy(edit db: State, id: Str = "open", by: Str = "ann") {
  db.roll.put((id, "cy@x.org"), Moment.epoch())
  db.added_by.put((id, "cy@x.org"), by)
}

fn put_paper_voter(edit db: State, number: Str, id: Str = "open", by: Text? = "ann") {
  db.paper_roll.put((id, number), PaperVoter {
    name: "Paul",
    added_at: Moment.epoch(),
    added_by: by,
  })
}

fn set_phase(edit db: State, phase: Phase, id: Str = "open") {
  db.elections.put(id, Election { ..open_board(), phase })
}

// An election in each phase after the draft, with that phase for its id. They're all there in each
// test, so that a rule which looks at the wrong one is caught. Ann, Bo and Cy have accounts, and
// the parameters describe the open election.
fn four_elections(
  roll: [Str] = ["ann", "bo"],
  voted: [Str] = ["bo"],
  on_paper: [Str] = [],
) -> State {
  var db = State {}
  for name in ["ann", "bo", "cy"] { db.addresses.put(name, "{name}@x.org") }

  db.elections.put("open", open_board())
  db.record.put(("open", 0), entry_by("olga"))
  for name in roll { db.roll.put(("open", "{name}@x.org"), Moment.epoch()) }
  for name in voted { put_ballot(edit db, name) }
  for number in on_paper { put_paper_voter(edit db, number, by: none) }

  set_phase(edit db, :counting(deadline), "counting")
  for name in ["ann", "bo"] { db.roll.put(("counting", "{name}@x.org"), Moment.epoch()) }
  put_ballot(edit db, "bo", id: "counting")
  for number in ["101", "102"] { put_paper_voter(edit db, number, "counting", by: none) }
  db.paper_counts.put("counting", PaperCount { last_number: 3 })

  set_phase(edit db, :signed(deadline), "signed")
  put_paper_voter(edit db, "101", "signed", by: none)

  db.elections.put("closed", closed_board())
  db
}

// The same four, with a paper voter on the open roll.
fn with_paul() -> State { four_elections(on_paper: ["101"]) }

// The same four, with the paper count further on.
fn counted_so_far(signer: Text? = none, ticked: [Str] = [], first_sheet: Sheet? = none) -> State {
  var db = four_elections()
  db.paper_counts.put("counting", PaperCount { ..db.paper_count("counting"), first: signer })
  for number in ticked { db.ticks.put(("counting", number), ()) }
  if first_sheet is some(sheet) { db.sheets.put(("counting", 1), sheet) }
  db
}

// Returns whether the rules let `user_id` make this edit to `before`.
fn is_allowed(
  user_id: Str,
  role: Int = 0,
  now: Moment = Moment.epoch(),
  before: State = four_elections(),
  make_edit: fn(edit State),
) -> Bool {
  var after = copy before, tx = saved_state.fake_tx(user_id, now, role)

  // These are for the rule that changes are recorded, which would otherwise hide a gap in another.
  for id in before.elections.all().keys() { after.record.put((id, 1), entry_by(user_id)) }

  make_edit(edit after)
  saved_state.run_rules(before, after, edit tx)
  tx.broken_rule is none
}

test "only an officer can set someone else's name" {
  expect is_allowed("ann", db => db.names.put("ann", "Ann"))
  expect not is_allowed("bo", db => db.names.put("ann", "Ann"))
  expect is_allowed("bo", officer, db => db.names.put("ann", "Ann"))
}

test "only an officer can change an election or its roll" {
  expect not is_allowed("ann", db => add_cy(edit db))
  expect is_allowed("ann", officer, db => db.elections.put("new", draft(board())))
  expect not is_allowed("ann", db => db.elections.put("new", draft(board())))
}

test "no list is too long, and nobody stands twice" {
  var contest = board()
  contest.lists.push(
    each(list_of("Cooks", "COO", ["A", "B", "C", "D", "E", "F"]), list_of("Cooks", "COO", ["Hugo"]))
  )
  expect not is_allowed("ann", officer, db => db.elections.put("new", draft(contest)))
}

test "nobody takes an address that they don't sign in with" {
  expect not is_allowed("ann", officer, db => db.addresses.put("ann", "zoe@x.org"))
}

test "an open election can't be edited, made a draft or deleted" {
  var edited = open_board()
  edited.contest.details.seats = 6
  expect not is_allowed("ann", officer, db => db.elections.put("open", edited))
  expect not is_allowed("ann", officer, db => db.elections.put("open", draft(board())))
  expect not is_allowed("ann", officer, db => db.elections.remove("open"))
}

test "nobody casts, changes or removes another's ballot, not even an officer" {
  expect is_allowed("ann", db => put_ballot(edit db, "ann"))
  expect not is_allowed(
    "cy",
    officer,
    db => put_ballot(edit db, each("ann", "bo"), ballot_for(1, [])),
  )
  expect not is_allowed("ann", officer, db => db.ballots.remove(("open", "bo@x.org")))
}

test "an account can't replace a ballot that another cast under the same address" {
  var before = State {}
  before.addresses.put("newcomer", "bo@x.org")
  put_ballot(edit before, "bo")
  var after = copy before
  cast = CastBallot { ballot: ballot_for(1, []), cast_at: Moment.epoch(), revision: 1 }
  after.ballots.put(("open", "bo@x.org"), Private("newcomer", cast))
  expect not changes.casts_own_ballot(
    before,
    after,
    saved_state.fake_tx("newcomer", Moment.epoch(), 0),
  )
}

test "whoever has a ballot is on the roll" {
  expect not is_allowed("cy", db => put_ballot(edit db, "cy"))
  expect not is_allowed("cy", officer, db => db.roll.remove(("open", "bo@x.org")))
}

test "a voter comes off a draft's roll, but not as it opens or afterward" {
  var before = State {}
  before.elections.put("board", draft(board()))
  before.roll.put(("board", "ann@x.org"), Moment.epoch())
  var after = copy before
  after.roll.remove(("board", "ann@x.org"))
  expect changes.keeps_voters(before, after)
  after.elections.put("board", open_board())
  expect not changes.keeps_voters(before, after)

  expect not is_allowed(
    "cy",
    officer,
    before: four_elections(voted: []),
    db => db.roll.remove(("open", "ann@x.org")),
  )
}

test "a voter who's added after opening is saved with the true time and officer, and nobody else is" {
  expect is_allowed("ann", officer, db => add_cy(edit db))
  expect not is_allowed("ann", officer, db => db.roll.put(("open", "cy@x.org"), Moment.epoch()))
  expect not is_allowed("ann", officer, db => add_cy(edit db, by: "bo"))
  expect not is_allowed("ann", officer, now: deadline - 1ms, db => add_cy(edit db))
  expect not is_allowed("ann", officer, db => db.added_by.put(("open", "bo@x.org"), "ann"))
}

test "a ballot is in time until the closing time, but not at it" {
  expect is_allowed("ann", now: deadline - 1ms, db => put_ballot(edit db, "ann"))
  expect not is_allowed("ann", now: deadline, db => put_ballot(edit db, "ann"))
}

test "an invalid ballot can't be saved" {
  expect not is_allowed("ann", db => put_ballot(edit db, "ann", ballot_for(0, [
    "Eva", "Eva", "Eva",
  ])))
}

fn close(edit db: State) { db.elections.put("open", closed_board()) }

test "only an officer closes an election before its time" {
  expect is_allowed(
    "ann",
    officer,
    before: four_elections(voted: ["ann", "bo"]),
    db => close(edit db),
  )
  expect is_allowed("", now: deadline, db => close(edit db))
  expect not is_allowed(
    "",
    now: deadline - 1ms,
    before: four_elections(voted: ["ann", "bo"]),
    db => close(edit db),
  )
}

test "an election is only closed early if nobody or everybody has voted" {
  four: [Str] = ["ann", "bo", "cy", "di"]
  (ballots, is_enough) = each((0, true), (1, false), (2, false), (3, false), (4, true))
  (voted, now) = (four[..ballots], deadline - 1ms)
  (of_four, complete) =
    (four_elections(roll: four, voted: voted), four_elections(roll: voted, voted: voted))
  expect is_allowed("ann", officer, now, of_four, db => close(edit db)) == is_enough
  expect is_allowed("ann", officer, now, complete, db => close(edit db))
  expect is_allowed("ann", officer, deadline, of_four, db => close(edit db))
}

test "a change can't close early by dropping those who haven't voted" {
  expect not is_allowed("cy", officer, db => {
    db.roll.remove(("open", "ann@x.org"))
    close(edit db)
  })
}

fn may_move_closing(to: Moment, now: Moment) -> Bool {
  moved = Election { ..open_board(), phase: :open(to) }
  is_allowed("ann", officer, now, db => db.elections.put("open", moved))
}

test "a closing time only moves later, and only before it has come" {
  expect may_move_closing(deadline + 1ms, now: deadline - 1ms)
  expect not may_move_closing(deadline - 1ms, now: Moment.epoch())
  expect not may_move_closing(deadline + 1h, now: deadline)
}

test "a closed election and its roll never change" {
  changed = each(open_board(), closed_board([ballot_for(0, [])]))
  expect not is_allowed("ann", officer, db => db.elections.put("closed", changed))
  expect not is_allowed("ann", officer, db => add_cy(edit db, "closed"))
}

test "the record is never rewritten" {
  expect not is_allowed("ann", officer, db => db.record.put(("open", 0), entry_by("bo")))
  expect not is_allowed("ann", officer, db => db.record.remove(("open", 0)))
}

test "an open election and its roll don't change off the record" {
  is_closing = each(true, false)
  expect not is_allowed("ann", officer, before: four_elections(voted: []), db => {
    db.record.remove(("open", 1))
    if is_closing { close(edit db) } else { add_cy(edit db) }
  })
}

test "a paper voter is added to an open roll only by an officer, in their name and on the record" {
  expect is_allowed("ann", officer, db => put_paper_voter(edit db, "101"))
  expect not is_allowed("ann", db => put_paper_voter(edit db, "101"))
  expect not is_allowed(
    "ann",
    officer,
    db => put_paper_voter(edit db, "101", by: each(none, some("bo"))),
  )
  expect not is_allowed("ann", officer, deadline - 1ms, db => put_paper_voter(edit db, "101"))
  expect not is_allowed("ann", officer, db => put_paper_voter(edit db, "101", "closed"))
  expect not is_allowed("ann", officer, db => {
    db.record.remove(("open", 1))
    put_paper_voter(edit db, "101")
  })
}

test "a paper voter on an open roll isn't taken off or replaced" {
  expect not is_allowed(
    "ann",
    officer,
    before: with_paul(),
    db => db.paper_roll.remove(("open", "101")),
  )
  expect not is_allowed("ann", officer, before: with_paul(), db => put_paper_voter(edit db, "101"))
}

test "an election with a paper voter isn't closed early, or straight from its closing time" {
  voted: [Str] = each([], ["ann", "bo"])
  now = each(deadline - 1ms, deadline)
  expect not is_allowed(
    "ann",
    officer,
    now,
    before: four_elections(voted: voted, on_paper: ["101"]),
    db => close(edit db),
  )
}

test "a paper count begins only at the closing time, and only with a paper voter" {
  counting = Phase.counting(deadline)
  expect is_allowed("", now: deadline, before: with_paul(), db => set_phase(edit db, counting))
  expect not is_allowed("", now: deadline, db => set_phase(edit db, counting))
  expect not is_allowed(
    "ann",
    officer,
    deadline - 1ms,
    before: with_paul(),
    db => set_phase(edit db, counting),
  )
}

test "during a paper count, voting doesn't reopen and the roll doesn't change" {
  expect not is_allowed("ann", officer, db => set_phase(edit db, :open(deadline + 1h), "counting"))
  expect not is_allowed("ann", officer, db => add_cy(edit db, "counting"))
  expect not is_allowed("ann", officer, db => put_paper_voter(edit db, "103", "counting"))
}

fn start_over(edit db: State, id: Str = "counting") {
  db.paper_counts.put(id, PaperCount { ..db.paper_count(id), revision: 1, first: none })
}

fn tick(edit db: State, number: Str, id: Str = "counting") {
  db.ticks.put((id, number), ())
  start_over(edit db, id)
}

test "only officers tick, only during the paper count, and only its voters" {
  expect is_allowed("ann", officer, db => tick(edit db, "101"))
  expect not is_allowed("ann", db => tick(edit db, "101"))
  expect not is_allowed("ann", officer, db => tick(edit db, "999"))
  expect not is_allowed("ann", officer, before: with_paul(), db => tick(edit db, "101", "open"))
  expect is_allowed("ann", officer, db => tick(edit db, "ann@x.org"))
  expect not is_allowed("ann", db => tick(edit db, "ann@x.org"))
  expect not is_allowed(
    "ann",
    officer,
    before: four_elections(roll: ["bo", "cy"]),
    db => tick(edit db, "cy@x.org"),
  )
  expect not is_allowed("ann", officer, db => tick(edit db, "ann@x.org", "open"))
}

test "nobody who has voted online is ticked off" {
  expect not is_allowed("ann", officer, db => tick(edit db, "bo@x.org"))
}

fn put_sheet(edit db: State, number: Int, written: Written = :spoiled, id: Str = "counting") {
  db.sheets.put((id, number), Sheet { written, counted: written.counted(5) })
  db.paper_counts.put(id, PaperCount { ..db.paper_count(id), last_number: max(number, 3) })
  start_over(edit db, id)
}

test "only officers change sheets, only during the paper count, and each counts as a valid ballot" {
  expect is_allowed("ann", officer, db => put_sheet(edit db, 4))
  expect not is_allowed("ann", db => put_sheet(edit db, 4))
  expect not is_allowed(
    "ann",
    officer,
    db => put_sheet(edit db, 4, id: each("open", "signed", "closed")),
  )
  expect not is_allowed("ann", officer, db => put_sheet(edit db, 4, :marked(ballot_for(9, []))))
}

test "no sheet's number is reused" {
  expect not is_allowed("ann", officer, db => put_sheet(edit db, each(0, 3)))
  expect not is_allowed("ann", officer, db => db.paper_counts.remove("counting"))
}

fn revise(edit db: State, number: Int, written: Written, revision: Int) {
  put_sheet(edit db, number, written)
  _ = db.sheets.update(("counting", number), sheet => { sheet.revision = revision })
}

test "a sheet's revision shows for good that it was corrected" {
  corrected = counted_so_far(first_sheet: Sheet { written: :spoiled, counted: none, revision: 1 })
  other = Written.marked(ballot_for(0, []))
  expect is_allowed("ann", officer, before: corrected, db => revise(edit db, 1, other, 2))
  expect not is_allowed(
    "ann",
    officer,
    before: corrected,
    db => revise(edit db, 1, other, each(0, 1)),
  )
  expect not is_allowed("ann", officer, before: corrected, db => revise(edit db, 1, :spoiled, 2))
  expect not is_allowed("ann", officer, db => revise(edit db, 4, other, each(-1, 1)))
}

fn sign(edit db: State, first: Text?, second: Text? = none) {
  db.paper_counts.put("counting", PaperCount { ..db.paper_count("counting"), first, second })
  if second is not none { set_phase(edit db, :signed(deadline), "counting") }
}

test "officers sign for themselves, on the record, for as many sheets as ticks" {
  expect is_allowed("ann", officer, db => sign(edit db, "ann"))
  expect not is_allowed("ann", db => sign(edit db, "ann"))
  expect not is_allowed("bo", officer, db => sign(edit db, "ann"))
  expect not is_allowed(
    "ann",
    officer,
    before: counted_so_far(ticked: ["101"]),
    db => sign(edit db, "ann"),
  )
  expect not is_allowed("ann", officer, db => {
    db.record.remove(("counting", 1))
    sign(edit db, "ann")
  })
}

test "only a second, different officer's signature leads to a result" {
  ann_signed = counted_so_far(signer: "ann")
  expect is_allowed("bo", officer, before: ann_signed, db => sign(edit db, "ann", "bo"))
  expect not is_allowed("bo", officer, db => sign(edit db, "ann", "bo"))
  expect not is_allowed(
    "ann",
    officer,
    before: ann_signed,
    db => sign(edit db, "ann", each("ann", "bo")),
  )
  expect not is_allowed(
    "bo",
    officer,
    before: counted_so_far(signer: "ann", ticked: ["101"]),
    db => sign(edit db, "ann", "bo"),
  )
  expect not is_allowed(
    "bo",
    officer,
    before: ann_signed,
    db => db.elections.put("counting", closed_board()),
  )
  expect is_allowed("", db => db.elections.put("signed", closed_board()))
  expect not is_allowed("ann", officer, db => set_phase(edit db, :counting(deadline), "signed"))
}

test "no signature outlasts a change to a tick or a sheet, and the change can't go unnoticed" {
  ann_signed = counted_so_far(signer: "ann")
  expect is_allowed("bo", officer, before: ann_signed, db => tick(edit db, "101"))
  expect not is_allowed("bo", officer, before: ann_signed, db => {
    if each(true, false) { tick(edit db, "101") } else { put_sheet(edit db, 4) }
    sign(edit db, "ann")
  })

  expect not is_allowed("bo", officer, db => db.ticks.put(("counting", "101"), ()))
  expect not is_allowed("bo", officer, db => tick(edit db, "101", "signed"))
}
