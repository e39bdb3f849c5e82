// What each rule in `State.rules` asks of a change. They look only at the rows that changed.
import server/private_rows
import server/saved_state { Tx }
import ../share/election { Contest }
import ./contests
import ./count
import ./roles { Role }
import ./state { RollKey, SheetKey, State, TickKey }

fn is_by_officer(tx: Tx) -> Bool { tx.role >= Role.officer.rank() }

// ## People

pub fn may_set_names(before: State, after: State, tx: Tx) -> Bool {
  is_by_officer(tx) or after.names.all_changes(before.names, (id, _, _) => id == tx.user_id)
}

pub fn has_true_addresses(before: State, after: State, tx: Tx) -> Bool {
  after.addresses.all_changes(before.addresses, (user_id, _, address) => {
    address == tx.members.get(user_id).map(member => member.name.lower_ascii())
  })
}

// ## Elections

// The one thing that needs no officer is ending a vote whose time is up, or counting a signed one.
pub fn may_run_elections(before: State, after: State, tx: Tx) -> Bool {
  only_closes = after.elections.all_changes(before.elections, (_, earlier, later) => {
    match (earlier?.phase, later?.phase) {
      (some(:open(closes_at)), some(:closed(_) | :counting(_))) => closes_at <= tx.now
      (some(:signed(_)), some(:closed(_))) => true
      else => false
    }
  })

  is_by_officer(tx) or (only_closes and after.roll.all_changes(before.roll, (_, _, _) => false))
}

pub fn has_sound_lists(before: State, after: State) -> Bool {
  after.elections.all_new_values(before.elections, saved => saved.contest, is_sound)
}

fn is_sound(contest: Contest) -> Bool {
  contest.lists.all(list => list.candidates.size <= contest.details.seats)
    and contests.repeated_candidate(contest) is none
}

pub fn keeps_open_lists(before: State, after: State) -> Bool {
  after.elections.all_changes(before.elections, (_, earlier, later) => {
    was = earlier else return true
    was.phase is :draft
      or (later is some(now) and now.contest == was.contest and now.phase is not :draft)
  })
}

// Once its time is up, an election that's waiting for its count can't be given more.
pub fn only_extends(before: State, after: State, tx: Tx) -> Bool {
  after.elections.all_changes(before.elections, (_, earlier, later) => {
    some(:open(announced)) = earlier?.phase else return true
    some(:open(closes_at)) = later?.phase else return true
    closes_at == announced or tx.now < announced < closes_at
  })
}

// This looks for each voter's ballot, so no number of other ballots can stand in for it.
pub fn waits_for_everyone(before: State, after: State, tx: Tx) -> Bool {
  after.elections.all_changes(before.elections, (id, earlier, later) => {
    some(:open(closes_at)) = earlier?.phase else return true
    if tx.now >= closes_at or later?.phase is not some(:closed(_)) { return true }
    after.ballots.count_under(id) == 0
      or after.roll.all().under(id).keys().all(key => after.ballots.has(key))
  })
}

// This goes by the phase afterward, so that no change can drop a voter as it opens the vote.
pub fn keeps_voters(before: State, after: State) -> Bool {
  after.roll.all_changes(before.roll, (key, earlier, _) => {
    earlier is none or after.elections.read(key.0, saved => saved.phase is :draft) != false
  })
}

pub fn attributes_late_additions(before: State, after: State, tx: Tx) -> Bool {
  all_attributed = after.roll.all_changes(before.roll, (key, _, added_at) => {
    not is_added_late(before, after, key)
      or (added_at == tx.now and after.added_by.get(key) == tx.user_id)
  })

  all_attributed
    and after.added_by.all_changes(
      before.added_by,
      (key, _, _) => is_added_late(before, after, key),
    )
}

fn is_added_late(before: State, after: State, key: RollKey) -> Bool {
  after.roll.has(key)
    and not before.roll.has(key)
    and before.elections.read(key.0, was => was.phase is :draft) == false
}

// An officer may change a draft's paper voters freely. While voting is open they can only add one,
// on the record, and with when and by whom.
pub fn keeps_paper_roll(before: State, after: State, tx: Tx) -> Bool {
  after.paper_roll.all_changes(before.paper_roll, (key, earlier, later) => {
    is_by_officer(tx) and match after.elections.read(key.0, saved => saved.phase) {
      none | some(:draft) => later?.added_by is none
      some(:open(closes_at)) => tx.now < closes_at
        and earlier is none
        and later?.added_at == tx.now
        and later?.added_by == tx.user_id
        and has_recorded(before, after, key.0)
      else => false
    }
  })
}

pub fn waits_for_paper(before: State, after: State, tx: Tx) -> Bool {
  after.elections.all_changes(before.elections, (id, earlier, later) => {
    match (earlier?.phase, later?.phase) {
      (some(:open(closes_at)), some(:counting(closed_at))) =>
        closed_at == closes_at <= tx.now and after.has_paper_voters(id)
      (some(:counting(was)), some(:signed(closed_at))) =>
        closed_at == was and is_signed_by_two(before, after, tx, id)
      (some(:signed(_)), some(:closed(_))) => true
      (some(:counting(_) | :signed(_)), _) | (_, some(:counting(_) | :signed(_))) => false
      (_, some(:closed(_))) => not after.has_paper_voters(id)
      else => true
    }
  })
}

pub fn keeps_results(before: State, after: State) -> Bool {
  rolls_stay = after.roll.all_changes(before.roll, (key, _, _) => {
    before.elections.read(key.0, was => was.phase is :draft | :open(_)) != false
  })

  rolls_stay and after.elections.all_old_rows(before.elections, was => was.phase is not :closed(_))
}

pub fn is_recorded(before: State, after: State) -> Bool {
  after.elections.all_changes(before.elections, (id, _, _) => has_recorded(before, after, id))
    and after.roll.all_changes(before.roll, (key, _, _) => has_recorded(before, after, key.0))
}

fn has_recorded(before: State, after: State, id: Str) -> Bool {
  after.elections.read(id, saved => saved.phase is :draft) != false
    or after.record.count_under(id) > before.record.count_under(id)
}

pub fn keeps_record(before: State, after: State) -> Bool {
  after.record.all_old_rows(before.record, _ => false)
}

// ## The paper count

// A change to a tick or a sheet leaves no signature, and a revision that nobody has seen yet.
fn may_change_count(before: State, after: State, tx: Tx, id: Str) -> Bool {
  is_by_officer(tx)
    and is_counting(before, id)
    and is_counting(after, id)
    and after.paper_count(id).first is none
    and after.paper_count(id).revision > before.paper_count(id).revision
}

fn is_counting(db: State, id: Str) -> Bool {
  db.elections.read(id, saved => saved.phase is :counting(_)) == true
}

pub fn ticks_own_voters(before: State, after: State, tx: Tx) -> Bool {
  after.ticks.all_changes(before.ticks, (key, _, _) => {
    may_change_count(before, after, tx, key.0)
      and (after.paper_roll.has(key) or after.roll.has(key))
      and not (after.ticks.has(key) and after.ballots.has(key))
  })
}

pub fn has_valid_sheets(before: State, after: State, tx: Tx) -> Bool {
  after.sheets.all_changes(before.sheets, (key, _, later) => {
    if not may_change_count(before, after, tx, key.0) { return false }
    counted = later?.counted else return true
    after.elections.get(key.0) is some(saved) and counted.fault(saved.contest) is none
  })
}

pub spec fn strikes_by_the_rule(before: State, after: State) -> Bool {
  every key: SheetKey {
    if after.sheets.row(key) is some(sheet) and before.sheets.row(key) != sheet {
      after.elections.row(key.0) is some(saved)
        and sheet.written.counts_as(sheet.counted, saved.contest.details.seats)
    }
  }
}

pub fn numbers_sheets(before: State, after: State) -> Bool {
  are_new = after.sheets.all_changes(before.sheets, (key, earlier, _) => {
    earlier is not none
      or before.paper_count(key.0).last_number < key.1 <= after.paper_count(key.0).last_number
  })

  are_new and after.paper_counts.all_changes(before.paper_counts, (id, _, _) => {
    before.paper_count(id).last_number <= after.paper_count(id).last_number
  })
}

pub fn marks_corrections(before: State, after: State) -> Bool {
  after.sheets.all_changes(before.sheets, (_, earlier, later) => {
    now = later else return true
    was = earlier else return now.revision == 0
    now.revision > was.revision and now.written != was.written
  })
}

pub fn has_true_signatures(before: State, after: State, tx: Tx) -> Bool {
  after.paper_counts.all_changes(before.paper_counts, (id, _, _) => {
    (was, now) = (before.paper_count(id), after.paper_count(id))
    is_own = now.first == was.first
      or now.first is none
      or (was.first is none and now.first == tx.user_id and has_sheet_for_each_tick(after, id))

    is_by_officer(tx)
      and is_counting(before, id)
      and now.revision >= was.revision
      and is_own
      and (now.second == was.second or not is_counting(after, id))
      and ((now.first, now.second) == (was.first, was.second) or has_recorded(before, after, id))
  })
}

// The first signature still stands, and this change is another officer's.
fn is_signed_by_two(before: State, after: State, tx: Tx, id: Str) -> Bool {
  before.paper_count(id).first is some(first)
    and first != tx.user_id
    and after.paper_count(id).first == first
    and after.paper_count(id).second == tx.user_id
    and has_sheet_for_each_tick(after, id)
}

fn has_sheet_for_each_tick(db: State, id: Str) -> Bool {
  db.sheets.count_under(id) == db.ticks.count_under(id)
}

// ## Ballots

pub fn casts_own_ballot(before: State, after: State, tx: Tx) -> Bool {
  after.ballots.all_changes(before.ballots, (key, earlier, cast) => {
    before.addresses.get(tx.user_id) == key.1
      and cast?.owner == tx.user_id
      and (earlier is none or earlier?.owner == tx.user_id)
  })
}

pub fn has_voters_on_roll(before: State, after: State) -> Bool {
  State { ballots, roll, .. } = after
  ballots.all_changes(before.ballots, (key, _, _) => roll.has(key))
    and roll.all_changes(before.roll, (key, _, _) => roll.has(key) or not ballots.has(key))
}

pub fn votes_in_time(before: State, after: State, tx: Tx) -> Bool {
  after.ballots.all_changes(before.ballots, (key, _, _) => {
    before.elections.get(key.0)?.phase is some(:open(closes_at)) and tx.now < closes_at
  })
}

pub fn has_valid_ballots(before: State, after: State) -> Bool {
  after.ballots.all_changes(before.ballots, (key, _, stored) => {
    sealed = stored else return true
    cast = sealed.read(private_rows.read_as(sealed.owner)) else return false
    after.elections.get(key.0) is some(saved) and cast.ballot.fault(saved.contest) is none
  })
}

// An election only gets a result that's the count of its own ballots and sheets.
pub spec fn counts_its_ballots(before: State, after: State) -> Bool {
  every id: Text {
    if after.elections.row(id) is some(saved)
        and saved.phase is :closed(outcome)
        and before.elections.row(id)?.phase is not some(:closed(_)) {
      count.is_right(outcome.count, saved.contest, after.ballots_in(id) + after.sheets_in(id))
    }
  }
}

// An election has no sheets before its paper count. Once that's over, two different officers have
// signed, and there are as many sheets as ticks. A result with no signatures has no sheets.
pub spec fn has_signed_counts(db: State) -> Bool {
  every id: Text {
    spec sheets = db.sheets.count_in(:under(id))
    spec is_signed = db.paper_counts.row(id) is some(counted)
      and counted.first is some(first)
      and counted.second is some(second)
      and first != second
      and sheets == db.ticks.count_in(:under(id))

    match db.elections.row(id)?.phase {
      none | some(:draft | :open(_)) => sheets == 0
      some(:counting(_)) => true
      some(:signed(_)) => is_signed
      some(:closed(outcome)) => if outcome.paper is some(paper) {
        is_signed and paper.sheets == sheets
      } else {
        sheets == 0
      }
    }
  }
}

pub proof fn new_state_has_signed_counts() { claim has_signed_counts(State {}) }

// Nobody is counted both by an envelope and online, whichever came first.
pub spec fn has_no_double_voters(db: State) -> Bool {
  every key: TickKey {
    if db.ticks.row(key) is not none {
      db.ballots.row(key) is none
        and db.elections.row(key.0)?.phase is some(:counting(_) | :signed(_) | :closed(_))
    }
  }
}

pub proof fn new_state_has_no_double_voters() { claim has_no_double_voters(State {}) }
