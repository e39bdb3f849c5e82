// Two officers' signatures for the paper count.
import calls { Seen }
import server/backend { Staff, Tx }
import ./access
import ./account
import ./record
import ./state { Election, PaperCount, State }

// `signers` are the names of those whose signatures stand, and `has_signed` is for the user's own.
// `revision` counts the changes to ticks and sheets, and `own_changes` those that the user made.
pub data Progress {
  ticks: Int,
  sheets: Int,
  revision: Int,
  own_changes: Int,
  corrected: List<Int>,
  deleted: List<Int>,
  signers: List<Text>,
  has_signed: Bool,
}

export query progress(staff: Staff, db: State, id: Text) -> Progress {
  claim succeeds
    and result.revision == db.paper_count(id).revision
    and result.ticks == db.ticks.count_in(:under(id))
    and result.sheets == db.sheets.count_in(:under(id))

  // Each number up to the last was once a sheet's, and each correction raises a sheet's revision.
  claim succeeds and every number: Int {
    spec was_given = 1 <= number <= db.paper_count(id).last_number
    spec sheet = db.sheets.row((id, number))
    result.corrected.has(number) == (was_given and sheet is some(kept) and kept.revision > 0)
      and result.deleted.has(number) == (was_given and sheet is none)
  }

  counted = db.paper_count(id)
  var corrected = List<Int>(), deleted = List<Int>()
  for number in 1..=counted.last_number {
    match db.sheets.read((id, number), sheet => sheet.revision) {
      none => deleted.push(number)
      some(revision) => if revision > 0 { corrected.push(number) }
    }
  }

  Progress {
    ticks: db.ticks.count_under(id),
    sheets: db.sheets.count_under(id),
    revision: counted.revision,
    own_changes: counted.changes_of(staff.id),
    corrected,
    deleted,
    signers: signers(db, id),
    has_signed: counted.first == staff.id or counted.second == staff.id,
  }
}

pub fn signers(db: State, id: Str) -> List<Text> {
  counted = db.paper_count(id)
  [counted.first, counted.second].filter_map(signer => account.name_of(db, try signer))
}

// `revision` is that of the progress which the officer saw. The second signature leaves the adding
// up to closing's job, which has none of a request's limits.
export mutation sign(staff: Staff, edit db: State, edit tx: Tx, id: Text, revision: Seen<Int>) {
  // The store's rules would hold if nobody could sign, so this says exactly who can.
  spec was = (old db).paper_count(id)
  claim succeeds
    == ((old db).elections.row(id)?.phase is some(:counting(_))
      and revision.value == was.revision
      and was.first != tx.user_id
      and (old db).sheets.count_in(:under(id)) == (old db).ticks.count_in(:under(id)))
  claim if succeeds {
    if was.first is none {
      db.paper_count(id).first == tx.user_id
    } else {
      db.elections.row(id)?.phase is some(:signed(_))
    }
  }

  saved = access.election_to_count(db, staff, id)
  :counting(closed_at) = saved.phase else panic("only an election that's counting is given")
  counted = db.paper_count(id)
  revision.check_unchanged(
    counted.revision,
    message: "A tick or a sheet has changed since you looked, so look again before you sign.",
  )
  if counted.first == tx.user_id {
    fail calls.invalid("You've signed already. The second signature has to be another officer's.")
  }

  (ticks, sheets) = (db.ticks.count_under(id), db.sheets.count_under(id))
  if ticks != sheets {
    fail calls.invalid(
      "With {ticks.with_noun("tick", "ticks")} and {sheets.with_noun("sheet", "sheets")}, the count can't be signed. There have to be as many sheets as ticks."
    )
  }

  if counted.first is none {
    db.paper_counts.put(id, PaperCount { ..counted, first: tx.user_id })
  } else {
    db.paper_counts.put(id, PaperCount { ..counted, second: tx.user_id })
    db.elections.put(id, Election { ..saved, phase: :signed(closed_at) })
  }

  record.add(edit db, tx, id, :signed(sheets))
}

// Follows each change to a tick or a sheet.
pub fn start_over(edit db: State, tx: Tx, id: Str) {
  counted = db.paper_count(id)
  var changed = PaperCount { ..counted, revision: counted.revision + 1, first: none }
  changed.changes_by[tx.user_id] = counted.changes_of(tx.user_id) + 1
  db.paper_counts.put(id, changed)
  if counted.first is some(signer) {
    record.add(edit db, tx, id, :cancelled_signature(account.name_of(db, signer)))
  }
}
