// Entering the paper sheets as they're written, and correcting them.
import calls { Seen }
import fields
import extra/data_table { Query, ServerPage }
import server/backend { Staff, Tx }
import ../share/attempt { Attempt }
import ../share/ballot { Ballot }
import ../share/election { Contest }
import ../share/striking { Written }
import ./access
import ./signing
import ./state { PaperCount, Sheet, State }

pub data ShownSheet { key number: Int, written: Written, revision: Int }

pub ShownSheet is fields.Fields

// A search finds just the sheet with that number.
export query list(staff: Staff, db: State, id: Text, query: Query) -> ServerPage<ShownSheet> {
  var keys = db.sheets.all().under(id).keys()
  if not query.search.is_blank() {
    wanted = query.search.trim().replace(",", "").to_int()
    keys.retain(key => key.1 == wanted)
  }

  if query.order("-number").is_descending { keys.reverse() }
  page = query.page_of(keys)
  rows = page.rows.map(key => {
    Sheet { written, revision, .. } = access.sheet(db, staff, key)
    ShownSheet { number: key.1, written, revision }
  })

  ServerPage { rows, total: page.total, query: page.query }
}

// Returns the sheet's number. `dialog_attempt` is the same for each press in one dialog, and is
// saved so that one paper never gives two sheets. `_attempt` differs, so that each press gets here,
// since the sheet may have been changed or deleted since the last.
export mutation enter(
  staff: Staff,
  edit db: State,
  edit tx: Tx,
  id: Text,
  written: Written,
  dialog_attempt: Attempt? = none,
  _attempt: Attempt? = none,  // so that the page doesn't take a new press for a retry
) -> Int {
  claim if succeeds {
    db.sheets.row((id, result))?.written == written
      and db.sheets.differs_only_at((old db).sheets, (id, result))
      and (dialog_attempt is none or sheet_from(db, id, dialog_attempt) == result)
  }

  // It's a new sheet, unless this dialog has already saved one.
  claim if succeeds {
    if sheet_from(old db, id, dialog_attempt) is some(number) {
      result == number and identical(db, old db)
    } else {
      (old db).sheets.row((id, result)) is none
    }
  }

  counted = strike(written, access.election_to_count(db, staff, id).contest)
  if sheet_from(db, id, dialog_attempt) is some(earlier) {
    if access.sheet(db, staff, (id, earlier)).written == written { return earlier }
    fail calls.invalid(
      "This paper is already saved as sheet {earlier}, which differs from this. Press Cancel, and correct that sheet."
    )
  }

  number = db.paper_count(id).last_number + 1
  db.sheets.insert((id, number), Sheet { written, counted })
  if dialog_attempt is some(known) { db.entered.put((id, known), number) }
  db.paper_counts.put(id, PaperCount { ..db.paper_count(id), last_number: number })
  signing.start_over(edit db, tx, id)
  number
}

// The sheet that an earlier save from this dialog made, unless it has been deleted.
fn sheet_from(db: State, id: Str, dialog_attempt: Attempt?) -> Int? {
  number = try db.entered.get((id, try dialog_attempt))
  if db.sheets.has((id, number)) { number } else { none }
}

// `revision` is that of the sheet as the officer saw it.
export mutation correct(
  staff: Staff,
  edit db: State,
  edit tx: Tx,
  id: Text,
  number: Int,
  revision: Seen<Int>,
  written: Written,
) {
  claim if succeeds {
    (old db).sheets.row((id, number)) is some(was)
      and was.revision == revision.value
      and db.sheets.row((id, number)) is some(sheet)
      and sheet.written == written
      and (sheet == was or sheet.revision > was.revision)
      and db.sheets.differs_only_at((old db).sheets, (id, number))
  }

  counted = strike(written, access.election_to_count(db, staff, id).contest)
  sheet = unchanged_sheet(db, staff, id, number, revision)
  if written == sheet.written { return }
  db.sheets.put((id, number), Sheet { written, counted, revision: sheet.revision + 1 })
  signing.start_over(edit db, tx, id)
}

export mutation delete(
  staff: Staff,
  edit db: State,
  edit tx: Tx,
  id: Text,
  number: Int,
  revision: Seen<Int>,
) {
  claim if succeeds {
    (old db).sheets.row((id, number))?.revision == revision.value
      and db.sheets.row((id, number)) is none
      and db.sheets.differs_only_at((old db).sheets, (id, number))
  }

  _ = access.election_to_count(db, staff, id)
  _ = unchanged_sheet(db, staff, id, number, revision)
  db.sheets.remove((id, number))
  signing.start_over(edit db, tx, id)
}

fn strike(written: Written, contest: Contest) -> Ballot? {
  if written is :marked(marks) and marks.stray_mark(contest) is some(fault) {
    fail calls.invalid(fault.message)
  }

  written.counted(contest.details.seats)
}

fn unchanged_sheet(db: State, staff: Staff, id: Str, number: Int, revision: Seen<Int>) -> Sheet {
  sheet = access.sheet(db, staff, (id, number))
  revision.check_unchanged(
    sheet.revision,
    message: "Sheet {number} has changed since you looked, so look at it again.",
  )
  sheet
}
