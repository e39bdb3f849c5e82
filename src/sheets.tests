// What the server does with sheets. The page's tests are in sheet_dialog.tests, sheet_typing.tests
// and sheet_outages.tests.
import tasks
import server/scenarios { TestClient }
import ../share/ballot { Ballot, Vote }
import ./account { signed_in }
import ./main { play }
import ./people { appointed }
import ./record
import ./samples { at_paper_count, opened_with_paper, sheet_for }
import ./signing { signature }
import ./ticks

with scenarios

pub fn listed(officer: TestClient, id: Str, query: Query = Query {}) -> List<(Int, Written)> {
  officer.send(Server.sheets.list(id, query)).rows.map(sheet => (sheet.number, sheet.written))
}

test "only an officer enters or sees a sheet, and not while voting is open" {
  play(() => {
    admin = signed_in("admin")
    expect admin.send(Server.sheets.enter(opened_with_paper(admin), :spoiled)) fails e
      and e.message == "The paper count only begins at the closing time."

    (id, olga, _) = at_paper_count()
    ann = signed_in("ann")
    expect olga.send(Server.sheets.enter(id, :spoiled)) == 1
    replies = [
      ann.post_call(Server.sheets.enter(id, :spoiled)),
      ann.post_call(Server.sheets.correct(id, 1, Seen.of(0), sheet_for(0, []))),
      ann.post_call(Server.sheets.delete(id, 1, Seen.of(0))),
      ann.post_call(Server.sheets.list(id, Query {})),
    ]

    expect replies.all(reply => reply.status() == 403)
    expect listed(olga, id) == [(1, :spoiled)] and olga.send(Server.record.list(id)).size == 2
  })
}

test "a sheet is kept as it's written, but can't name a stranger, even where that would be struck" {
  play(() => {
    (id, olga, _) = at_paper_count()
    long = sheet_for(1, ["Tess", "Tess", "Tess", "Tom", "Nora"])
    _ = olga.send(Server.sheets.enter(id, long))
    votes = List.filled_by(4, place => Vote { list: 0, place })
    for stray in [Ballot { list: 2, votes: [] }, Ballot { list: none, votes }] {
      expect olga.send(Server.sheets.enter(id, :marked(stray))) fails e and e.kind is :invalid
      expect olga.send(Server.sheets.correct(id, 1, Seen.of(0), :marked(stray))) fails e
        and e.kind is :invalid
    }

    expect listed(olga, id) == [(1, long)]
  })
}

test "a sheet that has changed since an officer looked, even back again, isn't corrected or deleted" {
  play(() => {
    (id, olga, omar) = at_paper_count()
    _ = olga.send(Server.sheets.enter(id, :spoiled))
    omar.send(Server.sheets.correct(id, 1, Seen.of(0), sheet_for(0, [])))
    omar.send(Server.sheets.correct(id, 1, Seen.of(1), :spoiled))
    stale = [
      Server.sheets.correct(id, 1, Seen.of(0), sheet_for(1, [])),
      Server.sheets.delete(id, 1, Seen.of(0)),
    ]

    for call in stale {
      expect olga.send(call) fails e and e.code == "changed_elsewhere"
    }

    expect listed(olga, id) == [(1, :spoiled)]
    omar.send(Server.sheets.delete(id, 1, Seen.of(2)))
    for call in stale { expect olga.send(call) fails e and e.kind is :not_found }
    expect listed(olga, id).is_empty()
  })
}

test "sheets that are entered at once get their own numbers, and none that was used before" {
  play(() => {
    (id, olga, omar) = at_paper_count()
    olga.send(Server.sheets.delete(id, olga.send(Server.sheets.enter(id, :spoiled)), Seen.of(0)))
    simulate(only: [], () => {
      (officers, written) = ([copy olga, copy omar], [sheet_for(0, []), sheet_for(1, [])])
      numbers = tasks.map_index(2, i => officers[i].send(Server.sheets.enter(id, written[i])))
      expect numbers.sorted() == [2, 3]
      for i, number in numbers {
        expect listed(olga, id, Query { search: "{number}" }) == [(number, written[i])]
      }
    })
  })
}

test "of two corrections at once, just one is saved" {
  play(() => {
    (id, olga, omar) = at_paper_count()
    _ = olga.send(Server.sheets.enter(id, :spoiled))
    simulate(only: [], () => {
      (officers, written) = ([copy olga, copy omar], [sheet_for(0, []), sheet_for(1, [])])
      worked = tasks.map_index(2, i => {
        officers[i].post_call(Server.sheets.correct(id, 1, Seen.of(0), written[i])).status() == 200
      })

      expect worked[0] != worked[1] and listed(olga, id) == [(1, written[Int(worked[1])])]
    })
  })
}

pub fn numbers_in(officer: TestClient, id: Str, query: Query) -> List<Int> {
  listed(officer, id, query).map(((number, _)) => number)
}

test "sheets are listed with the newest first, and a search finds just that number" {
  play(() => {
    (id, olga, _) = at_paper_count()
    for _ in 0..12 { _ = olga.send(Server.sheets.enter(id, :spoiled)) }
    expect numbers_in(olga, id, Query { page_size: 10, page: 2 }) == [2, 1]
    expect numbers_in(olga, id, Query { page_size: 10, page: 2, sort: "number" }) == [11, 12]
    expect numbers_in(olga, id, Query { search: " 1 " }) == [1]
    expect numbers_in(olga, id, Query { search: "Tom" }).is_empty()
  })
}

test "two saves from one dialog that arrive at once give one sheet, and cancel no later signature" {
  play(() => {
    // A short scene leaves time to try more orders.
    (olga, _) = appointed("olga", :officer)
    id = opened_with_paper(olga, Clock.now() + 1m)
    scenarios.wait(2m)
    _ = olga.send(Server.ticks.set(id, "101", true))
    save = Server.sheets.enter(id, :spoiled, dialog_attempt: 7)
    simulate(only: [], () => {
      expect tasks.map_index(2, _ => olga.send(save)) == [1, 1]
      olga.send(signature(olga, id))
      expect olga.send(save) == 1 and olga.send(Server.signing.progress(id)).has_signed
    })
  })
}
