import calls { ExportCall }
import tasks
import test_tabs { BrowserTab, css, role }
import extra/data_table { Query }
import server/scenarios { TestClient, becomes_true, kill, start, wait }
import ./account { signed_in }
import ./main { play }
import ./outages { press_in_vain }
import ./people
import ./people { id_of }
import ./record
import ./samples {
  at_paper_count, committee, friday, opened, settled_outcome_of, sheet_for, unchanged,
  with_four_addresses, with_thirteen_on_paper,
}
import ./sheet_dialog { fill_in }
import ./sheets
import ./state { Outcome, PaperOutcome }
import ./ticks

with scenarios

// Signs for the count as the officer sees it now.
pub fn signature(officer: TestClient, id: Str) -> ExportCall<()> {
  Server.signing.sign(id, Seen.of(officer.send(Server.signing.progress(id)).revision))
}

// Four envelopes have come, and all but the last sheet are entered.
fn with_three_sheets() -> (Text, TestClient, TestClient) {
  (id, olga, omar) = at_paper_count()
  for number in ["101", "102", "103", "104"] { _ = olga.send(Server.ticks.set(id, number, true)) }
  for sheet in [
    sheet_for(1, ["Tess", "Tess", "Tess", "Tom", "Nora"]),
    sheet_for(1, ["Tom"]),
    sheet_for(none, ["Tess", "Theo"]),
  ] {
    _ = olga.send(Server.sheets.enter(id, sheet))
  }

  (id, olga, omar)
}

fn signed_by_olga() -> (Text, TestClient, TestClient) {
  (id, olga, omar) = with_three_sheets()
  _ = olga.send(Server.sheets.enter(id, :spoiled))
  olga.send(signature(olga, id))
  (id, olga, omar)
}

pub fn list_votes(client: TestClient, id: Str) -> List<Int>? {
  (try settled_outcome_of(client, id)).count.tallies.map(tally => tally.votes())
}

fn events(client: TestClient, id: Str) -> List<record.Event> {
  client.send(Server.record.list(id))[2..].map(line => line.event)
}

test "two officers sign, across a restart, and the sheets are counted with the online ballots" {
  play(() => {
    (id, olga, omar) = with_three_sheets()
    expect olga.send(signature(olga, id)) fails e and e.message.contains("4 ticks and 3 sheets")
    _ = olga.send(Server.sheets.enter(id, :spoiled))
    expect signed_in("ann").send(signature(olga, id)) fails e and e.kind is :forbidden
    olga.send(signature(olga, id))
    expect olga.send(signature(olga, id)) fails e and e.message.contains("another officer's")
    expect settled_outcome_of(olga, id) is none

    kill()
    start([])
    omar.send(signature(omar, id))
    Outcome { closed_at, count, paper } =
      settled_outcome_of(omar, id) else panic("both have signed")
    expect closed_at == friday() and count.won == [1, 2]
    expect count.tallies.map(it => (copy it.candidate_votes, it.empty_lines))
      == [([3, 2, 0], 1), ([2, 3, 1], 2)]
    expect paper == PaperOutcome { sheets: 4, spoiled: 1, signers: ["olga", "omar"] }
    expect events(olga, id) == [:signed(4), :signed(4), :counted_with_paper]

    replies = [
      olga.post_call(Server.ticks.set(id, "A7", true)),
      olga.post_call(Server.ticks.set(id, "101", false)),
      olga.post_call(Server.sheets.enter(id, :spoiled)),
      olga.post_call(Server.sheets.correct(id, 1, Seen.of(0), :spoiled)),
      olga.post_call(Server.sheets.delete(id, 1, Seen.of(0))),
      signed_in("admin").post_call(signature(olga, id)),
    ]

    expect replies.all(reply => reply.contains("The count is final"))
  })
}

test "a correction cancels the signature, and whoever looked before it has to look again" {
  play(() => {
    (id, olga, omar) = signed_by_olga()
    stale = signature(olga, id)
    omar.send(Server.sheets.correct(id, 2, Seen.of(0), sheet_for(0, ["Tom"])))
    omar.send(signature(omar, id))
    expect olga.send(stale) fails e and e.code == "changed_elsewhere"
    expect settled_outcome_of(olga, id) is none

    olga.send(signature(olga, id))
    expect list_votes(olga, id) == some([8, 6])
    expect settled_outcome_of(olga, id)?.paper?.signers == some(["omar", "olga"])
    expect events(olga, id)
      == [:signed(4), :cancelled_signature("olga"), :signed(4), :signed(4), :counted_with_paper]
  })
}

test "each kind of change cancels the signature, even the signer's own, but a repeat doesn't" {
  play(() => {
    (id, olga, omar) = signed_by_olga()
    stale = signature(omar, id)
    _ = omar.send(Server.ticks.set(id, "101", true))
    _ = omar.send(Server.ticks.set(id, "A7", false))
    omar.send(Server.sheets.correct(id, 4, Seen.of(0), :spoiled))
    expect events(olga, id) == [:signed(4)]

    reply = match each(0..4) {
      0 => olga.post_call(Server.ticks.set(id, "A7", true))
      1 => olga.post_call(Server.ticks.set(id, "101", false))
      2 => olga.post_call(Server.sheets.enter(id, :spoiled))
      else => olga.post_call(Server.sheets.delete(id, 4, Seen.of(0)))
    }

    expect reply.status() == 200 and olga.send(Server.signing.progress(id)).signers.is_empty()
    expect events(olga, id) == [:signed(4), :cancelled_signature("olga")]
    expect omar.send(stale) fails e and e.code == "changed_elsewhere"
  })
}

test "of a correction and a second signature that race, just one gets in" {
  play(() => {
    (id, olga, omar) = signed_by_olga()
    requests = [
      (copy olga, Server.sheets.correct(id, 2, Seen.of(0), sheet_for(0, ["Tom"]))),
      (copy omar, signature(omar, id)),
    ]

    simulate(only: [], () => {
      worked = tasks.map_index(2, i => requests[i].0.post_call(requests[i].1).status() == 200)
      expect worked[0] != worked[1]
      expect list_votes(olga, id) == if worked[1] { some([6, 8]) } else { none }
    })
  })
}

test "of three officers who sign at once for no sheets, two get in, and the result is the online vote" {
  play(() => {
    (id, olga, omar) = at_paper_count()
    (officers, call) = ([copy olga, omar, signed_in("admin")], signature(olga, id))
    expect settled_outcome_of(olga, id) is none
    simulate(only: [], () => {
      worked = tasks.map_index(3, i => officers[i].post_call(call).status() == 200)
      expect worked.count(it => it) == 2 and list_votes(olga, id) == some([6, 0])
    })
  })
}

test "a count that was signed just before a crash is finished afterward" {
  play(() => {
    (id, olga, omar) = signed_by_olga()
    omar.send(signature(omar, id))
    kill()
    start([])
    expect becomes_true(20s, () => list_votes(olga, id) == some([6, 8]))
    expect events(olga, id) == [:signed(4), :signed(4), :counted_with_paper]
  })
}

test "a signature stands if its officer is then demoted or disabled" {
  play(() => {
    (id, olga, omar) = at_paper_count(with_thirteen_on_paper)
    _ = olga.send(Server.ticks.set(id, "101", true))
    _ = olga.send(Server.sheets.enter(id, unchanged(1)))
    olga.send(signature(olga, id))
    admin = signed_in("admin")
    if each(true, false) {
      admin.send(Server.people.set_role(id_of(admin, "olga"), :member))
    } else {
      admin.send(Server.people.set_disabled(id_of(admin, "olga"), true))
    }

    omar.send(signature(omar, id))
    expect settled_outcome_of(omar, id) is some(outcome)
      and outcome.paper?.signers == some(["olga", "omar"])
      and outcome.count.won == [0, 3]
  })
}

// ## With envelopes from addresses

// Cleo's, Dan's and Paul's envelopes have come, and Olga has signed for them.
fn signed_with_addresses() -> (Text, TestClient, TestClient) {
  (id, olga, omar) = at_paper_count(with_four_addresses)
  for typed in ["dan@example.com", " CLEO@Example.com ", "101"] {
    _ = olga.send(Server.ticks.set(id, typed, true))
  }

  _ = olga.send(Server.sheets.enter(id, sheet_for(1, ["Tess", "Tess", "Tom"])))
  _ = olga.send(Server.sheets.enter(id, sheet_for(1, ["Tom"])))
  expect olga.send(signature(olga, id)) fails e and e.message.contains("3 ticks and 2 sheets")
  _ = olga.send(Server.sheets.enter(id, sheet_for(none, ["Tess", "Theo"])))
  olga.send(signature(olga, id))
  (id, olga, omar)
}

test "an address's sheet is among the paper ballots, and the roll is no larger for it"
    with test_tabs {
  play(() => {
    (id, olga, omar) = signed_with_addresses()
    kill()
    start([])
    omar.send(signature(omar, id))
    expect list_votes(olga, id) == some([6, 8])
    expect olga.send(Server.ticks.set(id, "dan@example.com", false)) fails e
      and e.message.contains("The count is final")

    tab = signed_in("ann").open_tab("/elections/{id}")
    expect tab.texts(css(".delegates dd")) == ["Nora", "Tess", "Tom"]
    expect tab.texts(css(".stats dd")) == ["6", "5", "83.3%"]
    expect tab.has_text(css(".ballot-sources"), "5 ballots: 2 online and 3 on paper")
  })
}

test "undoing an address's tick cancels the signature, and leaves a sheet too many" with test_tabs {
  play(() => {
    (id, olga, omar) = signed_with_addresses()
    _ = omar.send(Server.ticks.set(id, "dan@example.com", false))
    expect events(olga, id) == [:signed(3), :cancelled_signature("olga")]
    expect omar.send(signature(omar, id)) fails e and e.message.contains("2 ticks and 3 sheets")
    omar.send(Server.sheets.delete(id, 2, Seen.of(0)))
    for officer in [copy olga, omar] { officer.send(signature(officer, id)) }
    expect list_votes(olga, id) == some([6, 5])

    tab = olga.open_tab("/elections/{id}")
    expect tab.texts(css(".delegates dd")) == ["Nora", "Nils", "Tess"]
    expect tab.texts(css(".stats dd")) == ["6", "4", "66.7%"]
  })
}

test "ticking an address cancels the signature, but ticking it again doesn't" {
  play(() => {
    (id, olga, omar) = at_paper_count(with_four_addresses)
    olga.send(signature(olga, id))
    _ = omar.send(Server.ticks.set(id, "dan@example.com", true))
    _ = omar.send(Server.sheets.enter(id, :spoiled))
    olga.send(signature(olga, id))
    _ = omar.send(Server.ticks.set(id, "DAN@example.com", true))
    expect events(olga, id) == [:signed(0), :cancelled_signature("olga"), :signed(1)]
  })
}

// ## On the page

fn sign_on(tab: BrowserTab) {
  tab.click("Sign the count")
  tab.click("Sign")
}

test "two officers sign on the page, and a voter then reads the result and who signed"
    with test_tabs {
  play(() => {
    (id, olga, omar) = with_three_sheets()
    (first, second) =
      (olga.open_tab("/elections/{id}/paper-count"), omar.open_tab("/elections/{id}/paper-count"))
    sign_on(first)
    expect first.has_text(role(:alert), "With 4 ticks and 3 sheets, the count can't be signed.")
    fill_in(first, "Spoiled", [])
    first.click("Save sheet")
    sign_on(first)
    expect first.is_disabled("Sign the count")
      and first.has_text(css(".signatures"), "olga has signed")

    booth = signed_in("ann").open_tab("/elections/{id}")
    expect booth.texts(css(".stats dd")) == ["7", "2", "28.6%"]
      and not booth.is_visible("Paper count")
    second.reload()
    sign_on(second)
    wait(5s)
    expect booth.texts(css(".delegates dd")) == ["Nora", "Tess", "Tom"]
    expect booth.texts(css(".stats dd")) == ["7", "6", "85.7%"]
    expect booth.is_visible(
      "6 ballots: 2 online and 4 on paper, 1 of those spoiled. olga and omar signed the paper count."
    )
    expect booth.texts(css(".list-votes td:nth-child(5)")) == ["8", "6"]
    booth.click("Record")
    expect booth.texts(css(".record p"))[1..] == [
      "Voting closed on time, and the paper count began.",
      "olga signed for 4 sheets.",
      "omar signed for 4 sheets.",
      "The online and paper ballots were counted together.",
    ]
    booth.visit("/elections/{id}/paper-count")
    expect booth.count(css("table")) == 0 and not booth.received_text().contains("Petra")

    expect first.is_visible("olga and omar have signed, so the count is final.")
    expect first.count(css(".sheets tbody tr")) == 4 and first.count(css("tbody button")) == 0
    expect not first.is_visible("Staff number or email") and not first.is_visible("Enter a sheet")
  })
}

test "the page doesn't sign for a correction that came while the officer wasn't looking"
    with test_tabs {
  play(() => {
    (id, olga, omar) = signed_by_olga()
    (first, second) =
      (olga.open_tab("/elections/{id}/paper-count"), omar.open_tab("/elections/{id}/paper-count"))
    second.click("Correct sheet 2")
    second.type("Its list", "Nurses")
    second.click("Save sheet")
    sign_on(second)
    wait(5s)
    sign_on(first)
    expect first.has_text(role(:alert), "changed") and settled_outcome_of(olga, id) is none

    expect first.texts(css(".sheets td:nth-child(2)"))[2] == "Nurses"
    sign_on(first)
    wait(2s)
    first.click("See the result")
    expect first.texts(css(".delegates dd")) == ["Nora", "Nils", "Tess"]
    first.click("Record")
    expect first.is_visible(
      "olga's signature was cancelled, because omar changed a tick or a sheet."
    )
  })
}

test "if no envelope came, the result still waits for both signatures" with test_tabs {
  play(() => {
    (id, olga, omar) = at_paper_count()
    tab = signed_in("ann").open_tab("/elections/{id}")
    for officer in [olga, omar] {
      wait(5s)
      expect tab.is_visible("The paper ballots are being counted")
      sign_on(officer.open_tab("/elections/{id}/paper-count"))
    }

    wait(5s)
    expect tab.texts(css(".delegates span")) == ["Nurses, 3 seats"]
    expect tab.texts(css(".list-votes td:nth-child(5)")) == ["6", "0"]
    expect tab.texts(css(".stats dd")) == ["7", "2", "28.6%"]
  })
}

test "an election on paper alone counts no sheet that was deleted, or that's another's"
    with test_tabs {
  play(() => {
    id = opened(signed_in("admin"), [], committee(), on_paper: "101, Paul\n102, Pia")
    (_, olga, omar) = signed_by_olga()
    for number in ["101", "102"] { _ = olga.send(Server.ticks.set(id, number, true)) }
    olga.send(
      Server.sheets.delete(id, olga.send(Server.sheets.enter(id, sheet_for(0, []))), Seen.of(0))
    )

    tab = olga.open_tab("/elections/{id}/paper-count")
    fill_in(tab, "Nurses", ["Tom", "Tom", "Tom"])
    tab.set_network(:lost_reply(1))
    tab.click("Save sheet")
    _ = omar.send(Server.sheets.enter(id, sheet_for(none, [])))
    wait(10s)
    expect tab.texts(css(".sheets td:first-child")) == ["3", "2"]

    for officer in [copy olga, omar] { officer.send(signature(officer, id)) }
    expect list_votes(olga, id) == some([1, 2])
    tab.visit("/elections/{id}")
    expect tab.texts(css(".stats dd")) == ["2", "2", "100.0%"]
    expect tab.screen().contains("1 ballot started from a blank sheet, and 1 stayed blank.")
  })
}

// ## What an officer is told before signing

// Sheets 1 to 7 are the Nurses' unchanged list, and 8 to 13 the Technicians'. So sheet 1 is on the
// table's second page, and decides a seat.
fn with_thirteen_sheets(ticks: Int) -> (Text, TestClient, TestClient) {
  (id, olga, omar) = at_paper_count(with_thirteen_on_paper)
  for at in 0..ticks { _ = olga.send(Server.ticks.set(id, "{101 + at}", true)) }
  for number in 1..=13 {
    _ = olga.send(Server.sheets.enter(id, unchanged(if number <= 7 { 0 } else { 1 })))
  }

  (id, olga, omar)
}

// Presses "Sign the count", and returns the question's sentences that name sheets.
fn ask_to_sign(tab: BrowserTab) -> List<Text> {
  tab.click("Sign the count")
  sentences = tab.texts(css("dialog p")).join(" ").split('.').list().map(it => Text(it.trim()))
  sentences.filter(it => it.starts_with("Corrected") or it.starts_with("Deleted"))
}

fn votes_and_seats(client: TestClient, id: Str) -> (List<Int>, List<Int>)? {
  count = (try settled_outcome_of(client, id)).count
  (count.tallies.map(tally => tally.votes()), count.won.map(seats => Int(seats)))
}

fn tick_slowly(tab: BrowserTab, number: Str) {
  tab.type("Staff number or email", number)
  tab.set_network(:late_request(1s))
  tab.click("Tick off")
}

test "a correction that came during an officer's own save stops her signature, and is named"
    with test_tabs {
  play(() => {
    (id, olga, omar) = with_thirteen_sheets(ticks: 12)
    tab = olga.open_tab("/elections/{id}/paper-count")
    tick_slowly(tab, "113")
    omar.send(Server.sheets.correct(id, 1, Seen.of(0), unchanged(1)))
    expect omar.send(Server.signing.progress(id)).ticks == 12
    wait(2s)
    omar.send(signature(omar, id))
    wait(5s)
    sign_on(tab)
    expect settled_outcome_of(olga, id) is none and tab.has_text(role(:alert), "changed")

    expect ask_to_sign(tab) == ["Corrected: sheet 1"]
    tab.click("Cancel")
    tab.type("Find a sheet by number", "1")
    wait(1s)
    tab.click("Correct sheet 1")
    tab.type("Its list", "Nurses")
    for name in ["Tom", "Tess", "Theo"] { tab.click("Remove {name} from line 1") }
    tab.click("Fill in the printed names")
    tab.click("Save sheet")
    expect olga.send(Server.signing.progress(id)).signers.is_empty()
    sign_on(tab)
    omar.send(signature(omar, id))
    expect votes_and_seats(olga, id) == some(([21, 18], [2, 1]))
  })
}

test "an officer's own slow save doesn't stop her signature" with test_tabs {
  play(() => {
    (id, olga, omar) = with_thirteen_sheets(ticks: 12)
    tab = olga.open_tab("/elections/{id}/paper-count")
    tick_slowly(tab, "113")
    wait(2s)
    omar.send(signature(omar, id))
    wait(5s)
    expect ask_to_sign(tab).is_empty()
    tab.click("Sign")
    expect votes_and_seats(olga, id) == some(([21, 18], [2, 1]))
  })
}

test "both officers are told which sheets were corrected and deleted, also after a restart"
    with test_tabs {
  play(() => {
    (id, olga, omar) = with_thirteen_sheets(ticks: 13)
    first = olga.open_tab("/elections/{id}/roll")
    omar.send(Server.sheets.correct(id, 1, Seen.of(0), unchanged(1)))
    omar.send(Server.sheets.correct(id, 3, Seen.of(0), unchanged(0)))
    omar.send(Server.sheets.delete(id, 2, Seen.of(0)))
    expect omar.send(Server.sheets.enter(id, unchanged(0))) == 14
    kill()
    start([])
    first.click("Paper count")
    for tab in [first, omar.open_tab("/elections/{id}/paper-count")] {
      expect ask_to_sign(tab) == ["Corrected: sheet 1", "Deleted: sheet 2"]
      tab.click("Sign")
    }

    expect votes_and_seats(olga, id) == some(([18, 21], [1, 2]))
  })
}

test "a half-signed count goes on after a restart, and the second officer is told of its changes"
    with test_tabs {
  play(() => {
    (id, olga, omar) = at_paper_count(with_thirteen_on_paper)
    for number in ["101", "102"] { _ = olga.send(Server.ticks.set(id, number, true)) }
    for _ in 0..3 { _ = olga.send(Server.sheets.enter(id, unchanged(0))) }
    omar.send(Server.sheets.correct(id, 1, Seen.of(0), sheet_for(1, ["Tom", "Tom", "Nora"])))
    omar.send(Server.sheets.delete(id, 2, Seen.of(0)))
    olga.send(signature(olga, id))
    kill()
    start([])
    tab = omar.open_tab("/elections/{id}/paper-count")
    expect tab.has_text(css(".signatures"), "olga has signed")
    expect ask_to_sign(tab) == ["Corrected: sheet 1", "Deleted: sheet 2"]
    tab.click("Sign")
    expect votes_and_seats(omar, id) == some(([4, 2], [2, 1]))
  })
}

type OwnSave = tick | second_tick | undo | entry | correction | deletion
type OtherChange = correction | other_sheet | other_tick
type Timing = before_save | during_save | after_save | during_question

// What has become of the sheets, as the test keeps track of it.
data History { standing: List<Int> = [], corrected: Set<Int> = Set(), deleted: List<Int> = [] }

fn History.enter(edit self, officer: TestClient, id: Str) {
  @standing.push(officer.send(Server.sheets.enter(id, unchanged(0))))
}

fn History.strike_off(edit self, number: Int) {
  @standing.retain(it => it != number)
  @deleted.push(number)
}

fn History.sentences(self) -> List<Text> {
  corrected = @standing.filter(number => @corrected.has(number))
  [("Corrected", corrected), ("Deleted", @deleted.sorted())]
    .filter(((_, numbers)) => not numbers.is_empty())
    .map(((word, numbers)) => {
      "{word}: {if numbers.size == 1 { "sheet" } else { "sheets" }} {numbers.map(it => "{it}").join(", ")}"
    })
}

fn shown_sheet(officer: TestClient, id: Str, number: Int) -> sheets.ShownSheet {
  copy officer.send(Server.sheets.list(id, Query { search: "{number}" })).rows[0]
}

fn History.delete_oldest(edit self, officer: TestClient, id: Str) {
  sheet = shown_sheet(officer, id, @standing[0])
  officer.send(Server.sheets.delete(id, sheet.number, Seen.of(sheet.revision)))
  @strike_off(sheet.number)
}

// Leaves things so that there are as many sheets as ticks after `own`.
fn History.prepare(edit self, officer: TestClient, id: Str, own: OwnSave) {
  for (number, has_come) in [("101", true), ("102", true), ("103", own is :undo), ("104", false)] {
    _ = officer.send(Server.ticks.set(id, number, has_come))
  }

  while not @standing.is_empty() { @delete_oldest(officer, id) }
  sheets = match own {
    :entry => 1
    :second_tick | :undo | :correction => 2
    :tick | :deletion => 3
  }

  for _ in 0..sheets { @enter(officer, id) }
}

fn History.save_on(edit self, tab: BrowserTab, own: OwnSave) {
  newest = @standing[@standing.size - 1]
  match own {
    :tick | :second_tick => {
      tab.type("Staff number or email", if own is :tick { "103" } else { "102" })
      tab.click("Tick off")
    }
    :undo => tab.click("Undo the tick for 103")
    :entry => {
      fill_in(tab, "Spoiled", [])
      tab.click("Save sheet")
    }
    :correction => {
      tab.click("Correct sheet {newest}")
      tab.type("Its list", "Spoiled")
      tab.click("Save sheet")
      _ = @corrected.add(newest)
    }
    :deletion => {
      tab.click("Delete sheet {newest}")
      tab.click("Delete it")
      @strike_off(newest)
    }
  }
}

// None of these changes the number of ticks or of sheets, so nothing on the page need look
// different.
fn History.change(edit self, officer: TestClient, id: Str, change: OtherChange) {
  match change {
    :correction => {
      officer.send(Server.sheets.correct(id, @standing[0], Seen.of(0), unchanged(1)))
      _ = @corrected.add(@standing[0])
    }
    :other_sheet => {
      @delete_oldest(officer, id)
      @enter(officer, id)
    }
    :other_tick => {
      _ = officer.send(Server.ticks.set(id, "101", false))
      _ = officer.send(Server.ticks.set(id, "104", true))
    }
  }
}

test "whatever an officer saves, just another's change stops her signature, once, whenever it comes"
    with test_tabs {
  set_time_limit(3m)
  play(() => {
    (id, olga, omar) = at_paper_count(with_thirteen_on_paper)
    own = OwnSave.all[each(0..6)]
    var history = History {}, rounds: List<(OtherChange, Timing)?> = [none]
    for change in OtherChange.all {
      for timing in Timing.all { rounds.push((change, timing)) }
    }

    for round in rounds {
      history.prepare(omar, id, own)
      tab = olga.open_tab("/elections/{id}/paper-count")
      if round is some((change, :before_save)) { history.change(omar, id, change) }
      wait(2s)
      tab.set_network(:late_request(1s))
      history.save_on(tab, own)
      if round is some((change, :during_save)) { history.change(omar, id, change) }
      wait(2s)
      if own is :entry {
        history.standing.push(history.standing.size + history.deleted.size + 1)
      }

      if round is some((change, :after_save)) { history.change(omar, id, change) }
      wait(2s)

      var told = ask_to_sign(tab)
      if round is some((change, :during_question)) { history.change(omar, id, change) }
      wait(2s)
      tab.click("Sign")
      expect olga.send(Server.signing.progress(id)).has_signed == (round is none)
      if round is not none {
        expect tab.has_text(role(:alert), "changed")
        told = ask_to_sign(tab)
        tab.click("Sign")
      }

      expect olga.send(Server.signing.progress(id)).has_signed and told == history.sentences()
      tab.close()
    }
  })
}

test "the question waits for an officer's own deletion, and names it" with test_tabs {
  play(() => {
    (id, olga, _) = with_thirteen_sheets(ticks: 12)
    tab = olga.open_tab("/elections/{id}/paper-count")
    tab.click("Delete sheet 13")
    tab.set_network(each(:late_request(1s), :late_reply(1s)))
    tab.click("Delete it")
    expect tab.is_disabled("Sign the count")
    wait(2s)
    expect ask_to_sign(tab) == ["Deleted: sheet 13"]
    tab.click("Sign")
    expect olga.send(Server.signing.progress(id)).has_signed
  })
}

test "an officer's own tick doesn't stop her signature if its reply is lost, but does from another page"
    with test_tabs {
  play(() => {
    (id, olga, _) = with_thirteen_sheets(ticks: 11)
    tab = olga.open_tab("/elections/{id}/paper-count")
    is_elsewhere = each(false, true)
    if is_elsewhere {
      _ = olga.send(Server.ticks.set(id, "112", true))
    } else {
      tick_slowly(tab, "112")
    }

    wait(5s)
    tab.type("Staff number or email", "113")
    press_in_vain(tab, "Tick off")
    sign_on(tab)
    expect olga.send(Server.signing.progress(id)).has_signed == not is_elsewhere
  })
}
