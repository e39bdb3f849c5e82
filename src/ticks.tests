import tasks
import test_tabs { BrowserTab, css, role }
import server/scenarios { TestClient, anonymous, checkpoint, wait }
import ./account { mailed_code, signed_in }
import ./main { play }
import ./outages {
  every_outage, in_vain, lost_replies, press_unanswered, reconnect, unsure, wait_until_given_up,
}
import ./people
import ./people { id_of, invite_eve }
import ./record
import ./roll
import ./samples {
  at_paper_count, opened, opened_with_paper, prepared_with_paper, under_way, with_ben_to_vote,
  with_four_addresses, Roll,
}
import ./sheets
import ./signing
import ./signing { signature }

with scenarios

fn ticked(officer: TestClient, id: Str) -> List<Text> {
  officer.send(Server.ticks.list(id, Query { filter: "has_come:true" })).rows
    .map(it => it.address_or_number)
}

test "nobody is ticked off before the closing time" {
  play(() => {
    admin = signed_in("admin")
    for id in [prepared_with_paper(admin), opened_with_paper(admin)] {
      expect admin.send(Server.ticks.set(id, "101", true)) fails e
        and e.message == "The paper count only begins at the closing time."
    }
  })
}

test "only an officer ticks, and only those who may vote on paper, each once" {
  play(() => {
    (id, olga, omar) = at_paper_count()
    for number in ["101", "102", "103", "104"] { _ = olga.send(Server.ticks.set(id, number, true)) }
    expect omar.send(Server.ticks.set(id, "101", true)).has_come
    for number in ["999", "ann@example.com", ""] {
      expect olga.send(Server.ticks.set(id, number, true)) fails e and e.kind is :invalid
    }

    ann = signed_in("ann")
    expect ann.send(Server.ticks.set(id, "A7", true)) fails e and e.kind is :forbidden
    expect ann.send(Server.ticks.list(id, Query {})) fails e and e.kind is :forbidden
    expect ticked(olga, id) == ["101", "102", "103", "104"]
    expect olga.send(Server.roll.list(id, Query { filter: "status:ticked_off" })).total == 4
    expect olga.send(Server.record.list(id)).size == 2
  })
}

test "an officer ticks by number, is told of a second envelope, and undoes a tick" with test_tabs {
  play(() => {
    (id, olga, _) = at_paper_count()
    tab = olga.open_tab("/elections/{id}")
    tab.click("Paper count")
    for (typed, answer) in [
      (" a7 ", "Ticked off A7 Pablo."),
      ("102", "Ticked off 102 Pia."),
      ("A7", "A7 Pablo was already ticked off."),
      ("999", "No paper voter has that staff number."),
    ] {
      tab.type("Staff number or email", typed)
      tab.click("Tick off")
      expect tab.is_visible(answer)
    }

    expect tab.texts(css(".envelopes tr:has(.success) td:first-child")) == ["102", "A7"]
    tab.click("Undo the tick for 102")
    expect ticked(olga, id) == ["A7"]
    tab.type("Search", "pet")
    wait(1s)
    expect tab.texts(css(".envelopes td:first-child")) == ["103", "104"]
  })
}

// ## By address

fn tick_count(officer: TestClient, id: Str) -> Int {
  officer.send(Server.signing.progress(id)).ticks
}

fn ticked_on_roll(officer: TestClient, id: Str) -> List<Text> {
  officer.send(Server.roll.list(id, Query { filter: "status:ticked_off" })).rows
    .map(it => it.address_or_number)
}

test "an address is ticked off once, however it's typed, and only after the closing time" {
  play(() => {
    id = under_way(with_four_addresses)
    expect signed_in("olga").send(Server.ticks.set(id, "cleo@example.com", true)) fails e
      and e.message == "The paper count only begins at the closing time."

    wait(24h * 5)
    olga = signed_in("olga")
    for typed in ["dan@example.com", " CLEO@Example.com ", "101"] {
      expect not olga.send(Server.ticks.set(id, typed, true)).has_come
    }

    expect tick_count(olga, id) == 3
    expect olga.send(Server.ticks.set(id, "\u{a0}cleo@example.com\t", true))
      == Envelope { address_or_number: "cleo@example.com", name: "cleo", has_come: true }
    expect tick_count(olga, id) == 3
    expect ticked_on_roll(olga, id) == ["cleo@example.com", "dan@example.com", "101"]
  })
}

test "only an officer ticks an address, which has to be on this roll, but may be disabled" {
  play(() => {
    (id, olga, _) = at_paper_count(with_four_addresses)
    _ = opened(olga, ["eve"], closes_at: Clock.now() + 1h)
    for typed in ["eve@example.com", "cleo", "cleo@", "cleo@example.com dan@example.com"] {
      expect olga.send(Server.ticks.set(id, typed, true)) fails e and e.kind is :invalid
    }

    (admin, cleo) = (signed_in("admin"), signed_in("cleo"))
    for typed in ["cleo@example.com", "dan@example.com", "101"] {
      expect cleo.send(Server.ticks.set(id, typed, true)) fails e and e.kind is :forbidden
    }

    admin.send(Server.people.set_disabled(id_of(admin, "cleo"), true))
    expect olga.send(Server.ticks.set(id, "cleo@example.com", true)).name == "cleo"
    expect ticked_on_roll(olga, id) == ["cleo@example.com"]
  })
}

test "whoever has voted online isn't ticked off, and trying cancels no signature" {
  play(() => {
    (id, olga, omar) = at_paper_count(with_four_addresses)
    olga.send(signature(olga, id))
    expect omar.send(Server.ticks.set(id, " Ann@example.com", true)) fails e
      and e.message
        == "ann@example.com has voted online, and that ballot counts. Set the envelope aside unopened."
    expect not omar.send(Server.ticks.set(id, "ann@example.com", false)).has_come
    expect olga.send(Server.signing.progress(id)).has_signed and tick_count(olga, id) == 0
  })
}

test "of two officers who tick one address at once, one is told that it's ticked already" {
  play(() => {
    (id, olga, omar) = at_paper_count(with_four_addresses)
    desks = [(copy olga, "dan@example.com"), (omar, "Dan@example.com")]
    simulate(only: [], () => {
      had_come =
        tasks.map_index(2, i => desks[i].0.send(Server.ticks.set(id, desks[i].1, true)).has_come)
      expect had_come[0] != had_come[1] and tick_count(olga, id) == 1
    })
  })
}

test "an election without a paper voter has no paper count for its addresses" with test_tabs {
  play(() => {
    id = under_way(Roll { ..with_four_addresses, on_paper: none })
    wait(24h * 5)
    expect signed_in("olga").send(Server.ticks.set(id, "cleo@example.com", true)) fails e
      and e.kind is :forbidden

    tab = signed_in("cleo").open_tab("/elections/{id}")
    expect tab.texts(css(".stats dd")) == ["4", "2", "50.0%"]
    tab.click("My ballot")
    expect tab.is_visible("Voting has closed, and you didn't cast a ballot.")
  })
}

test "the table has the ticked addresses after the paper voters, until they're undone"
    with test_tabs {
  play(() => {
    (id, olga, _) = at_paper_count(with_four_addresses)
    tab = olga.open_tab("/elections/{id}/paper-count")
    (numbers, names) = (css(".envelopes td:first-child"), css(".envelopes td:nth-child(2)"))
    expect tab.texts(numbers) == ["101", "102"]
    for (typed, answer) in [
      ("dan@example.com", "Ticked off dan@example.com."),
      (" CLEO@Example.com ", "Ticked off cleo@example.com cleo."),
      ("101", "Ticked off 101 Paul."),
      ("cleo@example.com", "cleo@example.com cleo was already ticked off."),
      ("eve@example.com", "That address isn't on this election's roll."),
      (
        "ben@example.com",
        "ben@example.com has voted online, and that ballot counts. Set the envelope aside unopened.",
      ),
    ] {
      tab.type("Staff number or email", typed)
      tab.click("Tick off")
      expect tab.is_visible(answer)
    }

    expect tab.is_visible("3 ticks and 0 sheets")
    expect tab.texts(numbers) == ["101", "102", "cleo@example.com", "dan@example.com"]
    expect tab.texts(names) == ["Paul", "Pia", "cleo", ""]
    expect ticked(olga, id) == ["101", "cleo@example.com", "dan@example.com"]

    roll_tab = olga.open_tab("/elections/{id}/roll")
    expect roll_tab.texts(css("tbody .status"))
      == ["Voted", "Voted", "Envelope came", "Envelope came", "Envelope came", "Votes on paper"]

    tab.type("Search", "DAN@")
    wait(1s)
    expect tab.texts(numbers) == ["dan@example.com"]
    tab.click("Undo the tick for dan@example.com")
    tab.type("Search", "")
    wait(1s)
    expect tab.texts(numbers) == ["101", "102", "cleo@example.com"]
    expect ticked_on_roll(olga, id) == ["cleo@example.com", "101"]
  })
}

test "zeros in front tell numbers apart, and the table filters both kinds of voter" with test_tabs {
  play(() => {
    (id, olga, _) =
      at_paper_count(Roll { not_voted: ["ann"], on_paper: "007, Pia\n7, Pete\nA7, Pablo" })
    tab = olga.open_tab("/elections/{id}/paper-count")
    for (typed, answer) in [
      ("7", "Ticked off 7 Pete."),
      ("07", "No paper voter has that staff number."),
      ("ann@example.com", "Ticked off ann@example.com ann."),
    ] {
      enter(tab, typed)
      expect tab.is_visible(answer)
    }

    (filter, voters) =
      each(("Not ticked off", ["007", "A7"]), ("Ticked off", ["7", "ann@example.com"]))
    tab.click(css("button:not(th button)", text: "Envelope"))
    tab.click(role(:checkbox, filter))
    wait(1s)
    expect tab.texts(css(".envelopes td:first-child")) == voters.map(voter => Text(voter))
  })
}

test "an address has its account's name, which search finds, but an invitation gives it none" {
  play(() => {
    _ = invite_eve()
    (admin, since) = (signed_in("admin"), checkpoint())
    _ = anonymous()
      .post_call(Server.account.join("Sven Meier", "7@example.com", "a-password", none))
    anonymous().send(
      Server.account.join("Sven Meier", "7@example.com", "a-password", mailed_code("7", since))
    )
    id = opened(admin, ["eve", "7"], closes_at: Clock.now() + 1m)
    _ = admin.send(Server.roll.add_on_paper(id, "Z9, Zoe"))
    wait(2m)
    for (typed, name) in [("eve@example.com", ""), ("7@example.com", "Sven Meier")] {
      expect admin.send(Server.ticks.set(id, typed, true)).name == name
    }

    expect admin.send(Server.ticks.list(id, Query {})).rows
        .map(it => "{it.address_or_number}={it.name}")
      == ["Z9=Zoe", "7@example.com=Sven Meier", "eve@example.com="]
    expect admin.send(Server.ticks.list(id, Query { search: "meier" })).rows
        .map(it => it.address_or_number)
      == ["7@example.com"]
  })
}

test "a voter reads that they cast no ballot online, and no voter learns whose envelope came"
    with test_tabs {
  play(() => {
    (id, olga, omar) = at_paper_count(with_four_addresses)
    booth = signed_in("cleo").open_tab("/elections/{id}/ballot")
    no_ballot = "Voting has closed, and you didn't cast a ballot online."
    expect booth.is_visible(no_ballot)
    for name in ["cleo", "dan"] {
      _ = olga.send(Server.ticks.set(id, "{name}@example.com", true))
      _ = olga.send(Server.sheets.enter(id, :spoiled))
    }

    tab = signed_in("ann").open_tab("/")
    for officer in [olga, omar] {
      officer.send(signature(officer, id))
      wait(2s)
      booth.reload()
      expect booth.is_visible(no_ballot)
      for screen in ["", "/ballot", "/record", "/roll", "/paper-count"] {
        tab.visit("/elections/{id}{screen}")
        expect not tab.received_text().contains("cleo") and not tab.received_text().contains("dan@")
      }
    }
  })
}

// ## After a lost reply

test "a tick whose reply was lost, and which has been undone, is made again" with test_tabs {
  play(() => {
    (id, olga, omar) = at_paper_count()
    tab = olga.open_tab("/elections/{id}/paper-count")
    tab.type("Staff number or email", "101")
    press_unanswered(tab, "Tick off")
    wait_until_given_up()
    expect tab.is_visible(unsure)
    expect tab.value("Staff number or email") == "101"
    tab.set_network(:ok)
    expect omar.send(Server.ticks.set(id, "101", false)).has_come
    wait(5s)
    tab.type("Staff number or email", "101")
    tab.click("Tick off")
    expect tab.is_visible("Ticked off 101 Paul.") and ticked(olga, id) == ["101"]
  })
}

fn set_on(tab: BrowserTab, has_come: Bool) {
  if has_come {
    tab.type("Staff number or email", "101")
    tab.click("Tick off")
  } else {
    tab.click("Undo the tick for 101")
  }
}

test "whatever became of an earlier try, the next press ticks or undoes" with test_tabs {
  set_time_limit(3m)
  play(() => {
    (id, olga, omar) = at_paper_count()
    tab = olga.open_tab("/elections/{id}/paper-count")
    has_come = each(true, false)
    for outage in every_outage {
      for pause in [5s, 1m] {
        _ = omar.send(Server.ticks.set(id, "101", not has_come))
        wait(10s)
        tab.set_network(outage)
        set_on(tab, has_come)

        // Omar takes it back while her page is still waiting, or after it has given up.
        wait(pause)
        _ = omar.send(Server.ticks.set(id, "101", not has_come))
        wait_until_given_up()
        reconnect(tab, and_wait: 10s)
        set_on(tab, has_come)
        expect ticked(olga, id).has("101") == has_come
      }
    }
  })
}

// ## How the field looks afterward

const field = "Staff number or email"

// Olga's Paper count, in an election where Ann has voted online and Ben hasn't.
fn tab_for_ticking() -> (Text, TestClient, BrowserTab) {
  (id, olga, _) = at_paper_count(with_ben_to_vote)
  tab = olga.open_tab("/elections/{id}/paper-count")
  _ = tab.bounding_box(field)  // This moves the test to Chromium, which marks fields by itself too.
  (id, olga, tab)
}

// The look gives a red border to a field that either the browser or the page has marked.
fn is_red(tab: BrowserTab) -> Bool {
  tab.count(css("input:user-invalid, input[aria-invalid=true]")) > 0
}

fn is_clear(tab: BrowserTab) -> Bool {
  tab.value(field) == "" and not is_red(tab) and tab.count(css(".field-error, .form-error")) == 0
}

fn enter(tab: BrowserTab, typed: Str) {
  tab.type(field, typed)
  tab.press("enter")
}

test "the field is empty and isn't red after a tick, and is red after a refusal" with test_tabs {
  play(() => {
    (id, olga, tab) = tab_for_ticking()
    enter(tab, "101")
    expect tab.is_visible("Ticked off 101 Paul.") and tab.is_focused(field)
    expect is_clear(tab)
    wait(10s)
    expect is_clear(tab) and tab.is_focused(field)
    tab.type(field, "ben@example.com")
    tab.click("Tick off")
    expect is_clear(tab) and tick_count(olga, id) == 2

    enter(tab, "101")
    expect tab.is_visible("101 Paul was already ticked off.")
    expect is_clear(tab) and tick_count(olga, id) == 2

    for (typed, reason) in [
      (
        "ann@example.com",
        "ann@example.com has voted online, and that ballot counts. Set the envelope aside unopened.",
      ),
      ("999", "No paper voter has that staff number."),
    ] {
      enter(tab, typed)
      expect tab.is_visible(reason) and tab.value(field) == typed and is_red(tab)
    }

    enter(tab, "102")
    expect is_clear(tab) and tick_count(olga, id) == 3
  })
}

test "the field keeps a number whose reply was lost, until it's ticked off" with test_tabs {
  play(() => {
    (id, olga, tab) = tab_for_ticking()
    tab.set_network(lost_replies)
    enter(tab, "101")
    wait_until_given_up()
    expect tab.is_visible(unsure)
    expect tab.value(field) == "101" and tab.is_focused(field)
    tab.set_network(:ok)
    expect signed_in("omar").send(Server.ticks.set(id, "101", false)).has_come
    wait(5s)
    tab.click("Tick off")
    expect tick_count(olga, id) == 1
    expect is_clear(tab)
  })
}

// An entry that's accepted is a second envelope from its second time on.
table Entry   | typed: Str        | is_accepted: Bool {
  by_number   | "101"             | true
  by_address  | "ben@example.com" | true
  has_voted   | "ann@example.com" | false
  not_on_roll | "999"             | false
  nothing     | ""                | false
}

fn expect_answer(tab: BrowserTab, entry: Entry, by_mouse: Bool) {
  tab.type(field, entry.typed)
  if by_mouse { tab.click("Tick off") } else { tab.press("enter") }

  // A browser may mark a field only once it's left.
  for _ in 0..2 {
    if entry.is_accepted {
      expect is_clear(tab)
    } else {
      expect is_red(tab) and tab.value(field) == entry.typed
    }

    wait(1s)
    tab.focus("Search")
  }
}

test "the field is red after just the entries that are refused, whatever came before"
    with test_tabs {
  set_time_limit(3m)
  play(() => {
    (_, _, tab) = tab_for_ticking()
    by_mouse = each(false, true)
    for earlier in Entry.all {
      for entry in Entry.all {
        expect_answer(tab, earlier, by_mouse)
        expect_answer(tab, entry, by_mouse)
      }
    }

    for outage in every_outage {
      for entry in Entry.all {
        in_vain(tab, outage, () => enter(tab, "102"))
        wait(10s)
        expect_answer(tab, entry, by_mouse)
      }
    }
  })
}

test "a late reply to a tick leaves no red, and keeps the next number that was typed"
    with test_tabs {
  play(() => {
    (id, olga, tab) = tab_for_ticking()
    next = each("", "102")
    tab.set_network(lost_replies)
    enter(tab, "101")
    wait(each(3s, 33s))
    if not next.is_empty() { tab.type(field, next) }
    reconnect(tab)
    expect ticked(olga, id) == ["101"] and tab.value(field) == next and not is_red(tab)
  })
}

test "a number that's entered while the form is busy isn't ticked off, and the officer is told"
    with test_tabs {
  play(() => {
    (id, olga, tab) = tab_for_ticking()
    tab.set_network(:late_request(3s))
    enter(tab, "101")
    for key in ["1", "0", "2", "enter"] { tab.press(key) }
    notice = "The form was busy, so it didn't take what you typed: “102”"
    expect tab.has_text(css("#notices"), notice)
    wait(5s)
    expect ticked(olga, id) == ["101"] and is_clear(tab) and tab.has_text(css("#notices"), notice)
  })
}
