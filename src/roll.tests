import calls { Seen }
import test_tabs { css }
import server/saved_state
import server/scenarios { wait }
import ./account { joined, signed_in }
import ./elections
import ./main { play }
import ./outages { press_in_vain }
import ./state { Entry }
import ./people { appointed }
import ./record
import ./samples {
  ballot_for, casting, closing_early, committee, contest_of, four_voters, friday, opened, prepared,
  six_ballots, voted_in,
}

with scenarios

test "an officer pastes a roll, searches it, and takes someone off it" with test_tabs {
  play(() => {
    (admin, _) = (signed_in("admin"), joined("Bo"))
    tab = admin.open_tab("/elections/{prepared(admin)}")
    tab.click("Roll")
    expect tab.is_visible("Nobody is on the roll yet.")
    tab.click("Add voters")
    tab.type("Email addresses", "bo@example.com, ann")
    tab.click("Add to the roll")
    expect tab.is_visible("“ann” isn't an email address, so nobody was added.")

    tab.type("Email addresses", "bo@example.com, ann@example.com, BO@example.com")
    tab.click("Add to the roll")
    expect tab.is_visible("Added 2 new voters.")
    expect tab.texts(css("tbody td:first-child")) == ["ann@example.com", "bo@example.com"]
    expect tab.texts(css("tbody .status")) == ["No account yet", "Hasn't voted"]

    tab.type("Search", "ann")
    wait(1s)
    expect tab.texts(css("tbody td:first-child")) == ["ann@example.com"]
    tab.click("Remove ann@example.com")
    tab.click("Take them off")
    tab.type("Search", "")
    wait(1s)
    expect tab.texts(css("tbody td:first-child")) == ["bo@example.com"]
  })
}

test "the screen's address sorts and searches both kinds of voter together" with test_tabs {
  play(() => {
    (admin, _) = (signed_in("admin"), joined("ann"))
    id = opened(admin, ["ann", "dan"], committee(), on_paper: "101, Zoe\n102, Émile\n103, bea")
    tab = admin.open_tab("/elections/{id}/roll?sort=name")
    voters = css("tbody td:first-child")
    expect tab.texts(voters) == ["dan@example.com", "ann@example.com", "103", "102", "101"]
    tab.visit("/elections/{id}/roll?search=emile")
    expect tab.texts(voters) == ["102"]

    tab.visit("/elections/{id}/roll")
    tab.click("Email or number")
    wait(1s)
    expect tab.address() == "/elections/{id}/roll?sort=-address"
    expect tab.texts(voters) == ["103", "102", "101", "dan@example.com", "ann@example.com"]
  })
}

test "each election has its own roll, which can't be added to once it's deleted" {
  play(() => {
    admin = signed_in("admin")
    (first, second) = (prepared(admin), prepared(admin))
    expect admin.send(Server.roll.add(first, "a@x.org b@x.org")) == 2
    expect admin.send(Server.roll.add(second, "a@x.org")) == 1
    admin.send(Server.elections.delete(first, Seen.of(contest_of(admin, first))))
    expect admin.send(Server.roll.list(second, Query {})).total == 1
    expect admin.send(Server.roll.add(first, "c@x.org")) fails e and e.kind is :not_found
  })
}

test "an address is taken off a draft's roll in any case" {
  play(() => {
    admin = signed_in("admin")
    id = prepared(admin)
    _ = admin.send(Server.roll.add(id, "ann@example.com ben@example.com"))
    admin.send(Server.roll.remove(id, "Ben@Example.com"))
    expect admin.send(Server.roll.list(id, Query {})).rows.map(it => it.address_or_number)
      == ["ann@example.com"]
  })
}

test "once voting has opened, nobody comes off the roll, whether or not anyone has voted" {
  play(() => {
    (admin, ann, ben) = (signed_in("admin"), joined("ann"), joined("ben"))
    id = opened(admin, four_voters, committee())
    if each(false, true) { ann.send(casting(id, ballot_for(0, []))) }
    for address in ["ben@example.com", "Ben@Example.com", "ann@example.com"] {
      expect admin.send(Server.roll.remove(id, address)) fails e
        and e.message == "Voting has opened, so nobody can be taken off the roll."
    }

    expect admin.send(Server.roll.list(id, Query {})).total == 4
    expect admin.send(Server.record.list(id)).size == 1
    ben.send(casting(id, ballot_for(1, [])))
  })
}

test "the page says that the roll is final before opening, and before adding to an open one"
    with test_tabs {
  play(() => {
    admin = signed_in("admin")
    id = prepared(admin)
    _ = admin.send(Server.roll.add(id, "ann@example.com"))
    (roll, office) = (admin.open_tab("/elections/{id}/roll"), admin.open_tab("/elections/{id}"))
    roll.click("Add voters")
    expect not roll.has_text(css("dialog"), "final")

    office.click("Open voting")
    expect office.has_text(
      css("dialog"),
      "The roll is final too: voters can be added, but nobody can be taken off it.",
    )
    office.type("Closing day", "2027-03-05")
    office.click("Open it now")
    wait(2s)
    expect roll.has_text(css("dialog"), "Voting has opened, so this is final.")
    roll.click("Cancel")
    expect roll.is_visible("ann@example.com") and roll.count(css("tbody button")) == 0
  })
}

test "an officer lists just those who were added since opening, with when and by whom"
    with test_tabs {
  play(() => {
    (admin, (olga, _), ann) = (signed_in("admin"), appointed("olga", :officer), joined("ann"))
    id = opened(admin, four_voters, committee())
    wait(2h)
    _ = olga.send(Server.roll.add(id, "x1@example.com x2@example.com ANN@example.com"))
    _ = admin.send(Server.roll.add(id, "x1@example.com"))
    if each(false, true) { admin.send(closing_early(admin, id)) }

    tab = admin.open_tab("/elections/{id}/roll?sort=-added_by")
    expect tab.texts(css("tbody td:first-child"))[..3]
      == ["x2@example.com", "x1@example.com", "dan@example.com"]
    tab.click(css("button:not(th button)", text: "Added"))
    tab.click("Since opening")
    wait(1s)
    expect tab.texts(css("tbody td:first-child")) == ["x2@example.com", "x1@example.com"]
    expect tab.texts(css("tbody time")) == ["Mar 1, 2027, 11:00 AM", "Mar 1, 2027, 11:00 AM"]
    expect tab.texts(css("tbody td:last-child")) == ["olga@example.com", "olga@example.com"]

    booth = ann.open_tab("/elections/{id}/record")
    expect booth.is_visible("olga added 2 voters to the roll.")
    for section in ["", "/ballot", "/roll"] { booth.visit("/elections/{id}{section}") }
    for address in ["x1@", "x2@", "olga@"] { expect not booth.received_text().contains(address) }
  })
}

fn late_additions(db: State) -> List<(Text, Moment?, Text)> {
  no_accounts = saved_state.fake_tx("", Moment.epoch()).members
  voters = db.roll.all()
    .to_list()
    .map(((key, at)) => voter_at(db, no_accounts, key, at, record.late_times(db, "id")))
  voters
    .filter(it => it.added_at is not none)
    .map(it => (it.address_or_number, it.added_at, it.added_by))
}

test "an addition that an older version saved is listed without its officer" {
  (opening, later) = (Moment.epoch() + 1h, Moment.epoch() + 2h)
  var db = State {}
  db.record.put(("id", 0), Entry { at: opening, user_id: "olga", event: :opened(1, friday()) })
  db.record.put(("id", 1), Entry { at: later, user_id: "olga", event: :added_voters(1) })
  db.roll.put(("id", "early@x.org"), Moment.epoch())
  db.roll.put(("id", "late@x.org"), later)
  expect late_additions(db) == [("late@x.org", later, "")]
}

test "an addition is told from the first roll even if the clock stood still or went back" {
  opening = Moment.epoch() + 1h
  (drafted, added) = (opening + each(-1ms, 0ms, 5m), opening + each(-2m, 0ms, 1ms))
  var db = State {}
  db.addresses.put("olga", "olga@x.org")
  db.record.put(("id", 0), Entry { at: opening, user_id: "olga", event: :opened(1, friday()) })
  db.record.put(("id", 1), Entry { at: added, user_id: "olga", event: :added_voters(1) })
  db.roll.put(("id", "early@x.org"), drafted)
  db.roll.put(("id", "late@x.org"), added)
  db.added_by.put(("id", "late@x.org"), "olga")
  expect late_additions(db) == [("late@x.org", added, "olga@x.org")]
}

test "the roll shows who has voted, and offers only the changes that are allowed" with test_tabs {
  play(() => {
    admin = signed_in("admin")
    id = voted_in(admin, six_ballots()[..3])
    tab = admin.open_tab("/elections/{id}/roll?sort=-status")
    expect tab.texts(css("tbody .status")) == ["Voted", "Voted", "Voted", "No account yet"]
    expect tab.count(css("tbody button")) == 0 and tab.is_visible("Add voters")
    expect admin.send(Server.roll.list(id, Query { filter: "status:voted" })).total == 3

    joined("ann").send(casting(id, ballot_for(0, [])))
    admin.send(closing_early(admin, id))
    wait(2s)
    expect tab.count(css("tbody button")) == 0 and not tab.is_visible("Add voters")
  })
}

test "deleting a draft takes its roll with it, and no other" {
  play(() => {
    admin = signed_in("admin")
    ids = [prepared(admin), prepared(admin)]
    for id in ids {
      _ = admin.send(Server.roll.add(id, "ann@example.com bo@example.com"))
    }

    admin.send(Server.elections.delete(ids[0], Seen.of(contest_of(admin, ids[0]))))
    expect ids.map(id => admin.send(Server.roll.list(id, Query {})).total) == [0, 2]
  })
}

test "a change to a roll whose reply was lost, and which has been undone, is made again"
    with test_tabs {
  play(() => {
    admin = signed_in("admin")
    id = prepared(admin)
    (steps, voter, is_added) = each<(List<Text>, Text, Bool)>(
      (["Add voters", "Email addresses", "ann@example.com"], "ann@example.com", true),
      (["Add paper voters", "Staff numbers and names", "101, Paul"], "101", true),
      (["Remove ann@example.com"], "ann@example.com", false),
    )

    tab = admin.open_tab("/elections/{id}/roll")
    for is_lost in [true, false] {
      if is_added {
        admin.send(Server.roll.remove(id, voter))
      } else {
        _ = admin.send(Server.roll.add(id, voter))
      }

      wait(10s)
      tab.click(steps[0])
      if is_added { tab.type(steps[1], steps[2]) }
      save = if is_added { "Add to the roll" } else { "Take them off" }
      if is_lost {
        press_in_vain(tab, save)
        if is_added { tab.click("Cancel") }
      } else {
        tab.click(save)
        wait(1m)
      }

      expect admin.send(Server.roll.list(id, Query {})).total == Int(is_added)
    }
  })
}
