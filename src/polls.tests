import calls { Edit }
import test_tabs { css }
import server/scenarios { becomes_true, wait }
import ../share/election { CandidateList, Details }
import ./account { joined, signed_in }
import ./elections
import ./lists
import ./main { play }
import ./outages { press_unanswered, reconnect, wait_until_free_to_leave }
import ./roll
import ./samples { board, contest_of, friday, list_of, opened, prepared }

with scenarios

test "an election appears to those on its roll, and to nobody else, once it's opened"
    with test_tabs {
  play(() => {
    (admin, ann, stranger) = (signed_in("admin"), joined("ann").open_tab("/"), joined("mal"))
    id = prepared(admin)
    office = admin.open_tab("/elections/{id}")
    expect office.is_disabled("Open voting")
    _ = admin.send(Server.roll.add(id, "Ann@example.com"))
    wait(2s)
    expect office.texts(css(".steps small")) == ["5 to fill", "3 lists, 8 candidates", "1 voter"]
    expect not ann.is_visible("Board 2027")

    office.click("Open voting")
    office.type("Closing day", "2027-02-26")
    office.click("Open it now")
    expect office.is_visible("That time has already passed.")
    office.type("Closing day", "2027-03-05")
    office.click("Open it now")

    expect becomes_true(5s, () => ann.is_visible("5 seats · Closes Mar 5, 2027, 6:00 PM"))
    ann.visit("/elections/{id}")
    expect ann.texts(css(".list-card h3")) == ["Nurses", "Technicians", "Doctors"]
    expect not ann.is_visible("Roll") and not office.is_visible("Edit Nurses")
    office.visit("/elections/{id}/new-list")
    expect office.is_visible("Voting has opened, so the lists can no longer be changed.")
    expect stranger.send(Server.elections.list()).is_empty()
    expect stranger.send(Server.elections.overview(id)) fails e and e.kind is :not_found
  })
}

test "voting opens only with a list, a voter, and the lists that the officer saw" {
  play(() => {
    admin = signed_in("admin")
    id = admin.send(Server.elections.create(board().details))
    early = Server.polls.open(id, Seen.of(contest_of(admin, id)), friday())
    expect admin.send(early) fails e and e.message == "Enter at least one list first."
    admin.send(Server.lists.add(id, board().lists[0]))
    expect admin.send(early) fails e and e.code == "changed_elsewhere"
    expect admin.send(Server.polls.open(id, Seen.of(contest_of(admin, id)), friday())) fails e
      and e.message == "Put at least one voter on the roll first."
  })
}

test "nothing that voters are offered can change once voting has opened" {
  play(() => {
    admin = signed_in("admin")
    id = opened(admin, ["ann"])
    contest = contest_of(admin, id)
    list = contest.lists[0]
    replies = [
      admin.post_call(Server.elections.update(id, Edit.of(contest.details, Details {
        title: "New",
        seats: 9,
      }))),
      admin.post_call(Server.elections.delete(id, Seen.of(contest))),
      admin.post_call(Server.lists.add(id, list_of("Cooks", "COO", ["Ida"]))),
      admin.post_call(Server.lists.update(id, list.id, Edit.of(list, CandidateList {
        ..list,
        short_name: "N",
      }))),
      admin.post_call(Server.lists.remove(id, Seen.of(list))),
      admin.post_call(Server.polls.open(id, Seen.of(contest), friday())),
    ]

    expect replies.all(reply => reply.contains("Voting has opened"))
    expect contest_of(admin, id) == contest
  })
}

test "voting can be extended, but not shortened, and not once its time is up" with test_tabs {
  play(() => {
    admin = signed_in("admin")
    id = opened(admin, ["ann"])
    tab = admin.open_tab("/elections/{id}")
    tab.click("Extend voting")
    for (day, outcome) in [
      ("2027-03-04", "Choose a time after the present closing time."),
      ("2072-03-06", "Voting has to close within a year."),
      ("2027-03-06", "5 seats · Closes Mar 6, 2027, 6:00 PM"),
    ] {
      tab.type("Closing day", day)
      tab.click("Extend it")
      expect tab.is_visible(outcome)
    }

    tab.close()
    wait(24h * 6)
    expect signed_in("admin").send(Server.polls.extend(id, friday() + 24h * 7)) fails e
      and e.message == "Voting has closed."
  })
}

test "an officer gets a message for voters, with the link and the closing time" with test_tabs {
  play(() => {
    admin = signed_in("admin")
    id = opened(admin, ["ann"])
    tab = admin.open_tab("/elections/{id}")
    tab.click("Tell the voters")
    expect tab.has_text(css("dialog .alert"), "Board 2027, until Mar 5, 2027, 6:00 PM.")
    expect tab.has_text(css("dialog .alert"), "/elections/{id}")
    tab.click("Copy")
    expect tab.is_visible("Copied.")
  })
}

test "an officer is warned before opening with too few candidates" with test_tabs {
  play(() => {
    admin = signed_in("admin")
    id = prepared(admin, Contest { ..board(), lists: board().lists[2..] })
    _ = admin.send(Server.roll.add(id, "ann@example.com"))
    tab = admin.open_tab("/elections/{id}")
    tab.click("Open voting")
    expect tab.is_visible("With so few candidates, 4 seats will stay empty.")
  })
}

// A form that's waiting can be cancelled after 30 seconds.
test "a late reply to an extension leaves the next dialog open" with test_tabs {
  play(() => {
    admin = signed_in("admin")
    tab = admin.open_tab("/elections/{opened(admin, ["ann"])}")
    tab.click("Extend voting")
    tab.type("Closing day", "2027-03-06")
    press_unanswered(tab, "Extend it")
    wait_until_free_to_leave()
    tab.click("Cancel")
    tab.click("Extend voting")
    tab.type("Closing day", "2027-03-07")
    reconnect(tab, and_wait: 30s)
    expect tab.value("Closing day") == "2027-03-07"
  })
}
