import tasks
import test_tabs { BrowserTab, css }
import server/scenarios { wait }
import ./account { joined, signed_in }
import ./main { play }
import ./people
import ./people { appointed }
import ./polls
import ./roll
import ./samples { ballot_for, casting, closing_early, four_voters, friday, opened, prepared }

with scenarios

test "a voter can read who did what once voting had opened" with test_tabs {
  play(() => {
    (id, (olga, _)) = (opened(signed_in("admin"), ["ann", "bo"]), appointed("olga", :officer))
    _ = olga.send(Server.roll.add(id, "ann@example.com cy@example.com"))
    olga.send(Server.polls.extend(id, friday() + 1h))
    is_early = each(true, false)
    if is_early { olga.send(closing_early(olga, id)) } else { wait(24h * 5) }

    tab = joined("ann").open_tab("/elections/{id}")
    tab.click("Record")
    ending = if is_early { "olga closed voting early" } else { "Voting closed on time" }
    expect tab.texts(css(".record p")) == [
      "Admin opened voting to 2 voters, until Mar 5, 2027, 6:00 PM.",
      "olga added 1 voter to the roll.",
      "olga extended voting until Mar 5, 2027, 7:00 PM.",
      "{ending}, and the ballots were counted.",
    ]
  })
}

fn lines_about_accounts(tab: BrowserTab, id: Str) -> List<Text> {
  tab.visit("/elections/{id}/record")
  tab.texts(css(".record p")).filter(line => line.contains("account"))
}

test "disabling and enabling a voter are recorded in their open elections, and officers see whom"
    with test_tabs {
  play(() => {
    (admin, (olga, _), (_, ben)) =
      (signed_in("admin"), appointed("olga", :officer), appointed("ben"))
    (first, second, without) =
      (opened(admin, four_voters), opened(admin, four_voters), opened(admin, ["ann"]))
    (closed, draft) = (opened(admin, four_voters), prepared(admin))
    admin.send(closing_early(admin, closed))
    _ = admin.send(Server.roll.add(draft, "ann@example.com ben@example.com"))
    (office, booth) = (olga.open_tab("/"), joined("ann").open_tab("/"))

    for _ in 0..2 { admin.send(Server.people.set_disabled(ben, true)) }
    for id in [first, second, closed, draft] {
      office.visit("/elections/{id}/roll")
      expect office.texts(css("tbody tr:has(.badge) td:first-child")) == ["ben@example.com"]
      expect office.texts(css("tbody .badge")) == ["Account disabled"]
    }

    for _ in 0..2 { admin.send(Server.people.set_disabled(ben, false)) }
    for id in [first, second] {
      expect lines_about_accounts(office, id) == [
        "Admin disabled the account of ben@example.com.",
        "Admin enabled the account of ben@example.com.",
      ]
      expect lines_about_accounts(booth, id)
        == ["Admin disabled a voter's account.", "Admin enabled a voter's account."]
    }

    for id in [without, closed, draft] { expect lines_about_accounts(office, id).is_empty() }
    expect not booth.received_text().contains("ben@") and not booth.received_text().contains(ben)
    office.visit("/elections/{first}/roll")
    expect office.is_visible("ben@example.com") and office.count(css("tbody .badge")) == 0
    signed_in("ben").send(casting(first, ballot_for(0, [])))
  })
}

test "the roll marks an account that was disabled before its address was added" with test_tabs {
  play(() => {
    (admin, (_, ben)) = (signed_in("admin"), appointed("ben"))
    admin.send(Server.people.set_disabled(ben, true))
    tab = admin.open_tab("/elections/{opened(admin, four_voters)}/roll")
    expect tab.texts(css("tbody tr:has(.badge) td:first-child")) == ["ben@example.com"]
    admin.send(Server.people.set_disabled(ben, false))
    wait(5s)
    expect tab.count(css("tbody .badge")) == 0
  })
}

test "when two admins disable a voter at once, the record says so once" {
  play(() => {
    (admins, (_, ben)) = ([signed_in("admin"), appointed("olga", :admin).0], appointed("ben"))
    id = opened(admins[0], four_voters)
    simulate(only: [], () => {
      _ = tasks.map_index(2, i => admins[i].post_call(Server.people.set_disabled(ben, true)))
      expect admins[0].send(Server.record.list(id)) is [_, line] and line.event is :disabled_voter
    })
  })
}
