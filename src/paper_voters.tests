// Paper voters on a roll, up to the closing time.
import calls { Seen }
import test_tabs { css }
import extra/data_table { Query }
import server/scenarios { wait }
import ./account { joined, signed_in }
import ./elections
import ./main { play }
import ./people { appointed }
import ./record
import ./roll
import ./samples {
  ballot_for, casting, closing_early, committee, contest_of, five_on_paper, friday, open_voting,
  opened, opened_with_paper, prepared, prepared_with_paper,
}

with scenarios

test "an officer pastes paper voters into a draft, and takes one off" with test_tabs {
  play(() => {
    (olga, _) = appointed("olga", :officer)
    id = prepared_with_paper(olga)
    tab = olga.open_tab("/elections/{id}/roll")
    tab.click("Add paper voters")
    expect tab.has_text(css("dialog"), "Two officers will be needed")
    for (pasted, fault) in [
      ("106, Phil\n101, Peggy", "gives 101 to Peggy, but that's Paul's number"),
      ("106, Phil\n107", "needs a staff number, a comma or a tab, and a name"),
    ] {
      tab.type("Staff numbers and names", pasted)
      tab.click("Add to the roll")
      expect tab.is_visible("Line 2 {fault}, so nobody was added.")
    }

    tab.type("Staff numbers and names", "105, Pam\na7, Pablo")
    tab.click("Add to the roll")
    expect tab.is_visible("Added 1 new voter.")
    expect tab.texts(css("tbody td:first-child"))
      == ["ann@example.com", "ben@example.com", "101", "102", "103", "104", "105", "A7"]
    expect tab.texts(css("tbody .status"))[2..] == List.filled(6, "Votes on paper")

    tab.click("Remove 105")
    tab.click("Take them off")
    expect tab.texts(css("tbody td:nth-child(2)"))[2..] == ["Paul", "Pia", "Pete", "Petra", "Pablo"]
    olga.send(Server.roll.remove(id, "a7"))
    expect olga.send(Server.elections.overview(id)).voters == 6
  })
}

test "after opening, a paper voter stays, and only officers learn who was added" with test_tabs {
  play(() => {
    ((olga, _), ann) = (appointed("olga", :officer), joined("ann"))
    id = opened_with_paper(olga)
    expect olga.send(Server.roll.remove(id, "101")) fails e
      and e.message == "Voting has opened, so nobody can be taken off the roll."
    wait(2h)
    expect olga.send(Server.roll.add_on_paper(id, "P105X, Pamela\n101, Paul")) == 1
    expect olga.send(Server.roll.add_on_paper(id, "101, Paul")) == 0

    tab = olga.open_tab("/elections/{id}/roll?filter=added_at:late")
    expect tab.texts(css("tbody td"))
      == ["P105X", "Pamela", "Votes on paper", "Mar 1, 2027, 11:00 AM", "olga@example.com"]
    tab.click("Add paper voters")
    expect tab.has_text(css("dialog"), "Two officers will be needed")
    expect tab.has_text(css("dialog"), "Voting has opened, so this is final.")

    booth = ann.open_tab("/elections/{id}/record")
    expect booth.texts(css(".record p")) == [
      "olga opened voting to 7 voters, until Mar 5, 2027, 6:00 PM.",
      "olga added 1 voter to the roll.",
    ]
    for section in ["", "/ballot", "/roll"] { booth.visit("/elections/{id}{section}") }
    for secret in ["P105X", "Pamela", "Paul"] { expect not booth.received_text().contains(secret) }
  })
}

test "a roll may have only paper voters, who go when their draft is deleted" {
  play(() => {
    admin = signed_in("admin")
    ids = [prepared(admin), prepared(admin)]
    for id in ids {
      expect admin.send(Server.roll.add_on_paper(id, five_on_paper)) == 5
    }

    admin.send(Server.elections.delete(ids[0], Seen.of(contest_of(admin, ids[0]))))
    open_voting(admin, ids[1])
    expect ids.map(id => admin.send(Server.roll.list(id, Query {})).total) == [0, 5]
    expect admin.send(Server.record.list(ids[1]))[0].event == :opened(5, friday())
  })
}

test "an open election's first paper voter gives it papers, and a paper count to wait for"
    with test_tabs {
  play(() => {
    (olga, _) = appointed("olga", :officer)
    id = opened(olga, ["ann"], committee())
    tab = olga.open_tab("/elections/{id}/paper-count")
    expect tab.is_visible("This election has no paper voters.") and not tab.is_visible("Papers")

    _ = olga.send(Server.roll.add_on_paper(id, "101, Paul"))
    wait(5s)
    expect tab.is_visible("The paper count only begins at the closing time.")
    expect tab.is_visible("Papers") and not tab.is_visible("Paper count")
    expect olga.send(closing_early(olga, id)) fails e
      and e.message == "Envelopes may be in the post, so voting can't be closed early."
  })
}

test "an election with a paper voter can't be closed early, whoever has voted" with test_tabs {
  play(() => {
    admin = signed_in("admin")
    id = opened_with_paper(admin)
    for name in each([], ["ann", "ben"]) { joined(name).send(casting(id, ballot_for(0, []))) }
    reason = "Envelopes may be in the post, so voting can't be closed early."
    expect admin.send(closing_early(admin, id)) fails e and e.message == reason
    tab = admin.open_tab("/elections/{id}")
    expect tab.is_disabled("Close voting now") and tab.is_visible(reason)
  })
}
