import tasks
import test_tabs { css, role }
import server/scenarios { TestClient, becomes_true, kill, start, wait }
import ./account { joined, signed_in }
import ./main { play }
import ./outages { lost_replies, lost_requests, press_in_vain }
import ./people
import ./people { appointed }
import ./polls
import ./record
import ./roll
import ./samples {
  ballot_for, casting, closing_early, committee, four_voters, friday, opened, opened_with_paper,
  outcome_of, prepared, six_ballots, voted_in,
}
import ./voting

with scenarios

test "the count has each voter's last ballot, and none from another election" {
  play(() => {
    admin = signed_in("admin")
    (id, other) = (voted_in(admin, six_ballots()), opened(admin, ["ann"]))
    ann = joined("ann")
    ann.send(casting(other, ballot_for(0, [])))
    ann.send(casting(id, ballot_for(2, [])))
    ann.send(casting(id, ballot_for(1, []), replacing: 1))
    admin.send(closing_early(admin, id))

    expect outcome_of(ann, id) is some(outcome)
      and outcome.count.ballots == 7
      and outcome.count.tallies.map(tally => tally.votes()) == [9, 10, 8]
    expect outcome_of(ann, other) is none
  })
}

test "a ballot still counts once its voter's account is disabled" {
  play(() => {
    ((olga, _), (ann, ann_id)) = (appointed("olga", :officer), appointed("ann"))
    id = opened(olga, ["ann", "ben"], committee())
    ann.send(casting(id, ballot_for(0, ["Nora", "Nils", "Nina"], committee())))
    joined("ben").send(casting(id, ballot_for(1, ["Tom", "Nora"], committee())))
    signed_in("admin").send(Server.people.set_disabled(ann_id, true))
    olga.send(closing_early(olga, id))
    expect outcome_of(olga, id) is some(outcome)
      and outcome.count.tallies.map(tally => tally.votes()) == [4, 2]
  })
}

test "an election closes by itself, even if the server was down at the time" {
  play(() => {
    id = opened(signed_in("admin"), ["ann"])
    is_down = each(false, true)
    if is_down { kill() }
    wait(24h * 5)
    if is_down { start([]) }
    admin = signed_in("admin")
    expect becomes_true(10s, () => outcome_of(admin, id)?.closed_at == friday())
  })
}

test "a result stands: no second drawing of lots, no more time and no change to the roll" {
  play(() => {
    admin = signed_in("admin")
    id = opened(admin, ["ann"])
    admin.send(closing_early(admin, id))
    first = outcome_of(admin, id)
    kill()
    start([])
    replies = [
      admin.post_call(closing_early(admin, id)),
      admin.post_call(Server.polls.extend(id, friday() + 1h)),
      admin.post_call(Server.roll.add(id, "bo@example.com")),
      admin.post_call(Server.roll.remove(id, "ann@example.com")),
      joined("ann").post_call(casting(id, ballot_for(0, []))),
    ]

    expect replies.all(reply => reply.contains("Voting has closed"))
    expect first is not none and outcome_of(admin, id) == first
  })
}

test "an officer can't close early while one voter is missing, however many have voted" {
  play(() => {
    admin = signed_in("admin")
    id = voted_in(admin, six_ballots()[..each(1, 2, 3, 6)])
    expect admin.send(closing_early(admin, id)) fails e
      and e.message == "1 voter hasn't voted, so voting can't be closed early."
    joined("ann").send(casting(id, ballot_for(0, [])))
    admin.send(closing_early(admin, id))
  })
}

test "blank ballots from an officer's own addresses don't let them close on one real ballot" {
  play(() => {
    (admin, (olga, _)) = (signed_in("admin"), appointed("olga", :officer))
    id = opened(admin, four_voters, committee())
    joined("ann").send(casting(id, ballot_for(0, ["Nora", "Nora", "Tess"], committee())))
    _ = olga.send(Server.roll.add(id, "x1@example.com x2@example.com ANN@example.com"))
    for name in ["x1", "x2"] { joined(name).send(casting(id, ballot_for(none, []))) }
    expect olga.send(closing_early(olga, id)) fails e
      and e.message == "3 voters haven't voted, so voting can't be closed early."

    joined("ben").send(casting(id, ballot_for(0, ["Nora", "Nils", "Nina"], committee())))
    joined("cleo").send(casting(id, ballot_for(1, ["Tess", "Tess"], committee())))
    expect olga.send(closing_early(olga, id)) fails e
      and e.message == "1 voter hasn't voted, so voting can't be closed early."

    joined("dan").send(casting(id, ballot_for(none, ["Nils", "Nils"], committee())))
    olga.send(closing_early(olga, id))
    counted = (outcome_of(olga, id) else panic("it has closed")).count
    expect (counted.ballots, counted.blank_ballots) == (6, 2)
    expect counted.tallies.map(tally => tally.votes()) == [7, 4] and counted.won == [2, 1]

    // Nora and Nils have three votes each, so a lot orders them. Tess leads her list.
    expect counted.rankings[0][..2].sorted() == [0, 1] and counted.rankings[1][0] == 1
  })
}

test "an election closes early with no ballot, but with only one it waits for its time" {
  play(() => {
    admin = signed_in("admin")
    (mistake, id) =
      (opened(admin, four_voters, committee()), opened(admin, four_voters, committee()))
    joined("ann").send(casting(id, ballot_for(0, [])))
    admin.send(closing_early(admin, mistake))
    expect outcome_of(admin, mistake)?.count.ballots == 0
    expect admin.send(closing_early(admin, id)) fails e
      and e.message == "3 voters haven't voted, so voting can't be closed early."

    wait(24h * 5)
    expect outcome_of(signed_in("admin"), id) is some(outcome)
      and outcome.closed_at == friday()
      and outcome.count.tallies.map(tally => tally.votes()) == [3, 0]
  })
}

test "any change by an officer stops an early close that was decided before it" {
  play(() => {
    (admin, (_, ann)) = (signed_in("admin"), appointed("ann"))
    id = opened(admin, ["ann"])
    decided = closing_early(admin, id)
    (adds, disables, extends) =
      each((true, false, false), (false, true, false), (false, false, true))
    if adds { _ = admin.send(Server.roll.add(id, "bo@example.com")) }
    if disables { admin.send(Server.people.set_disabled(ann, true)) }
    if extends { admin.send(Server.polls.extend(id, friday() + 1h)) }

    expect admin.send(decided) fails e and e.code == "changed_elsewhere"
    expect outcome_of(admin, id) is none
  })
}

test "a draft can't be closed" {
  play(() => {
    admin = signed_in("admin")
    expect admin.send(closing_early(admin, prepared(admin))) fails e
      and e.message == "Voting hasn't opened yet."
  })
}

test "if first ballots race an early close, it counts all or none, or is refused" {
  play(() => {
    simulate(only: [], () => {
      admin = signed_in("admin")
      (id, voters) = (opened(admin, four_voters), four_voters.map(name => joined(name)))
      var requests = voters.map(voter => (copy voter, casting(id, ballot_for(0, []))))
      requests.insert(2, (copy admin, closing_early(admin, id)))
      var replies = tasks.map_index(5, i => requests[i].0.post_call(requests[i].1))
      (closing, accepted) = (replies.remove(2), replies.count(reply => reply.status() == 200))
      if closing.status() == 200 {
        expect accepted is 0 | 4 and outcome_of(admin, id)?.count.ballots == accepted
      } else {
        expect closing.contains("so voting can't be closed early")
        expect accepted == 4 and outcome_of(admin, id) is none
      }
    })
  })
}

test "of a new voter and an early close that race, just one gets in" {
  play(() => {
    admin = signed_in("admin")
    id = opened(admin, ["ann"])
    joined("ann").send(casting(id, ballot_for(0, [])))
    (adding, closing) = (Server.roll.add(id, "bo@example.com"), closing_early(admin, id))
    simulate(only: [], () => {
      worked = tasks.map_index(2, i => {
        (if i == 0 { admin.post_call(adding) } else { admin.post_call(closing) }).status() == 200
      })

      expect worked[0] != worked[1] and (outcome_of(admin, id) is not none) == worked[1]
    })
  })
}

test "a changed ballot that races the closing is counted just if it was accepted" {
  play(() => {
    (admin, ann) = (signed_in("admin"), joined("ann"))
    id = opened(admin, ["ann"])
    ann.send(casting(id, ballot_for(0, [])))
    requests = [
      (copy ann, casting(id, ballot_for(1, []), replacing: 1)),
      (copy admin, closing_early(admin, id)),
      (copy admin, closing_early(admin, id)),
    ]

    simulate(only: [], () => {
      worked = tasks.map_index(3, i => requests[i].0.post_call(requests[i].1).status() == 200)
      expect worked[1] != worked[2]
      expect outcome_of(ann, id) is some(outcome)
        and outcome.count.tallies.map(tally => tally.votes())
          == if worked[0] { [0, 5, 0] } else { [5, 0, 0] }
      expect ann.send(Server.voting.mine(id))?.ballot == ballot_for(Int(worked[0]), [])
    })
  })
}

test "an officer closes early, and a voter who was still choosing is told" with test_tabs {
  play(() => {
    admin = signed_in("admin")
    id = opened(admin, ["ann"])
    (office, booth) =
      (admin.open_tab("/elections/{id}"), joined("ann").open_tab("/elections/{id}/ballot"))
    booth.click("Start blank")
    office.click("Close voting now")
    expect office.screen().contains("1 voter hasn't voted")
    office.click("Close and count")
    expect becomes_true(
      5s,
      () => booth.is_visible("Voting has closed, and you didn't cast a ballot."),
    )
  })
}

test "an officer who was told that everyone has voted doesn't shut out voters added since"
    with test_tabs {
  play(() => {
    admin = signed_in("admin")
    id = voted_in(admin, six_ballots()[..3])
    joined("ann").send(casting(id, ballot_for(0, [])))
    office = admin.open_tab("/elections/{id}")
    office.click("Close voting now")
    expect office.screen().contains("0 voters haven't voted")

    _ = appointed("olga", :officer).0.send(Server.roll.add(id, "bo@example.com cy@example.com"))
    wait(5s)
    office.click("Close and count")
    expect outcome_of(admin, id) is none

    expect office.is_visible("2 voters haven't voted, so voting can't be closed early.")
    expect office.is_disabled("Close voting now")
    for name in ["bo", "cy"] { joined(name).send(casting(id, ballot_for(0, []))) }
    wait(5s)
    office.click("Close voting now")
    office.click("Close and count")
    expect outcome_of(admin, id) is not none
  })
}

test "an officer who is closing an unused election is told if someone votes first" with test_tabs {
  play(() => {
    admin = signed_in("admin")
    id = opened(admin, four_voters)
    office = admin.open_tab("/elections/{id}")
    office.click("Close voting now")
    joined("ann").send(casting(id, ballot_for(0, [])))
    office.click("Close and count")
    expect office.has_text(role(:alert), "3 voters haven't voted, so voting can't be closed early.")
    expect outcome_of(admin, id) is none
  })
}

test "a voter whose changes come too late is shown the ballot that was counted" with test_tabs {
  play(() => {
    (admin, ann) = (signed_in("admin"), joined("ann"))
    id = opened(admin, ["ann"])
    ann.send(casting(id, ballot_for(0, [])))
    tab = ann.open_tab("/elections/{id}/ballot")
    for button in ["Change my ballot", "Add Eva"] { tab.click(button) }
    admin.send(closing_early(admin, id))
    expect becomes_true(5s, () => tab.screen().contains("your earlier ballot was counted"))
    expect tab.is_visible("5 votes for NUR") and not tab.is_visible("Change my ballot")
  })
}

test "a voter whose changes were saved, but who got no reply, isn't told that they weren't"
    with test_tabs {
  play(() => {
    (admin, ann) = (signed_in("admin"), joined("ann"))
    id = opened(admin, ["ann"])
    ann.send(casting(id, ballot_for(0, [])))
    tab = ann.open_tab("/elections/{id}/ballot")
    for button in ["Change my ballot", "Add Eva", "Review and cast"] { tab.click(button) }
    press_in_vain(tab, "Cast my ballot")
    admin.send(closing_early(admin, id))
    expect becomes_true(1m, () => tab.is_visible("Your ballot is in the box"))
    expect tab.is_visible("1 vote for TEC")
    expect not tab.screen().contains("your earlier ballot was counted")
  })
}

test "whatever became of a cast, the page calls a ballot uncast just if it isn't what's in the box"
    with test_tabs {
  set_time_limit(3m)
  play(() => {
    (admin, ann) = (signed_in("admin"), joined("ann"))
    id = opened(admin, ["ann"])
    has_voted = each(false, true)
    if has_voted { ann.send(casting(id, ballot_for(2, ["Hugo"]))) }
    tab = ann.open_tab("/elections/{id}/ballot")
    tab.click(if has_voted { "Change my ballot" } else { "Start from DOC" })
    tab.click("Add Anna")

    tab.click("Review and cast")
    press_in_vain(tab, "Cast my ballot", each(lost_requests, lost_replies))
    wait(1m)
    tab.click("Go back")
    for button in each([], ["Add Bruno"], ["Strike Anna on line 2"]) { tab.click(button) }

    on_desk = ballot_for(2, tab.texts(css(".ballot-card .name")).map(name => name[..]))
    in_box = ann.send(Server.voting.mine(id))?.ballot
    if each(true, false) {
      admin.send(closing_early(admin, id))
      wait(5s)
      expect tab.screen().contains("your earlier ballot was counted")
        == (in_box is not none and in_box != on_desk)
    } else {
      tab.click("Overview")  // A test's tab stays if it's asked whether to leave.
      expect tab.address().ends_with("/ballot") == (in_box != on_desk)
    }
  })
}

test "an election with paper voters waits at its closing time, and its page says why"
    with test_tabs {
  play(() => {
    id = opened_with_paper(signed_in("admin"))
    joined("ann").send(casting(id, ballot_for(0, [])))
    is_down = each(false, true)
    if is_down { kill() }
    wait(24h * 5)
    if is_down { start([]) }
    wait(10s)
    (admin, ann) = (signed_in("admin"), signed_in("ann"))
    replies = [
      ann.post_call(casting(id, ballot_for(1, []), replacing: 1)),
      admin.post_call(closing_early(admin, id)),
      admin.post_call(Server.polls.extend(id, friday() + 24h * 7)),
      admin.post_call(Server.roll.add(id, "cy@example.com")),
      admin.post_call(Server.roll.add_on_paper(id, "105, Pam")),
      admin.post_call(Server.roll.remove(id, "101")),
    ]

    expect replies.all(reply => reply.contains("Voting has closed"))
    expect ann.send(Server.record.list(id)) is [_, line] and line.event is :began_paper_count

    tab = ann.open_tab("/elections/{id}")
    expect tab.is_visible("The paper ballots are being counted")
    expect tab.texts(css(".stats dt")) == ["On the roll", "Ballots cast online", "Turnout so far"]
    expect tab.texts(css(".stats dd")) == ["7", "1", "14.3%"]
    tab.click("My ballot")
    expect tab.is_visible("Your ballot is in the box") and not tab.is_visible("Change my ballot")
    office = admin.open_tab("/elections/{id}/roll")
    expect not office.is_visible("Add voters") and not office.is_visible("Add paper voters")
  })
}
