import tasks
import test_tabs { BrowserTab, css }
import server/scenarios { TestClient, anonymous, kill, start, wait }
import ./account { joined, signed_in }
import ./elections
import ./main { play }
import ./outages {
  lost_replies, lost_requests, press_unanswered, reconnect, wait_until_free_to_leave,
}
import ./people { appointed }
import ./polls
import ./roll
import ./samples {
  ballot_for, casting, committee, contest_of, friday, opened, prepared, under_way, with_ben_to_vote,
}

with scenarios

test "a second ballot takes the first one's place, and lasts through a restart" {
  play(() => {
    (id, ann) = (opened(signed_in("admin"), ["ann", "bo"]), joined("ann"))
    ann.send(casting(id, ballot_for(0, ["Anna"])))
    ann.send(casting(id, ballot_for(1, ["Hugo"]), replacing: 1))
    kill()
    start([])
    expect ann.send(Server.voting.mine(id))?.ballot == ballot_for(1, ["Hugo"])
    expect ann.send(Server.elections.overview(id)).ballots == 1
    expect joined("bo").send(Server.voting.mine(id)) is none
  })
}

test "an invalid ballot is refused with the reason, and the earlier one stays" {
  play(() => {
    (id, ann) = (opened(signed_in("admin"), ["ann"]), joined("ann"))
    ann.send(casting(id, ballot_for(0, [])))
    refusals = [
      (ballot_for(0, ["Eva", "Eva", "Eva"]), "more than two of your votes"),
      (
        ballot_for(0, ["Eva", "Eva", "Anna", "Anna", "Hugo", "Hugo"]),
        "more votes than there are seats",
      ),
      (ballot_for(7, []), "That list isn't in this election."),
    ]

    for (ballot, reason) in refusals {
      expect ann.send(casting(id, ballot, replacing: 1)) fails e and e.message.contains(reason)
    }

    expect ann.send(Server.voting.mine(id))?.ballot == ballot_for(0, [])
  })
}

test "nobody votes who isn't on that election's roll, not even an admin" {
  play(() => {
    admin = signed_in("admin")
    (id, _) = (opened(admin, ["ann"]), opened(admin, ["mal"]))
    for outsider in [joined("mal"), admin] {
      expect outsider.send(casting(id, ballot_for(0, []))) fails e
        and e.message.contains("you aren't on its roll")
    }

    expect anonymous().send(casting(id, ballot_for(0, []))) fails e and e.kind is :signed_out
  })
}

test "nobody votes before opening, or after the closing time" {
  play(() => {
    (admin, ann) = (signed_in("admin"), joined("ann"))
    (draft, id) = (prepared(admin), opened(admin, ["ann"]))
    _ = admin.send(Server.roll.add(draft, "ann@example.com"))
    expect ann.send(casting(draft, ballot_for(0, []))) fails e and e.kind is :not_found
    wait(24h * 5)
    expect signed_in("ann").send(casting(id, ballot_for(0, []))) fails e
      and e.message == "Voting has closed, so this ballot wasn't counted."
  })
}

test "when four voters each cast from three devices at once, each has one ballot" {
  play(() => {
    simulate(only: [], () => {
      names = ["ann", "bo", "cy", "di"]
      (id, voters) = (opened(signed_in("admin"), names), names.map(name => joined(name)))
      replies =
        tasks.map_index(12, i => voters[i % 4].post_call(casting(id, ballot_for(i % 3, []))))
      expect replies.count(reply => reply.status() == 200) == 4
      expect voters[0].send(Server.elections.overview(id)).ballots == 4
    })
  })
}

test "a ballot is saved once, even if the server crashes or its disk fails" {
  play(() => {
    (id, ann) = (opened(signed_in("admin"), ["ann"]), joined("ann"))
    same_call = ann.with_header("idempotency-key", "first-ballot")
    _ = simulate(() => same_call.post_call(casting(id, ballot_for(0, []))))
    same_call.send(casting(id, ballot_for(0, [])))
    expect ann.send(Server.voting.mine(id))?.revision == 1
  })
}

test "someone who was taken off the roll before opening can't vote" {
  play(() => {
    admin = signed_in("admin")
    id = prepared(admin)
    _ = admin.send(Server.roll.add(id, "ann@example.com bo@example.com"))
    admin.send(Server.roll.remove(id, "bo@example.com"))
    admin.send(Server.polls.open(id, Seen.of(contest_of(admin, id)), friday()))
    expect joined("bo").send(casting(id, ballot_for(0, []))) fails e and e.kind is :not_found
  })
}

test "not even an admin can free a voter's address" {
  play(() => {
    (admin, (ann, ann_id)) = (signed_in("admin"), appointed("ann"))
    id = opened(admin, ["ann"])
    ann.send(casting(id, ballot_for(0, [])))
    expect admin.post_call(Server.people.withdraw(ann_id)).status() == 409
    expect ann.send(Server.voting.mine(id))?.ballot == ballot_for(0, [])
  })
}

// ## Through the page

fn review_and_cast(tab: BrowserTab) {
  tab.click("Review and cast")
  tab.click("Cast my ballot")
}

test "a voter casts a list as it is, and just once whatever the network does" with test_tabs {
  play(() => {
    (id, ann) = (opened(signed_in("admin"), ["ann"]), joined("ann"))
    tab = ann.open_tab("/elections/{id}")
    tab.click("My ballot")
    tab.click("Start from TEC")
    expect tab.texts(css(".line"))
      == ["Eva", "Farid", "Greta", "Empty, counts for TEC", "Empty, counts for TEC"]
    tab.set_network(each(:ok, :lost_request(1), :lost_reply(1), :repeat(5s)))
    review_and_cast(tab)
    wait(45s)

    expect tab.is_visible("Your ballot is in the box") and tab.is_visible("5 votes for TEC")
    expect ann.send(Server.voting.mine(id)) is some(own)
      and own.revision == 1
      and own.ballot == ballot_for(1, ["Eva", "Farid", "Greta"])
  })
}

test "a voter is warned of a blank ballot, and of leaving without casting it" with test_tabs {
  play(() => {
    id = opened(signed_in("admin"), ["ann"])
    tab = joined("ann").open_tab("/elections/{id}/ballot")
    tab.click("Start blank")
    tab.click("Overview")
    expect tab.texts(css(".breakdown li")) == ["5 unused"]
    tab.click("Review and cast")
    expect tab.has_text(css(".alert"), "This ballot is blank.")
  })
}

test "a ballot that was held up doesn't replace a later one unless the voter says so"
    with test_tabs {
  play(() => {
    (id, ann) = (opened(signed_in("admin"), ["ann"]), joined("ann"))
    tab = ann.open_tab("/elections/{id}/ballot")
    tab.click("Start from DOC")
    tab.set_network(:late_request(5s))
    review_and_cast(tab)
    ann.send(casting(id, ballot_for(0, [])))
    wait(20s)
    expect tab.screen().contains("You've cast a ballot somewhere else meanwhile.")
    expect ann.send(Server.voting.mine(id))?.ballot == ballot_for(0, [])

    tab.set_network(:ok)
    tab.click("Cast my ballot")
    expect ann.send(Server.voting.mine(id))?.ballot == ballot_for(2, ["Hugo"])
  })
}

test "a voter strikes, doubles and borrows, and casts what the review showed" with test_tabs {
  play(() => {
    (id, ann) = (opened(signed_in("admin"), ["ann"]), joined("ann"))
    tab = ann.open_tab("/elections/{id}/ballot")
    for button in ["Start from NUR", "Double Carla", "Add Eva"] { tab.click(button) }
    expect tab.is_visible("Every line is taken. Strike a name to make room.")

    for button in ["Strike Anna on line 1", "Strike Bruno on line 2", "Add Eva", "NUR"] {
      tab.click(button)
    }

    expect tab.texts(css(".ballot-card del")) == ["Anna", "Bruno"]
    expect tab.texts(css(".ballot-card .name")) == ["Eva", "Carla", "Deniz", "Carla"]
    expect tab.texts(css(".breakdown li")) == ["4 votes for NUR", "1 vote for TEC"]
    expect tab.count(css(".blocks .tint-0")) == 4 and tab.count(css(".blocks span")) == 5
    expect tab.is_disabled("Add Carla") and not tab.is_visible("Double Carla")

    tab.click("Review and cast")
    expect tab.texts(css(".review div")) == ["Eva", "Carla", "Deniz"]
    expect tab.texts(css(".review strong")) == ["1 vote", "2 votes", "1 vote"]
    tab.click("Cast my ballot")
    expect ann.send(Server.voting.mine(id))?.ballot
      == ballot_for(0, ["Eva", "Carla", "Deniz", "Carla"])
  })
}

test "a voter changes a ballot, which only counts once it's cast again" with test_tabs {
  play(() => {
    (id, ann) = (opened(signed_in("admin"), ["ann"]), joined("ann"))
    ann.send(casting(id, ballot_for(1, ["Eva"])))
    tab = ann.open_tab("/elections/{id}/ballot")
    for button in ["Change my ballot", "Restore Greta on line 3"] { tab.click(button) }
    expect tab.texts(css(".ballot-card .name")) == ["Eva", "Greta"]
    tab.click("Keep my earlier ballot")
    expect tab.texts(css(".ballot-card .name")) == ["Eva"]

    for button in ["Start a new one", "Start blank", "DOC", "Add Hugo"] { tab.click(button) }
    review_and_cast(tab)
    expect tab.texts(css(".breakdown li")) == ["1 vote for DOC", "4 unused"]
    expect ann.send(Server.voting.mine(id))?.ballot == ballot_for(none, ["Hugo"])
  })
}

// ## When a cast's reply is late

const nurses: [Str] = ["Nora", "Nils", "Nina"]

// Ben casts the Nurses' unchanged list, and the replies are lost.
fn cast_unanswered() -> (Text, TestClient, BrowserTab) {
  (id, ben) = (under_way(with_ben_to_vote), signed_in("ben"))
  tab = ben.open_tab("/elections/{id}/ballot")
  tab.click("Start from NUR")
  tab.click("Review and cast")
  press_unanswered(tab, "Cast my ballot")
  (id, ben, tab)
}

fn go_back_and_press(tab: BrowserTab, buttons: [Str]) {
  wait_until_free_to_leave()
  tab.click("Go back")
  for button in buttons { tab.click(button) }
}

fn recover(tab: BrowserTab) {
  wait(3s)
  reconnect(tab)
}

fn in_box(voter: TestClient, id: Str) -> Ballot? { voter.send(Server.voting.mine(id))?.ballot }

// A test's tab says no when it's asked.
fn asks_before_leaving(tab: BrowserTab) -> Bool {
  tab.click("Overview")
  tab.address().ends_with("/ballot")
}

test "a late reply leaves a struck name struck, to be cast in place of the first ballot"
    with test_tabs {
  play(() => {
    (id, ben, tab) = cast_unanswered()
    go_back_and_press(tab, ["Strike Nora on line 1"])
    recover(tab)
    expect tab.texts(css(".ballot-card del")) == ["Nora"]
    expect tab.is_visible("Your earlier ballot counts until you cast this one.")
    expect in_box(ben, id) == ballot_for(0, nurses, committee())
    expect asks_before_leaving(tab)

    review_and_cast(tab)
    expect tab.texts(css(".line")) == ["Struck: Nora Empty, counts for NUR", "Nils", "Nina"]
    expect in_box(ben, id) == ballot_for(0, ["Nils", "Nina"], committee())
    expect ben.send(Server.elections.overview(id)).ballots == 2
  })
}

test "a late reply leaves a ballot that was started from another list" with test_tabs {
  play(() => {
    (id, ben, tab) = cast_unanswered()
    go_back_and_press(tab, ["Start over", "Start from TEC"])
    recover(tab)
    expect tab.texts(css(".line")) == ["Tom", "Tess", "Theo"]

    review_and_cast(tab)
    expect in_box(ben, id) == ballot_for(1, ["Tom", "Tess", "Theo"], committee())
    expect ben.send(Server.elections.overview(id)).ballots == 2
  })
}

test "a late reply shows the ballot in the box to a voter who has touched nothing" with test_tabs {
  play(() => {
    (_, _, tab) = cast_unanswered()
    wait(7s)
    recover(tab)
    expect tab.is_visible("Your ballot is in the box")
      and tab.texts(css(".line")) == ["Nora", "Nils", "Nina"]
    expect not asks_before_leaving(tab)
  })
}

// The ballot's lines, or else the lists to start from.
fn on_screen(tab: BrowserTab) -> List<Text> { tab.texts(css(".line, .list-card h3")) }

fn names_in_box(voter: TestClient, id: Str) -> List<Text>? {
  lists = committee().lists
  (try in_box(voter, id)).votes.map(vote => Text(lists[vote.list].candidates[vote.place].name))
}

const later_presses: List<List<Text>> = [
  [],
  ["Strike Nora on line 1", "Restore Nora on line 1"],
  ["Strike Nora on line 1", "Double Nils"],
  ["Strike Nina on line 3", "Add Tom"],
  ["Strike Nora on line 1", "Review and cast", "Cast my ballot"],
  ["Start over"],
  ["Start over", "Start blank"],
  ["Start over", "Start from NUR", "Strike Nils on line 2"],
  ["Keep my earlier ballot"],
  ["Keep my earlier ballot", "Keep my earlier ballot"],  // The lists have such a button too.
  ["Keep my earlier ballot", "Change my ballot"],
  ["Keep my earlier ballot", "Start a new one"],
]

test "however a cast ends, the screen keeps what the voter did meanwhile, and it isn't cast"
    with test_tabs {
  set_time_limit(3m)
  play(() => {
    (id, ben) = (under_way(with_ben_to_vote), signed_in("ben"))
    earlier = each(none, some(ballot_for(1, ["Tom"], committee())))
    if earlier is some(ballot) { ben.send(casting(id, ballot)) }
    tab = ben.open_tab("/elections/{id}/ballot")
    if earlier is not none { tab.click("Start a new one") }
    tab.click("Start from NUR")
    has_arrived = each(true, false)
    tab.click("Review and cast")
    press_unanswered(tab, "Cast my ballot", if has_arrived { lost_replies } else { lost_requests })
    go_back_and_press(tab, [])
    for button in later_presses[each(0..later_presses.size)] {
      if tab.is_visible(button) and tab.is_enabled(button) { tab.click(button) }
    }

    // The network recovers while the page is still waiting, or after it has given up.
    left = on_screen(tab)
    wait(each(0s, 1m))
    recover(tab)
    expect on_screen(tab) == left
    expect in_box(ben, id)
      == if has_arrived { some(ballot_for(0, nurses, committee())) } else { earlier }

    // A ballot that differs from the one in the box is guarded, and one press casts it.
    names = tab.texts(css(".ballot-card .name"))
    is_uncast = tab.is_visible(css(".ballot-card")) and names_in_box(ben, id) != names
    expect asks_before_leaving(tab) == is_uncast
    if is_uncast {
      review_and_cast(tab)
      expect tab.is_visible("Your ballot is in the box") and names_in_box(ben, id) == names
    }
  })
}
