import calls { Edit, Seen }
import server/access_test { Customer }
import server/scenarios { TestClient, anonymous, wait }
import server/two_worlds
import ./account { joined, post_join_with_code, signed_in }
import ./main { play }
import ./people { appointed }
import ./samples {
  ballot_for, board, casting, closing_early, contest_of, friday, opened, opened_with_paper,
  prepared, prepared_with_paper, sheet_for,
}
import ./sheets
import ./signing { signature }
import ./ticks
import ./roll
import ./polls
import ./elections
import ./lists

// This fails if a user can see or change what's another's, or use what's only for officers. It
// finds each export by itself.
test "each route keeps users apart" with scenarios {
  set_time_limit(5m)
  access_test.run(play, set_up_users, [
    :shared("/_calls/account/join"),
    :shared("/_calls/reset/*"),
  ])
}

// The test above can't set this one up for an officer who has left.
test "a disabled officer can't open an election" with scenarios {
  play(() => {
    (admin, (olga, olga_id)) = (signed_in("admin"), appointed("olga", :officer))
    id = prepared_with_paper(olga)
    opening = Server.polls.open(id, Seen.of(contest_of(olga, id)), friday())
    admin.send(Server.people.set_disabled(olga_id, true))
    expect olga.send(opening) fails e and e.kind is :signed_out
    admin.send(opening)
  })
}

// This plays a scene twice, changing only a secret, and fails if any route then sends an outsider
// something different.
test "only an officer can tell what a member's email address is" with scenarios {
  set_time_limit(5m)
  two_worlds.run(
    play,
    worlds => {
      (admin, bo) = (signed_in("admin"), joined("bo"))
      _ = worlds.secretly_either(
        owner: admin,
        outsiders: [copy bo, anonymous()],
        () => post_join_with_code("ann"),
        () => post_join_with_code("amy"),
      )

      // The test would use Ann's own code and password, which are meant to tell her. Bo has to
      // guess.
      for code in [none, some("a-wrong-guess")] {
        _ = bo.post_call(Server.account.join("Ann", "ann@example.com", "a-password", code))
      }

      _ = bo.post_call(Server.account.sign_in("ann@example.com", "a-wrong-guess"))
    },
    except: ["POST /_calls/account/join", "POST /_calls/account/sign_in"],
  )
}

test "while voting is open, nobody can tell how someone voted, or how the count stands"
    with scenarios {
  set_time_limit(5m)
  two_worlds.run(play, worlds => {
    (admin, ann, bo) = (signed_in("admin"), joined("ann"), joined("bo"))
    id = opened(admin, ["ann", "bo"])
    _ = worlds.secretly_either(
      owner: ann,
      outsiders: [copy admin, copy bo, anonymous()],
      () => ann.post_call(casting(id, ballot_for(0, ["Anna", "Anna"]))),
      () => ann.post_call(casting(id, ballot_for(none, ["Hugo"]))),
    )

    // The test can't work out these requests by itself.
    for outsider in [admin, bo, anonymous()] {
      _ = outsider.post_call(Server.polls.extend(id, friday() + 1h))
      _ = outsider.post_call(closing_early(admin, id))
      _ = outsider.post_call(Server.roll.add_on_paper(id, "101, Paul"))
    }
  })
}

test "after closing, nobody can tell which of two voters cast which ballot" with scenarios {
  set_time_limit(5m)
  two_worlds.run(play, worlds => {
    (admin, ann, bo, cy) = (signed_in("admin"), joined("ann"), joined("bo"), joined("cy"))
    id = opened(admin, ["ann", "bo", "cy"])
    cy.send(casting(id, ballot_for(2, [])))
    (one, other) = (casting(id, ballot_for(0, ["Anna"])), casting(id, ballot_for(1, ["Hugo"])))
    _ = worlds.secretly_either(
      owner: ann,
      outsiders: [copy admin, cy],
      () => {
        bo.send(one)
        ann.post_call(other)
      },
      () => {
        bo.send(other)
        ann.post_call(one)
      },
    )
    admin.send(closing_early(admin, id))
  })
}

test "someone who isn't on its roll can't tell that an election exists" with scenarios {
  set_time_limit(5m)
  two_worlds.run(play, worlds => {
    (admin, bo) = (signed_in("admin"), joined("bo"))
    id = prepared(admin)
    _ = admin.send(Server.roll.add(id, "ann@example.com"))
    seen = Seen.of(contest_of(admin, id))
    _ = worlds.secretly_either(
      owner: admin,
      outsiders: [bo, anonymous()],
      () => admin.post_call(Server.polls.open(id, seen, friday())),
      () => admin.post_call(Server.elections.delete(id, seen)),
    )
  })
}

test "a voter can't tell who else is on the roll" with scenarios {
  set_time_limit(5m)
  two_worlds.run(play, worlds => {
    (admin, ann, _) = (signed_in("admin"), joined("ann"), joined("bo"))
    id = opened(admin, ["ann"])
    _ = worlds.secretly_either(
      owner: admin,
      outsiders: [copy ann, anonymous()],
      () => admin.post_call(Server.roll.add(id, "bo@example.com")),
      () => admin.post_call(Server.roll.add(id, "cy@example.com")),
    )
    ann.send(casting(id, ballot_for(0, [])))  // The test can't work out this request by itself.
  })
}

test "a voter can't tell whose account was disabled" with scenarios {
  set_time_limit(5m)
  two_worlds.run(
    play,
    worlds => {
      (admin, ann) = (signed_in("admin"), joined("ann"))
      ((_, bo), (_, cy)) = (appointed("bo"), appointed("cy"))
      id = opened(admin, ["ann", "bo", "cy"])
      _ = worlds.secretly_either(
        owner: admin,
        outsiders: [copy ann, anonymous()],
        () => admin.post_call(Server.people.set_disabled(bo, true)),
        () => admin.post_call(Server.people.set_disabled(cy, true)),
      )

      // The test would sign in with Bo's own password, which is meant to tell him. Ann has to
      // guess.
      _ = ann.post_call(Server.account.sign_in("bo@example.com", "a-wrong-guess"))
      ann.send(casting(id, ballot_for(0, [])))
    },
    except: ["POST /_calls/account/sign_in"],
  )
}

// A closing time that comes before any session ends.
fn in_a_minute() -> Moment { Clock.now() + 1m }

test "during the paper count, nobody can tell how someone voted online" with scenarios {
  set_time_limit(5m)
  two_worlds.run(play, worlds => {
    (admin, ann, ben) = (signed_in("admin"), joined("ann"), joined("ben"))
    id = opened_with_paper(admin, in_a_minute())
    _ = worlds.secretly_either(
      owner: ann,
      outsiders: [copy admin, ben],
      () => ann.post_call(casting(id, ballot_for(0, ["Anna", "Anna"]))),
      () => ann.post_call(casting(id, ballot_for(none, ["Eva"]))),
    )
    wait(2m)
    enter_envelope(admin, id)
    admin.send(signature(admin, id))
  })
}

test "a voter can't tell who votes on paper" with scenarios {
  set_time_limit(5m)
  two_worlds.run(play, worlds => {
    (admin, ann) = (signed_in("admin"), joined("ann"))
    id = opened(admin, ["ann"])
    _ = worlds.secretly_either(
      owner: admin,
      outsiders: [copy ann, anonymous()],
      () => admin.post_call(Server.roll.add_on_paper(id, "105, Pam")),
      () => admin.post_call(Server.roll.add_on_paper(id, "106, Phil")),
    )
    ann.send(casting(id, ballot_for(0, [])))
  })
}

test "a voter can't tell that there are ticks or sheets, until an officer signs for them"
    with scenarios {
  set_time_limit(5m)
  two_worlds.run(play, worlds => {
    (admin, ann) = (signed_in("admin"), joined("ann"))
    id = opened_with_paper(admin, in_a_minute())
    wait(2m)
    _ = worlds.secretly(owner: admin, outsiders: [copy ann, anonymous()], () => {
      _ = admin.send(Server.sheets.enter(id, sheet_for(1, ["Tom"])))
      admin.post_call(Server.ticks.set(id, "101", true))
    })

    _ = ann.post_call(Server.sheets.correct(id, 1, Seen.of(0), :spoiled))
  })
}

test "a voter can't tell which sheets were corrected or deleted" with scenarios {
  set_time_limit(5m)
  two_worlds.run(play, worlds => {
    (admin, ann, (olga, _)) = (signed_in("admin"), joined("ann"), appointed("olga", :officer))
    id = opened_with_paper(admin, in_a_minute())
    wait(2m)
    _ = admin.send(Server.ticks.set(id, "101", true))
    for _ in 0..2 {
      _ = admin.send(Server.sheets.enter(id, sheet_for(1, ["Tom"])))
    }

    _ = worlds.secretly_either(
      owner: admin,
      outsiders: [ann, anonymous()],
      () => admin.post_call(Server.sheets.delete(id, 1, Seen.of(0))),
      () => {
        admin.send(Server.sheets.correct(id, 1, Seen.of(0), :spoiled))
        admin.send(Server.sheets.correct(id, 1, Seen.of(1), sheet_for(1, ["Tom"])))
        admin.post_call(Server.sheets.delete(id, 2, Seen.of(0)))
      },
    )
    for officer in [copy admin, olga] { officer.send(signature(officer, id)) }
    wait(2s)
  })
}

test "after the result, a voter can't tell whose envelope came, or what was struck" with scenarios {
  set_time_limit(5m)
  two_worlds.run(play, worlds => {
    (admin, ann, (olga, _)) = (signed_in("admin"), joined("ann"), appointed("olga", :officer))
    id = opened_with_paper(admin, in_a_minute())
    wait(2m)
    _ = worlds.secretly_either(
      owner: admin,
      outsiders: [ann, anonymous()],
      () => {
        _ = admin.send(Server.sheets.enter(id, sheet_for(1, ["Tom", "Tom"])))
        admin.post_call(Server.ticks.set(id, "101", true))
      },
      () => {
        _ = admin.send(Server.sheets.enter(id, sheet_for(1, ["Tom", "Tom", "Tom"])))
        admin.post_call(Server.ticks.set(id, "A7", true))
      },
    )
    for officer in [copy admin, olga] { officer.send(signature(officer, id)) }
    wait(2s)
  })
}

test "no voter can tell which address was ticked off, not even its owner" with scenarios {
  set_time_limit(5m)
  two_worlds.run(play, worlds => {
    (admin, ann, (olga, _)) = (signed_in("admin"), joined("ann"), appointed("olga", :officer))
    id = opened_with_paper(admin, in_a_minute())
    wait(2m)
    _ = admin.send(Server.sheets.enter(id, :spoiled))
    _ = worlds.secretly_either(
      owner: admin,
      outsiders: [ann, anonymous()],
      () => admin.post_call(Server.ticks.set(id, "ann@example.com", true)),
      () => admin.post_call(Server.ticks.set(id, "ben@example.com", true)),
    )
    for officer in [copy admin, olga] { officer.send(signature(officer, id)) }
    wait(2s)
  })
}

const only_for_officers: List<Text> = [
  "/_calls/people/*",
  "/_calls/closing/*",
  "/_calls/lists/*",
  "/_calls/polls/*",
  "/_calls/roll/*",
  "/_calls/sheets/*",
  "/_calls/signing/*",
  "/_calls/ticks/*",
  "/_calls/elections/create",
  "/_calls/elections/update",
  "/_calls/elections/delete",
]

// List what a lower role may use after `except`, so that a route that's added later is refused too.
const only_for_admins = """
  /_calls/people/* except /_calls/people/list /_calls/people/withdraw
  """

// This is called for each of two users, on one server. If the test can't make an export work, it
// prints a line to add here, and a release waits for that.
fn set_up_users(name: Str) -> Customer {
  (user, signed_out, admin) = (joined(name), joined("old-{name}"), signed_in("admin"))
  expect signed_out.post("/_calls/sign_out", "").status() == 204
  ((clerk, _), (leaver, leaver_id)) =
    (appointed("clerk-{name}", :officer), appointed("left-{name}", :officer))

  on_paper = opened_with_paper(admin, in_a_minute())
  wait(2m)
  enter_envelope(admin, on_paper)
  admin.send(signature(admin, on_paper))

  var contest = board()
  contest.details.title = "The board of {name}"
  user.send(casting(opened(admin, [name], contest), ballot_for(0, ["Anna"])))
  edit_lists(admin)
  Customer {
    people: [user],
    staff: [copy admin, copy clerk],  // They may see every user's data.
    staff_only: only_for_officers,
    refused: [(signed_out, "/_calls/account/my_name"), (clerk, only_for_admins)],
    leavers: [(leaver, admin.new_call(Server.people.set_disabled(leaver_id, true)))],
  }
}

// The access test can't work out these two requests by itself.
fn edit_lists(officer: TestClient) {
  id = prepared(officer)
  entered = contest_of(officer, id).lists
  _ = officer.send(Server.lists.update(id, entered[0].id, Edit.of(entered[0], entered[0])))
  officer.send(Server.lists.remove(id, Seen.of(entered[1])))
}

// Leaves one tick and one sheet, after showing the test each request about them.
fn enter_envelope(officer: TestClient, id: Str) {
  _ = officer.send(Server.ticks.set(id, "101", true))
  for _ in 0..2 { _ = officer.send(Server.sheets.enter(id, :spoiled)) }
  officer.send(Server.sheets.correct(id, 1, Seen.of(0), sheet_for(1, ["Tom"])))
  officer.send(Server.sheets.delete(id, 2, Seen.of(0)))
}
