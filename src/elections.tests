import test_tabs { css }
import server/scenarios { becomes_true, wait }
import ./account { joined, signed_in }
import ./main { play }
import ./outages { press_unanswered, reconnect, wait_until_free_to_leave }
import ./samples { ballot_for, board, casting, opened, prepared }

with scenarios

test "an officer creates an election, once its seats make sense" with test_tabs {
  play(() => {
    tab = signed_in("admin").open_tab("/")
    expect tab.has_text(css(".empty"), "There are no elections yet.")
    tab.click("New election")
    tab.type("Title", "Board 2027")
    tab.type("Seats to fill", "0")
    tab.click("Create")
    expect tab.is_visible("Choose from 1 to 100 seats.")
    tab.type("Seats to fill", "5")
    tab.click("Create")
    expect tab.is_visible("Board 2027")
  })
}

test "a member can't create an election, or see one that's being prepared" with test_tabs {
  play(() => {
    (ann, creating) = (joined("ann"), Server.elections.create(Details { title: "Board", seats: 5 }))
    id = signed_in("admin").send(creating)
    expect ann.send(Server.elections.overview(id)) fails hidden and hidden.kind is :not_found
    expect ann.send(creating) fails e and e.kind is :forbidden
    tab = ann.open_tab("/")
    expect tab.has_text(css(".empty"), "You have no election to vote in yet.")
    expect not tab.is_visible("New election")
  })
}

test "an officer edits an election, and then deletes it" with test_tabs {
  play(() => {
    admin = signed_in("admin")
    id = admin.send(Server.elections.create(Details { title: "Bored", seats: 5 }))
    tab = admin.open_tab("/elections/{id}")
    tab.click("Edit details")
    tab.type("Title", "Board")
    tab.type("Note to voters (optional)", "For four years.")
    tab.click("Save")
    expect tab.texts(css("h1")) == ["Board"] and tab.is_visible("For four years.")
    tab.click("Delete election")
    tab.click("Delete it")
    expect tab.address() == "/" and admin.send(Server.elections.list()).is_empty()
  })
}

test "a screen that's out of date can't undo another officer's edit, or delete it" {
  play(() => {
    (admin, first) = (signed_in("admin"), Details { title: "Board", seats: 5 })
    id = admin.send(Server.elections.create(first))
    seen = Seen.of(admin.send(Server.elections.overview(id)).contest)
    _ = admin.send(Server.elections.update(id, Edit.of(first, Details { ..first, seats: 7 })))
    late = Server.elections.update(id, Edit.of(first, Details { ..first, seats: 6 }))
    expect admin.send(late) fails e and e.code == "changed_elsewhere"
    expect admin.send(Server.elections.delete(id, seen)) fails e and e.code == "changed_elsewhere"
  })
}

test "a voter's elections are listed newest first, with where they've voted" with test_tabs {
  play(() => {
    (admin, ann) = (signed_in("admin"), joined("ann"))
    ann.send(casting(opened(admin, ["ann"]), ballot_for(0, [])))
    wait(1m)
    newer = opened(admin, ["ann"], Contest {
      ..board(),
      details: Details { title: "Deputies", seats: 4 },
    })

    tab = ann.open_tab("/")
    expect tab.texts(css(".elections h2")) == ["Deputies", "Board 2027"]
    expect tab.has_text(css(".elections li:last-child"), "You've voted")
    tab.click("Vote now")
    expect tab.address() == "/elections/{newer}/ballot"
  })
}

test "the turnout follows other people's ballots" with test_tabs {
  play(() => {
    id = opened(signed_in("admin"), ["ann", "bo", "cy"])
    tab = joined("ann").open_tab("/elections/{id}")
    expect tab.texts(css(".stats dd")) == ["3", "0", "0.0%"]
    joined("bo").send(casting(id, ballot_for(0, [])))
    expect becomes_true(5s, () => tab.texts(css(".stats dd")) == ["3", "1", "33.3%"])
    expect tab.is_visible("Your ballot is waiting") and not tab.is_visible("Close voting now")
  })
}

// The sheet's and the closing time's dialogs have such tests of their own.
table TypedDialog | opener: Str        | field: Str                | first: Str        | later: Str       | save: Str {
  election        | "New election"     | "Title"                   | "Council"         | "Deputies"       | "Create"
  details         | "Edit details"     | "Title"                   | "Council"         | "Deputies"       | "Save"
  voters          | "Add voters"       | "Email addresses"         | "ann@example.com" | "bo@example.com" | "Add to the roll"
  paper_voters    | "Add paper voters" | "Staff numbers and names" | "101, Paul"       | "102, Pia"       | "Add to the roll"
}

test "a late reply leaves what an officer has typed in a later dialog" with test_tabs {
  play(() => {
    admin = signed_in("admin")
    id = prepared(admin)
    dialog = TypedDialog.all[each(0..TypedDialog.all.size)]
    tab = admin.open_tab(match dialog {
      :election => "/"
      :details => "/elections/{id}"
      :voters | :paper_voters => "/elections/{id}/roll"
    })

    tab.click(dialog.opener)
    tab.type(dialog.field, dialog.first)
    if dialog is :election { tab.type("Seats to fill", "5") }
    press_unanswered(tab, dialog.save)
    wait_until_free_to_leave()
    for button in ["Cancel", dialog.opener] { tab.click(button) }
    tab.type(dialog.field, dialog.later)
    reconnect(tab)
    expect tab.is_visible(dialog.field) and tab.value(dialog.field) == dialog.later
  })
}
