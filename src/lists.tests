import test_tabs { css }
import server/scenarios
import ../share/election { Details }
import ./account { signed_in }
import ./main { play }
import ./samples { board, contest_of, list_of, prepared }
import ./elections

with scenarios

test "a list that's too long, or repeats a name, is refused with the reason" {
  play(() => {
    admin = signed_in("admin")
    id = prepared(admin)
    refusals = [
      (list_of("Cooks", "COO", ["A", "B", "C", "D", "E", "F"]), "6 candidates for 5 seats"),
      (list_of("Cooks", "COO", ["Ida", "hugo"]), "hugo is already standing."),
      (list_of("Cooks", "COO", ["Ida", "Ida"]), "Ida is already standing."),
      (list_of("Doctors", "COO", ["Ida"]), "Doctors already has a list."),
      (list_of("Cooks", "doc", ["Ida"]), "already has the short name doc."),
    ]

    for (list, reason) in refusals {
      expect admin.send(Server.lists.add(id, list)) fails e and e.message.contains(reason)
    }

    admin.send(Server.lists.add(id, list_of("Cooks", "COO", ["A", "B", "C", "D", "E"])))
    expect contest_of(admin, id).lists.size == 4
  })
}

test "a candidate can't stand again under a name that only differs in spacing or case" {
  play(() => {
    admin = signed_in("admin")
    id = prepared(admin)
    admin.send(Server.lists.add(id, list_of("Cooks", "COO", ["Ida LeBlanc", "İpek Işık"])))
    again = each(
      "Ida\u{202f}LeBlanc",           // a narrow space
      "Ida Le\u{ad}Blanc",            // a soft hyphen
      "\u{202a}Ida LeBlanc\u{202c}",  // direction marks, as copied from a phone's contacts
      "Ida Le Blanc",
      "İPEK IŞIK",
    )
    expect admin.send(Server.lists.add(id, list_of("Porters", "POR", [again]))) fails e
      and e.message.contains("is already standing.")
  })
}

test "the seats can't be cut to fewer than a list has candidates" {
  play(() => {
    (admin, five) = (signed_in("admin"), board().details)
    id = prepared(admin)
    expect admin.send(Server.elections.update(id, Edit.of(five, Details {
      ..five,
      seats: 3,
    }))) fails e and e.message == "Nurses can't have 4 candidates for 3 seats."

    _ = admin.send(Server.elections.update(id, Edit.of(five, Details { ..five, seats: 4 })))
    expect contest_of(admin, id).lists.size == 3
  })
}

test "a list that has changed or gone can't be edited from a screen that's behind" {
  play(() => {
    admin = signed_in("admin")
    id = prepared(admin)
    seen = copy contest_of(admin, id).lists[1]
    renaming = Edit.of(seen, CandidateList { ..seen, association: "Engineers" })
    renamed = admin.send(Server.lists.update(id, seen.id, renaming))

    late =
      Server.lists.update(id, seen.id, Edit.of(seen, CandidateList { ..seen, association: "IT" }))
    expect admin.send(late) fails e and e.code == "changed_elsewhere"
    expect admin.send(Server.lists.remove(id, Seen.of(seen))) fails e
      and e.code == "changed_elsewhere"
    admin.send(Server.lists.remove(id, Seen.of(renamed)))
    expect admin.send(late) fails e and e.message == "That list has been removed."
    expect contest_of(admin, id).lists.map(list => list.short_name) == ["NUR", "DOC"]
  })
}

// ## Through the page

test "an officer enters a list, mends a mistake in it, and sees it" with test_tabs {
  play(() => {
    admin = signed_in("admin")
    tab = admin.open_tab("/elections/{prepared(admin)}")
    tab.click("Add a list")
    tab.type("Association", "Cooks")
    tab.type("Short name", "COO")
    tab.type("Name 1", "Ida")
    tab.type("Job 1", "Baker")
    tab.click("Add a candidate")
    expect tab.is_focused("Name 2")
    tab.type("Name 2", "Hugo")
    tab.click("Save list")
    expect tab.screen().contains("Hugo is already standing.")

    tab.type("Name 2", "Hugo B.")
    tab.click("Save list")
    expect tab.texts(css(".list-card h3")) == ["Nurses", "Technicians", "Doctors", "Cooks"]
    expect tab.texts(css(".list-card.tint-3 .name")) == ["Ida", "Hugo B."]
      and tab.is_visible("Baker")
  })
}

test "an officer drops one candidate, moves another, and removes a list" with test_tabs {
  play(() => {
    admin = signed_in("admin")
    tab = admin.open_tab("/elections/{prepared(admin)}")
    tab.click("Edit Nurses")
    tab.click("Remove candidate 2")
    tab.press_in("Move Candidate 1", "space")
    tab.press("arrowdown")
    tab.press("space")
    tab.click("Save list")
    expect tab.texts(css(".list-card.tint-0 .name")) == ["Carla", "Anna", "Deniz"]

    tab.click("Remove Technicians")
    tab.click("Remove it")
    expect tab.texts(css(".list-card h3")) == ["Nurses", "Doctors"]
  })
}
