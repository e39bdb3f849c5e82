// The ballot papers that an officer prints.
import test_tabs { css }
import server/scenarios
import ../share/election { Contest, Details }
import ./account { joined, signed_in }
import ./main { play }
import ./printing { is_within_margins, paper_height, print }
import ./roll
import ./samples { list_of, open_voting, opened_with_paper, prepared, prepared_with_paper }

with scenarios

test "an officer prints a paper for each list and a blank one, and nothing else" with test_tabs {
  play(() => {
    admin = signed_in("admin")
    tab = admin.open_tab("/elections/{opened_with_paper(admin)}")
    tab.click("Papers")
    print(tab)
    expect tab.texts(css("h1, h2")) == List.filled(3, "Committee")
    expect tab.texts(css("button, a")).is_empty()
    expect tab.texts(css("h3")) == ["Nurses (NUR)", "Technicians (TEC)", "Blank paper"]
    expect tab.texts(css(".name")) == ["Nora", "Nils", "Nina", "Tom", "Tess", "Theo"]
    expect tab.texts(css(".line-number")).join("") == "123123123"
    for words in ["Voting closes Mar 5, 2027, 6:00 PM", "Strike:", "Double:", "Borrow:"] {
      expect tab.texts(css(".ballot-paper")).all(paper => paper.contains(words))
    }

    expect is_within_margins(tab, ".papers *")
    expect tab.bounding_boxes(css(".ballot-paper")).all(box => box.height <= paper_height)
  })
}

test "with 100 seats and the longest names, each line is printed with room to write"
    with test_tabs {
  play(() => {
    (admin, long) = (signed_in("admin"), "W".repeat(100))
    id = prepared(admin, Contest {
      details: Details { title: long, seats: 100 },
      lists: [list_of(long, "W".repeat(10), [long, "Al"])],
    })

    _ = admin.send(Server.roll.add_on_paper(id, "101, Paul"))
    open_voting(admin, id)
    tab = admin.open_tab("/elections/{id}/papers")
    print(tab)
    rooms = tab.bounding_boxes(css(".room"))
    expect rooms.size == 200 and rooms.all(box => box.width >= 250 and box.height >= 30)
    expect is_within_margins(tab, ".papers *")
      and not tab.overflows_horizontally(css(".ballot-paper"))
  })
}

test "there are no papers before opening, or for a voter" with test_tabs {
  play(() => {
    admin = signed_in("admin")
    for (user, id) in [
      (copy admin, prepared_with_paper(admin)),
      (joined("ann"), opened_with_paper(admin)),
    ] {
      tab = user.open_tab("/elections/{id}/papers")
      expect tab.count(css(".ballot-paper")) == 0 and not tab.is_visible("Papers")
    }
  })
}
