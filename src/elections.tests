import test_tabs { css }
import server/scenarios
import ./account { joined, signed_in }
import ./main { play }

with scenarios

test "an officer creates an election, once its seats make sense" with test_tabs {
  play(() => {
    tab = signed_in("admin").open_tab("/")
    expect tab.has_text(css(".empty"), "There are no elections yet.")
    tab.click("New election")
    tab.type("Title", "Board 2027")
    tab.type("Seats to fill", "0")
    tab.click("Create")
    expect tab.is_visible("Choose from 1 to 100 seats.")
    tab.type("Seats to fill", "5")
    tab.click("Create")
    expect tab.is_visible("Board 2027")
  })
}

test "a member can't create an election, or see one that's being prepared" with test_tabs {
  play(() => {
    (ann, creating) = (joined("ann"), Server.elections.create(Details { title: "Board", seats: 5 }))
    _ = signed_in("admin").send(creating)
    expect ann.send(creating) fails e and e.kind is :forbidden
    tab = ann.open_tab("/")
    expect tab.has_text(css(".empty"), "You have no election to vote in yet.")
    expect not tab.is_visible("New election")
  })
}
