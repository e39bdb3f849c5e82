import test_tabs { css }
import server/scenarios { TestClient, wait }
import ./account { signed_in }
import ./main { play }
import ./record
import ./roll
import ./samples { at_paper_count, opened_with_paper, prepared_with_paper }

with scenarios

fn ticked(officer: TestClient, id: Str) -> List<Text> {
  officer.send(Server.ticks.list(id, Query { filter: "has_come:true" })).rows.map(it => it.number)
}

test "nobody is ticked off before the closing time" {
  play(() => {
    admin = signed_in("admin")
    for id in [prepared_with_paper(admin), opened_with_paper(admin)] {
      expect admin.send(Server.ticks.set(id, "101", true)) fails e
        and e.message == "The paper count only begins at the closing time."
    }
  })
}

test "only an officer ticks, and only paper voters, each once" {
  play(() => {
    (id, olga, omar) = at_paper_count()
    for number in ["101", "102", "103", "104"] { _ = olga.send(Server.ticks.set(id, number, true)) }
    expect omar.send(Server.ticks.set(id, "101", true)).has_come
    for number in ["999", "ann@example.com", ""] {
      expect olga.send(Server.ticks.set(id, number, true)) fails e and e.kind is :invalid
    }

    ann = signed_in("ann")
    expect ann.send(Server.ticks.set(id, "A7", true)) fails e and e.kind is :forbidden
    expect ann.send(Server.ticks.list(id, Query {})) fails e and e.kind is :forbidden
    expect ticked(olga, id) == ["101", "102", "103", "104"]
    expect olga.send(Server.roll.list(id, Query { filter: "status:ticked_off" })).total == 4
    expect olga.send(Server.record.list(id)).size == 2
  })
}

test "an officer ticks by number, is told of a second envelope, and undoes a tick" with test_tabs {
  play(() => {
    (id, olga, _) = at_paper_count()
    tab = olga.open_tab("/elections/{id}")
    tab.click("Paper count")
    for (typed, answer) in [
      (" a7 ", "Ticked off A7 Pablo."),
      ("102", "Ticked off 102 Pia."),
      ("A7", "A7 Pablo was already ticked off."),
      ("999", "No paper voter has that staff number."),
    ] {
      tab.type("Staff number", typed)
      tab.click("Tick off")
      expect tab.is_visible(answer)
    }

    expect tab.texts(css(".envelopes tr:has(.success) td:first-child")) == ["102", "A7"]
    tab.click("Undo the tick for 102")
    expect ticked(olga, id) == ["A7"]
    tab.type("Search", "pet")
    wait(1s)
    expect tab.texts(css(".envelopes td:first-child")) == ["103", "104"]
  })
}
