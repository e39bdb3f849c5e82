// Entering, correcting and deleting sheets on the page.
import calls { Seen }
import test_tabs { BrowserTab, css, role }
import extra/data_table { Query }
import server/scenarios { wait }
import ./main { play }
import ./samples { at_paper_count, sheet_for, with_thirteen_on_paper }
import ./sheets
import ./sheets { listed }
import ./signing { list_votes, signature }
import ./ticks

with scenarios

pub fn fill_in(tab: BrowserTab, list: Str, names: [Str]) {
  tab.click("Enter a sheet")
  tab.type("Its list", list)
  for name in names {
    tab.type("Next name", name)
    tab.press_in("Next name", "enter")
  }
}

pub fn fill_in_nurses(tab: BrowserTab) {
  fill_in(tab, "Nurses", [])
  tab.click("Fill in the printed names")
}

pub fn names_on(tab: BrowserTab) -> List<Text> { tab.texts(css("dialog .mention > span")) }

test "an officer enters sheets as they're written, and is shown what was struck" with test_tabs {
  play(() => {
    (id, olga, _) = at_paper_count()
    tab = olga.open_tab("/elections/{id}/paper-count")
    expect tab.is_visible("There are no sheets.")
    fill_in(tab, "Technicians", ["Tess", "tess", "Tess", "Tom", "nor", "Tim"])
    tab.click("Save sheet")
    expect tab.has_text(role(:alert), "“Tim” isn't on the sheet yet.")
    tab.type("Next name", "")
    tab.focus("Its list")
    expect tab.texts(css("dialog del")) == ["Tess", "Nora"]
    tab.click("Save sheet")
    expect tab.is_visible("That's sheet 1.")

    fill_in(tab, "Nurses", [])
    for button in [
      "Fill in the printed names",
      "Remove Nils from line 2",
      "Repeat Nora below line 1",
      "Save sheet",
    ] {
      tab.click(button)
    }

    for list in ["No list", "Spoiled"] {
      fill_in(tab, list, [])
      tab.click("Save sheet")
    }

    expect listed(olga, id) == [
      (4, :spoiled),
      (3, sheet_for(none, [])),
      (2, sheet_for(0, ["Nora", "Nora", "Nina"])),
      (1, sheet_for(1, ["Tess", "Tess", "Tess", "Tom", "Nora"])),
    ]
    expect tab.texts(css(".sheets td:nth-child(2)"))
      == ["Spoiled", "No list", "Nurses", "Technicians"]
    expect tab.texts(css(".written-names")) == [
      "3 empty lines",
      "Nora, Nora, Nina",
      "Tess, Tess, Tess (struck: already named twice), Tom, Nora (struck: beyond the seats)",
    ]
  })
}

test "a sheet keeps its names when its list is changed, and a spoiled one ignores them"
    with test_tabs {
  play(() => {
    (id, olga, omar) = at_paper_count(with_thirteen_on_paper)
    for number in ["101", "102"] { _ = olga.send(Server.ticks.set(id, number, true)) }
    tab = olga.open_tab("/elections/{id}/paper-count")
    fill_in_nurses(tab)
    tab.click("Remove Nina from line 3")
    for list in ["Spoiled", "Technicians"] { tab.type("Its list", list) }
    expect names_on(tab) == ["Nora", "Nils"]
    tab.click("Save sheet")
    expect tab.texts(css(".written-names")) == ["Nora, Nils, 1 empty line"]

    fill_in_nurses(tab)
    tab.type("Next name", "Tim")
    tab.type("Its list", "Spoiled")
    tab.click("Save sheet")
    expect listed(olga, id) == [(2, :spoiled), (1, sheet_for(1, ["Nora", "Nils"]))]

    for officer in [copy olga, omar] { officer.send(signature(officer, id)) }
    expect list_votes(olga, id) == some([2, 1])
  })
}

test "an officer finds a sheet by its number, moves a name up, and deletes another" with test_tabs {
  play(() => {
    (id, olga, _) = at_paper_count()
    for _ in 0..12 {
      _ = olga.send(Server.sheets.enter(id, sheet_for(0, ["Nora", "Nils", "Nina", "Tom"])))
    }

    tab = olga.open_tab("/elections/{id}/paper-count")
    tab.click("Delete sheet 12")
    tab.click("Delete it")
    tab.type("Find a sheet by number", "1")
    wait(1s)
    expect tab.texts(css(".sheets td:first-child")) == ["1"]
    tab.click("Correct sheet 1")
    tab.focus(css("dialog li:last-child button:not(.mention button)"))
    for key in ["space", "arrowup", "space"] { tab.press(key) }
    tab.click("Save sheet")
    expect tab.texts(css(".written-names")) == ["Nora, Nils, Tom, Nina (struck: beyond the seats)"]
    expect olga.send(Server.sheets.list(id, Query {})).total == 11
  })
}

test "the page doesn't correct or delete a sheet that changed while its dialog was open"
    with test_tabs {
  play(() => {
    (id, olga, omar) = at_paper_count()
    _ = olga.send(Server.sheets.enter(id, sheet_for(1, ["Tom"])))
    tab = olga.open_tab("/elections/{id}/paper-count")
    (first, second) = each(("Correct sheet 1", "Save sheet"), ("Delete sheet 1", "Delete it"))
    tab.click(first)
    omar.send(Server.sheets.correct(id, 1, Seen.of(0), :spoiled))
    wait(5s)
    tab.click(second)
    expect tab.has_text(role(:alert), "changed") and listed(olga, id) == [(1, :spoiled)]
  })
}
