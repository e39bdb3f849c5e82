import tasks
import test_server { NetworkMode }
import test_tabs { BoundingBox, BrowserTab, css, role }
import unicode
import server/scenarios { TestClient, becomes_true, wait }
import ../share/ballot { Ballot, Vote }
import ../share/election { CandidateList }
import ./account { signed_in }
import ./main { play }
import ./outages { lost_replies, lost_requests, press_in_vain, press_unanswered, reconnect, unsure }
import ./record
import ./signing { list_votes, signature }
import ./ticks
import ./samples {
  at_paper_count, committee, list_of, opened_with_paper, sheet_for, unchanged,
  with_thirteen_on_paper,
}

with scenarios

fn listed(officer: TestClient, id: Str, query: Query = Query {}) -> List<(Int, Written)> {
  officer.send(Server.sheets.list(id, query)).rows.map(sheet => (sheet.number, sheet.written))
}

test "only an officer enters or sees a sheet, and not while voting is open" {
  play(() => {
    admin = signed_in("admin")
    expect admin.send(Server.sheets.enter(opened_with_paper(admin), :spoiled)) fails e
      and e.message == "The paper count only begins at the closing time."

    (id, olga, _) = at_paper_count()
    ann = signed_in("ann")
    expect olga.send(Server.sheets.enter(id, :spoiled)) == 1
    replies = [
      ann.post_call(Server.sheets.enter(id, :spoiled)),
      ann.post_call(Server.sheets.correct(id, 1, Seen.of(0), sheet_for(0, []))),
      ann.post_call(Server.sheets.delete(id, 1, Seen.of(0))),
      ann.post_call(Server.sheets.list(id, Query {})),
    ]

    expect replies.all(reply => reply.status() == 403)
    expect listed(olga, id) == [(1, :spoiled)] and olga.send(Server.record.list(id)).size == 2
  })
}

test "a sheet is kept as it's written, but can't name a stranger, even where that would be struck" {
  play(() => {
    (id, olga, _) = at_paper_count()
    long = sheet_for(1, ["Tess", "Tess", "Tess", "Tom", "Nora"])
    _ = olga.send(Server.sheets.enter(id, long))
    votes = List.filled_by(4, place => Vote { list: 0, place })
    for stray in [Ballot { list: 2, votes: [] }, Ballot { list: none, votes }] {
      expect olga.send(Server.sheets.enter(id, :marked(stray))) fails e and e.kind is :invalid
      expect olga.send(Server.sheets.correct(id, 1, Seen.of(0), :marked(stray))) fails e
        and e.kind is :invalid
    }

    expect listed(olga, id) == [(1, long)]
  })
}

test "a sheet that has changed since an officer looked, even back again, isn't corrected or deleted" {
  play(() => {
    (id, olga, omar) = at_paper_count()
    _ = olga.send(Server.sheets.enter(id, :spoiled))
    omar.send(Server.sheets.correct(id, 1, Seen.of(0), sheet_for(0, [])))
    omar.send(Server.sheets.correct(id, 1, Seen.of(1), :spoiled))
    stale = [
      Server.sheets.correct(id, 1, Seen.of(0), sheet_for(1, [])),
      Server.sheets.delete(id, 1, Seen.of(0)),
    ]

    for call in stale {
      expect olga.send(call) fails e and e.code == "changed_elsewhere"
    }

    expect listed(olga, id) == [(1, :spoiled)]
    omar.send(Server.sheets.delete(id, 1, Seen.of(2)))
    for call in stale { expect olga.send(call) fails e and e.kind is :not_found }
    expect listed(olga, id).is_empty()
  })
}

test "sheets that are entered at once get their own numbers, and none that was used before" {
  play(() => {
    (id, olga, omar) = at_paper_count()
    olga.send(Server.sheets.delete(id, olga.send(Server.sheets.enter(id, :spoiled)), Seen.of(0)))
    simulate(only: [], () => {
      (officers, written) = ([copy olga, copy omar], [sheet_for(0, []), sheet_for(1, [])])
      numbers = tasks.map_index(2, i => officers[i].send(Server.sheets.enter(id, written[i])))
      expect numbers.sorted() == [2, 3]
      for i, number in numbers {
        expect listed(olga, id, Query { search: "{number}" }) == [(number, written[i])]
      }
    })
  })
}

test "of two corrections at once, just one is saved" {
  play(() => {
    (id, olga, omar) = at_paper_count()
    _ = olga.send(Server.sheets.enter(id, :spoiled))
    simulate(only: [], () => {
      (officers, written) = ([copy olga, copy omar], [sheet_for(0, []), sheet_for(1, [])])
      worked = tasks.map_index(2, i => {
        officers[i].post_call(Server.sheets.correct(id, 1, Seen.of(0), written[i])).status() == 200
      })

      expect worked[0] != worked[1] and listed(olga, id) == [(1, written[Int(worked[1])])]
    })
  })
}

fn numbers_in(officer: TestClient, id: Str, query: Query) -> List<Int> {
  listed(officer, id, query).map(((number, _)) => number)
}

test "sheets are listed with the newest first, and a search finds just that number" {
  play(() => {
    (id, olga, _) = at_paper_count()
    for _ in 0..12 { _ = olga.send(Server.sheets.enter(id, :spoiled)) }
    expect numbers_in(olga, id, Query { page_size: 10, page: 2 }) == [2, 1]
    expect numbers_in(olga, id, Query { page_size: 10, page: 2, sort: "number" }) == [11, 12]
    expect numbers_in(olga, id, Query { search: " 1 " }) == [1]
    expect numbers_in(olga, id, Query { search: "Tom" }).is_empty()
  })
}

// ## On the page

pub fn fill_in(tab: BrowserTab, list: Str, names: [Str]) {
  tab.click("Enter a sheet")
  tab.type("Its list", list)
  for name in names {
    tab.type("Next name", name)
    tab.press_in("Next name", "enter")
  }
}

test "an officer enters sheets as they're written, and is shown what was struck" with test_tabs {
  play(() => {
    (id, olga, _) = at_paper_count()
    tab = olga.open_tab("/elections/{id}/paper-count")
    expect tab.is_visible("There are no sheets.")
    fill_in(tab, "Technicians", ["Tess", "tess", "Tess", "Tom", "nor", "Tim"])
    tab.click("Save sheet")
    expect tab.has_text(role(:alert), "“Tim” isn't on the sheet yet.")
    tab.type("Next name", "")
    tab.focus("Its list")
    expect tab.texts(css("dialog del")) == ["Tess", "Nora"]
    tab.click("Save sheet")
    expect tab.is_visible("That's sheet 1.")

    fill_in(tab, "Nurses", [])
    for button in [
      "Fill in the printed names",
      "Remove Nils from line 2",
      "Repeat Nora below line 1",
      "Save sheet",
    ] {
      tab.click(button)
    }

    for list in ["No list", "Spoiled"] {
      fill_in(tab, list, [])
      tab.click("Save sheet")
    }

    expect listed(olga, id) == [
      (4, :spoiled),
      (3, sheet_for(none, [])),
      (2, sheet_for(0, ["Nora", "Nora", "Nina"])),
      (1, sheet_for(1, ["Tess", "Tess", "Tess", "Tom", "Nora"])),
    ]
    expect tab.texts(css(".sheets td:nth-child(2)"))
      == ["Spoiled", "No list", "Nurses", "Technicians"]
    expect tab.texts(css(".written-names")) == [
      "3 empty lines",
      "Nora, Nora, Nina",
      "Tess, Tess, Tess (struck: already named twice), Tom, Nora (struck: beyond the seats)",
    ]
  })
}

test "a sheet keeps its names when its list is changed, and a spoiled one ignores them"
    with test_tabs {
  play(() => {
    (id, olga, omar) = at_paper_count(with_thirteen_on_paper)
    for number in ["101", "102"] { _ = olga.send(Server.ticks.set(id, number, true)) }
    tab = olga.open_tab("/elections/{id}/paper-count")
    fill_in_nurses(tab)
    tab.click("Remove Nina from line 3")
    for list in ["Spoiled", "Technicians"] { tab.type("Its list", list) }
    expect names_on(tab) == ["Nora", "Nils"]
    tab.click("Save sheet")
    expect tab.texts(css(".written-names")) == ["Nora, Nils, 1 empty line"]

    fill_in_nurses(tab)
    tab.type("Next name", "Tim")
    tab.type("Its list", "Spoiled")
    tab.click("Save sheet")
    expect listed(olga, id) == [(2, :spoiled), (1, sheet_for(1, ["Nora", "Nils"]))]

    for officer in [copy olga, omar] { officer.send(signature(officer, id)) }
    expect list_votes(olga, id) == some([2, 1])
  })
}

test "an officer finds a sheet by its number, moves a name up, and deletes another" with test_tabs {
  play(() => {
    (id, olga, _) = at_paper_count()
    for _ in 0..12 {
      _ = olga.send(Server.sheets.enter(id, sheet_for(0, ["Nora", "Nils", "Nina", "Tom"])))
    }

    tab = olga.open_tab("/elections/{id}/paper-count")
    tab.click("Delete sheet 12")
    tab.click("Delete it")
    tab.type("Find a sheet by number", "1")
    wait(1s)
    expect tab.texts(css(".sheets td:first-child")) == ["1"]
    tab.click("Correct sheet 1")
    tab.focus(css("dialog li:last-child button:not(.mention button)"))
    for key in ["space", "arrowup", "space"] { tab.press(key) }
    tab.click("Save sheet")
    expect tab.texts(css(".written-names")) == ["Nora, Nils, Tom, Nina (struck: beyond the seats)"]
    expect olga.send(Server.sheets.list(id, Query {})).total == 11
  })
}

test "the page doesn't correct or delete a sheet that changed while its dialog was open"
    with test_tabs {
  play(() => {
    (id, olga, omar) = at_paper_count()
    _ = olga.send(Server.sheets.enter(id, sheet_for(1, ["Tom"])))
    tab = olga.open_tab("/elections/{id}/paper-count")
    (first, second) = each(("Correct sheet 1", "Save sheet"), ("Delete sheet 1", "Delete it"))
    tab.click(first)
    omar.send(Server.sheets.correct(id, 1, Seen.of(0), :spoiled))
    wait(5s)
    tab.click(second)
    expect tab.has_text(role(:alert), "changed") and listed(olga, id) == [(1, :spoiled)]
  })
}

test "a sheet whose reply is lost is saved once, and another just like it is saved too"
    with test_tabs {
  play(() => {
    (id, olga, _) = at_paper_count()
    tab = olga.open_tab("/elections/{id}/paper-count")
    fill_in(tab, "Nurses", ["Tom"])
    is_given_up = each(false, true)
    if is_given_up {
      press_in_vain(tab, "Save sheet")
      tab.click("Save sheet")
    } else {
      press_unanswered(tab, "Save sheet", :lost_reply(1))
      wait(1m)
    }

    expect listed(olga, id) == [(1, sheet_for(0, ["Tom"]))]

    fill_in(tab, "Nurses", ["Tom"])
    tab.click("Save sheet")
    expect numbers_in(olga, id, Query {}) == [2, 1]
  })
}

// ## Typing a name

// Opens a new blank sheet, in an election whose two lists offer these names.
fn blank_sheet_for(nurses: [Str], technicians: [Str]) -> BrowserTab {
  lists: List<CandidateList> = [
    list_of("Nurses", "NUR", nurses),
    list_of("Technicians", "TEC", technicians),
  ]
  (id, olga, _) = at_paper_count(with_thirteen_on_paper, Contest { ..committee(), lists })
  tab = olga.open_tab("/elections/{id}/paper-count")
  fill_in(tab, "No list", [])
  tab
}

fn names_on(tab: BrowserTab) -> List<Text> { tab.texts(css("dialog .mention > span")) }

fn suggested(tab: BrowserTab) -> List<Text> { tab.texts(css("[role=listbox] [role=option]")) }

// Types a name and presses Enter. Returns whom that added, and takes them off the sheet again.
fn entered_by(tab: BrowserTab, typed: Str) -> Text? {
  tab.type("Next name", typed)
  tab.press("enter")
  name = copy try names_on(tab).first()
  expect tab.value("Next name") == ""
  tab.click(css("dialog .mention button[title=Remove]"))
  name
}

fn with_two_meiers() -> BrowserTab {
  blank_sheet_for(["Johanna Meier", "Irene Roth", "Nina"], ["Anna Meier ", "René Roth", "Theo"])
}

test "Enter takes a whole name before a part of another" with test_tabs {
  play(() => {
    tab = with_two_meiers()
    expect entered_by(tab, "Anna Meier") == "Anna Meier"
    expect entered_by(tab, " anna  MEIER") == "Anna Meier"
    expect entered_by(tab, "Rene Roth") == "René Roth"
    expect entered_by(tab, "Joh") == "Johanna Meier"
  })
}

test "Enter leaves a part of two names for the officer to pick, by mouse or by keyboard"
    with test_tabs {
  play(() => {
    tab = with_two_meiers()
    for at, (list, name) in [("NUR", "Johanna Meier"), ("TEC", "Anna Meier")] {
      for is_by_mouse in [true, false] {
        expect entered_by(tab, "Meier") is none and tab.value("Next name") == "Meier"
        expect suggested(tab) == ["NUR Johanna Meier", "TEC Anna Meier"]
        if is_by_mouse {
          tab.click(role(:option, "{list} {name}"))
        } else {
          for _ in 0..=at { tab.press("arrowdown") }
          tab.press("enter")
        }

        expect names_on(tab) == [name] and tab.value("Next name") == ""
        tab.click(css("dialog .mention button[title=Remove]"))
      }
    }
  })
}

test "Enter tells apart two names that differ in an accent, and doesn't guess at a third"
    with test_tabs {
  play(() => {
    tab = blank_sheet_for(["René Roth"], ["Rene Roth"])
    expect entered_by(tab, "René Roth") == "René Roth"
    expect entered_by(tab, "Rene Roth") == "Rene Roth"
    expect entered_by(tab, "Renè Roth") is none
    expect suggested(tab) == ["NUR René Roth", "TEC Rene Roth"]
  })
}

// Each of these is a part of another, or differs from one just in its accents.
const alike: List<Text> = [
  "Johanna Meier",
  "Anna Meier ",
  "Ann\u{200b}a",
  "Anna Meiér",
  "Irene\u{a0}Roth",
  "René  Roth",
  "Rene\u{300} Roth",
  "Işık Strauß",
  "Işık Strauss-Roth",
]

fn ways_to_type(name: Str) -> List<Text> {
  plain = unicode.words(name.replace("\u{200b}", "")).join(" ")
  [
    Text(name),
    unicode.upper(plain),
    unicode.nfc(plain.replace(" ", "")),
    unicode.nfd(" {plain.replace(" ", " \u{ad} ")}\u{200b}"),
    plain,
  ]
}

test "a candidate's whole name enters that candidate, however it's typed and whoever else stands"
    with test_tabs {
  set_time_limit(3m)
  play(() => {
    names = if each(false, true) { alike.reversed() } else { copy alike }
    lists = List.filled_by(3, at => {
      list_of("Union {at}", "U{at}", names[at * 3..at * 3 + 3].map(name => name[..]))
    })

    (id, olga, _) = at_paper_count(with_thirteen_on_paper, Contest { ..committee(), lists })
    tab = olga.open_tab("/elections/{id}/paper-count")
    var meant = List<Vote>()
    fill_in(tab, "No list", [])
    for at, name in names {
      for typed in ways_to_type(name) {
        tab.type("Next name", typed)
        tab.press("enter")
        meant.push(Vote { list: at / 3, place: at % 3 })
        expect names_on(tab).size == meant.size
      }
    }

    tab.click("Save sheet")
    expect listed(olga, id) == [(1, :marked(Ballot { list: none, votes: meant }))]
  })
}

test "a suggestion isn't picked if the pointer only passed over it, or if its list was closed"
    with test_tabs {
  play(() => {
    tab = with_two_meiers()
    tab.type("Next name", "Anna Meier")
    if each(true, false) {
      tab.hover(role(:option, "NUR Johanna Meier"))
    } else {
      for key in ["arrowdown", "arrowdown", "escape"] { tab.press(key) }
    }

    tab.press("enter")
    expect names_on(tab) == ["Anna Meier"]
  })
}

// ## On a slow line

fn fill_in_nurses(tab: BrowserTab) {
  fill_in(tab, "Nurses", [])
  tab.click("Fill in the printed names")
}

// The page sends a request again after two seconds, so this loses tries until five have passed.
fn save_slowly(tab: BrowserTab) {
  tab.set_network(:lost_request(3))
  tab.click("Save sheet")
}

test "a sheet takes no change while it's saving, and can be changed again if that fails"
    with test_tabs {
  play(() => {
    (id, olga, _) = at_paper_count(with_thirteen_on_paper)
    tab = olga.open_tab("/elections/{id}/paper-count")
    fill_in_nurses(tab)
    save_slowly(tab)
    for control in [
      "Remove Nora from line 1",
      "Repeat Nora below line 1",
      "Move Nora",
      "Next name",
      "Its list",
    ] {
      expect tab.is_disabled(control)
    }

    expect tab.has_text(role(:dialog), "Saving")
    expect becomes_true(30s, () => tab.is_visible("That's sheet 1."))
    expect listed(olga, id) == [(1, unchanged(0))]

    fill_in_nurses(tab)
    tab.set_network(:offline)
    tab.click("Save sheet")
    wait(1m)
    expect names_on(tab) == ["Nora", "Nils", "Nina"] and not tab.has_text(role(:dialog), "Saving")
    tab.click("Remove Nora from line 1")
    tab.set_network(:ok)
    tab.click("Save sheet")
    expect listed(olga, id) == [(2, sheet_for(0, ["Nils", "Nina"])), (1, unchanged(0))]
  })
}

// Presses the pointer at one place in the dialog and lets go at another, whatever is there.
fn drag_blindly(tab: BrowserTab, from: BoundingBox, to: BoundingBox) {
  frame = tab.bounding_box(role(:dialog))
  tab.point_at(
    role(:dialog),
    from.x - frame.x + from.width / 2.0,
    from.y - frame.y + from.height / 2.0,
  )
  tab.pointer_down()
  tab.point_at(role(:dialog), to.x - frame.x + to.width / 2.0, to.y - frame.y + to.height / 2.0)
  tab.pointer_up()
}

test "whatever is pressed, typed or dragged during a save, the sheet is saved as it was last shown"
    with test_tabs {
  set_time_limit(3m)
  play(() => {
    (id, olga, _) = at_paper_count(with_thirteen_on_paper)
    tab = olga.open_tab("/elections/{id}/paper-count")
    fill_in_nurses(tab)
    if each(false, true) {
      tab.click("Save sheet")
      tab.click("Correct sheet 1")
      tab.click("Repeat Nina below line 3")
    }

    press_unanswered(tab, "Save sheet", lost_requests)
    controls =
      tab.bounding_boxes(css("dialog :is(button, input, select):not(footer *, #notices *)"))
    handles = tab.bounding_boxes(css("dialog li button:not(.mention button)"))
    drag_blindly(tab, handles[0], handles[2])
    for control in controls.reversed() {
      drag_blindly(tab, control, control)
      for key in ["t", "arrowdown", "enter"] {
        if tab.count(css("dialog :focus:not(footer *)")) > 0 { tab.press(key) }
      }
    }

    names = names_on(tab).map(name => Text(name.cut(' ').0))
    list = tab.value("Its list").to_int() else panic("a list is chosen")
    tab.set_network(:ok)
    expect becomes_true(30s, () => tab.count(role(:dialog)) == 0)
    expect listed(olga, id) == [(1, sheet_for(Size(list), names.map(name => name[..])))]
  })
}

fn cancel_when_allowed(tab: BrowserTab) {
  expect becomes_true(30s, () => tab.count(role(:dialog)) == 0 or tab.is_enabled("Cancel"))
  if tab.count(role(:dialog)) > 0 { tab.click("Cancel") }
}

test "a slow save says which sheet it was, and leaves the next sheet's dialog alone"
    with test_tabs {
  play(() => {
    (id, olga, _) = at_paper_count(with_thirteen_on_paper)
    are_new = each(false, true)
    if not are_new {
      for _ in 0..2 { _ = olga.send(Server.sheets.enter(id, unchanged(0))) }
    }

    tab = olga.open_tab("/elections/{id}/paper-count")
    if are_new { fill_in_nurses(tab) } else { tab.click("Correct sheet 1") }
    tab.click("Remove Nina from line 3")
    save_slowly(tab)
    cancel_when_allowed(tab)
    if are_new { fill_in_nurses(tab) } else { tab.click("Correct sheet 2") }
    tab.click("Remove Nora from line 1")
    told = if are_new { "That's sheet" } else { "Saved sheet" }
    expect becomes_true(30s, () => tab.is_visible("{told} 1."))
    wait(10s)
    expect names_on(tab) == ["Nils", "Nina"]
    tab.click("Save sheet")
    expect tab.is_visible("{told} 2.")
    expect listed(olga, id)
      == [(2, sheet_for(0, ["Nils", "Nina"])), (1, sheet_for(0, ["Nora", "Nils"]))]
  })
}

type WayOut = cancel | escape | click_outside | back_and_forward

test "however an officer tries to leave a save, and whenever, its reply leaves a later dialog alone"
    with test_tabs {
  set_time_limit(3m)
  play(() => {
    (id, olga, _) = at_paper_count(with_thirteen_on_paper)
    tab = olga.open_tab("/elections/{id}/roll")
    tab.click("Paper count")
    patience = each(0s, 31s)
    for done, way in WayOut.all {
      fill_in_nurses(tab)
      press_unanswered(tab, "Save sheet")
      wait(patience)
      match way {
        :cancel => if tab.is_enabled("Cancel") { tab.click("Cancel") }
        :escape => for _ in 0..3 { tab.press("escape") }
        :click_outside => {
          tab.point_at(role(:dialog), -20.0, 20.0)
          tab.pointer_down()
          tab.pointer_up()
        }
        :back_and_forward => {
          tab.back()
          tab.forward()
        }
      }

      has_left = tab.count(role(:dialog)) == 0
      if has_left { fill_in(tab, "Technicians", ["Tom"]) }
      reconnect(tab, and_wait: 30s)
      expect listed(olga, id).size == done + 1
      expect names_on(tab) == if has_left { ["Tom"] } else { [] }
      if has_left { tab.click("Cancel") }
    }
  })
}

// ## After a lost reply

test "after a lost reply, the same dialog gives one sheet, and a new dialog gives another"
    with test_tabs {
  play(() => {
    (id, olga, _) = at_paper_count(with_thirteen_on_paper)
    tab = olga.open_tab("/elections/{id}/paper-count")
    fill_in_nurses(tab)
    press_unanswered(tab, "Save sheet")
    expect becomes_true(1m, () => tab.is_visible(unsure))
    expect tab.is_focused("Save sheet")
    tab.set_network(:ok)
    if each(true, false) {
      tab.click("Save sheet")
      expect tab.is_visible("That's sheet 1.") and listed(olga, id) == [(1, unchanged(0))]
    } else {
      tab.click("Cancel")
      fill_in_nurses(tab)
      tab.click("Save sheet")
      expect tab.is_visible("That's sheet 2.")
      expect listed(olga, id) == [(2, unchanged(0)), (1, unchanged(0))]
    }
  })
}

type Sequel = same_again | changed_again | paper_alike | paper_unlike

test "whatever follows a failed save, each paper gets at most one sheet, as it was reported"
    with test_tabs {
  set_time_limit(3m)
  play(() => {
    (id, olga, _) = at_paper_count(with_thirteen_on_paper)
    tab = olga.open_tab("/elections/{id}/paper-count")
    (outage, arrives) =
      each<(NetworkMode, Bool)>((lost_replies, true), (lost_requests, false), (:offline, false))

    var papers = List<Written>()
    for sequel in Sequel.all {
      fill_in_nurses(tab)
      press_in_vain(tab, "Save sheet", outage)
      if arrives { papers.push(unchanged(0)) }

      is_new_paper = sequel is :paper_alike | :paper_unlike
      if is_new_paper {
        tab.click("Cancel")
        fill_in_nurses(tab)
      }

      is_changed = sequel is :changed_again | :paper_unlike
      if is_changed { tab.click("Remove Nora from line 1") }
      tab.click("Save sheet")
      if arrives and sequel is :changed_again {
        expect tab.has_text(role(:alert), "already saved as sheet {papers.size}")
        tab.click("Cancel")
      } else {
        if is_new_paper or not arrives {
          papers.push(if is_changed { sheet_for(0, ["Nils", "Nina"]) } else { unchanged(0) })
        }

        expect tab.is_visible("That's sheet {papers.size}.")
      }

      expect listed(olga, id).reversed().map(((_, written)) => written) == papers
      wait(10s)
    }
  })
}

test "a sheet that was deleted after its reply was lost is entered anew" with test_tabs {
  play(() => {
    (id, olga, omar) = at_paper_count(with_thirteen_on_paper)
    tab = olga.open_tab("/elections/{id}/paper-count")
    fill_in_nurses(tab)
    press_in_vain(tab, "Save sheet")
    omar.send(Server.sheets.delete(id, 1, Seen.of(0)))
    tab.click("Save sheet")
    expect tab.is_visible("That's sheet 2.") and listed(olga, id) == [(2, unchanged(0))]
  })
}

test "two saves from one dialog that arrive at once give one sheet, and cancel no later signature" {
  play(() => {
    (id, olga, _) = at_paper_count(with_thirteen_on_paper)
    _ = olga.send(Server.ticks.set(id, "101", true))
    save = Server.sheets.enter(id, :spoiled, dialog_attempt: 7)
    simulate(only: [], () => {
      expect tasks.map_index(2, _ => olga.send(save)) == [1, 1]
      olga.send(signature(olga, id))
      expect olga.send(save) == 1 and olga.send(Server.signing.progress(id)).has_signed
    })
  })
}
