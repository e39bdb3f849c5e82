// Saving a sheet on a bad connection.
import calls { Seen }
import test_server { NetworkMode }
import test_tabs { BoundingBox, BrowserTab, css, role }
import extra/data_table { Query }
import server/scenarios { becomes_true, wait }
import ../share/striking { Written }
import ./main { play }
import ./outages { lost_replies, lost_requests, press_in_vain, press_unanswered, reconnect, unsure }
import ./samples { at_paper_count, sheet_for, unchanged, with_thirteen_on_paper }
import ./sheet_dialog { fill_in, fill_in_nurses, names_on }
import ./sheets
import ./sheets { listed, numbers_in }

with scenarios

// ## On a slow line

// The page sends a request again after two seconds, so this loses tries until five have passed.
fn save_slowly(tab: BrowserTab) {
  tab.set_network(:lost_request(3))
  tab.click("Save sheet")
}

test "a sheet takes no change while it's saving, and can be changed again if that fails"
    with test_tabs {
  play(() => {
    (id, olga, _) = at_paper_count(with_thirteen_on_paper)
    tab = olga.open_tab("/elections/{id}/paper-count")
    fill_in_nurses(tab)
    save_slowly(tab)
    for control in [
      "Remove Nora from line 1",
      "Repeat Nora below line 1",
      "Move Nora",
      "Next name",
      "Its list",
    ] {
      expect tab.is_disabled(control)
    }

    expect tab.has_text(role(:dialog), "Saving")
    expect becomes_true(30s, () => tab.is_visible("That's sheet 1."))
    expect listed(olga, id) == [(1, unchanged(0))]

    fill_in_nurses(tab)
    tab.set_network(:offline)
    tab.click("Save sheet")
    wait(1m)
    expect names_on(tab) == ["Nora", "Nils", "Nina"] and not tab.has_text(role(:dialog), "Saving")
    tab.click("Remove Nora from line 1")
    tab.set_network(:ok)
    tab.click("Save sheet")
    expect listed(olga, id) == [(2, sheet_for(0, ["Nils", "Nina"])), (1, unchanged(0))]
  })
}

// Presses the pointer at one place in the dialog and lets go at another, whatever is there.
fn drag_blindly(tab: BrowserTab, from: BoundingBox, to: BoundingBox) {
  frame = tab.bounding_box(role(:dialog))
  tab.point_at(
    role(:dialog),
    from.x - frame.x + from.width / 2.0,
    from.y - frame.y + from.height / 2.0,
  )
  tab.pointer_down()
  tab.point_at(role(:dialog), to.x - frame.x + to.width / 2.0, to.y - frame.y + to.height / 2.0)
  tab.pointer_up()
}

test "whatever is pressed, typed or dragged during a save, the sheet is saved as it was last shown"
    with test_tabs {
  set_time_limit(3m)
  play(() => {
    (id, olga, _) = at_paper_count(with_thirteen_on_paper)
    tab = olga.open_tab("/elections/{id}/paper-count")
    fill_in_nurses(tab)
    if each(false, true) {
      tab.click("Save sheet")
      tab.click("Correct sheet 1")
      tab.click("Repeat Nina below line 3")
    }

    press_unanswered(tab, "Save sheet", lost_requests)
    controls =
      tab.bounding_boxes(css("dialog :is(button, input, select):not(footer *, #notices *)"))
    handles = tab.bounding_boxes(css("dialog li button:not(.mention button)"))
    drag_blindly(tab, handles[0], handles[2])
    for control in controls.reversed() {
      drag_blindly(tab, control, control)
      for key in ["t", "arrowdown", "enter"] {
        if tab.count(css("dialog :focus:not(footer *)")) > 0 { tab.press(key) }
      }
    }

    names = names_on(tab).map(name => Text(name.cut(' ').0))
    list = tab.value("Its list").to_int() else panic("a list is chosen")
    tab.set_network(:ok)
    expect becomes_true(30s, () => tab.count(role(:dialog)) == 0)
    expect listed(olga, id) == [(1, sheet_for(Size(list), names.map(name => name[..])))]
  })
}

fn cancel_when_allowed(tab: BrowserTab) {
  expect becomes_true(30s, () => tab.count(role(:dialog)) == 0 or tab.is_enabled("Cancel"))
  if tab.count(role(:dialog)) > 0 { tab.click("Cancel") }
}

test "a slow save says which sheet it was, and leaves the next sheet's dialog alone"
    with test_tabs {
  play(() => {
    (id, olga, _) = at_paper_count(with_thirteen_on_paper)
    are_new = each(false, true)
    if not are_new {
      for _ in 0..2 { _ = olga.send(Server.sheets.enter(id, unchanged(0))) }
    }

    tab = olga.open_tab("/elections/{id}/paper-count")
    if are_new { fill_in_nurses(tab) } else { tab.click("Correct sheet 1") }
    tab.click("Remove Nina from line 3")
    save_slowly(tab)
    cancel_when_allowed(tab)
    if are_new { fill_in_nurses(tab) } else { tab.click("Correct sheet 2") }
    tab.click("Remove Nora from line 1")
    told = if are_new { "That's sheet" } else { "Saved sheet" }
    expect becomes_true(30s, () => tab.is_visible("{told} 1."))
    wait(10s)
    expect names_on(tab) == ["Nils", "Nina"]
    tab.click("Save sheet")
    expect tab.is_visible("{told} 2.")
    expect listed(olga, id)
      == [(2, sheet_for(0, ["Nils", "Nina"])), (1, sheet_for(0, ["Nora", "Nils"]))]
  })
}

type WayOut = cancel | escape | click_outside | back_and_forward

test "however an officer tries to leave a save, and whenever, its reply leaves a later dialog alone"
    with test_tabs {
  set_time_limit(3m)
  play(() => {
    (id, olga, _) = at_paper_count(with_thirteen_on_paper)
    tab = olga.open_tab("/elections/{id}/roll")
    tab.click("Paper count")
    patience = each(0s, 31s)
    for done, way in WayOut.all {
      fill_in_nurses(tab)
      press_unanswered(tab, "Save sheet")
      wait(patience)
      match way {
        :cancel => if tab.is_enabled("Cancel") { tab.click("Cancel") }
        :escape => for _ in 0..3 { tab.press("escape") }
        :click_outside => {
          tab.point_at(role(:dialog), -20.0, 20.0)
          tab.pointer_down()
          tab.pointer_up()
        }
        :back_and_forward => {
          tab.back()
          tab.forward()
        }
      }

      has_left = tab.count(role(:dialog)) == 0
      if has_left { fill_in(tab, "Technicians", ["Tom"]) }
      reconnect(tab, and_wait: 30s)
      expect listed(olga, id).size == done + 1
      expect names_on(tab) == if has_left { ["Tom"] } else { [] }
      if has_left { tab.click("Cancel") }
    }
  })
}

// ## After a lost reply

test "a sheet whose reply is lost is saved once, and another just like it is saved too"
    with test_tabs {
  play(() => {
    (id, olga, _) = at_paper_count()
    tab = olga.open_tab("/elections/{id}/paper-count")
    fill_in(tab, "Nurses", ["Tom"])
    is_given_up = each(false, true)
    if is_given_up {
      press_in_vain(tab, "Save sheet")
      tab.click("Save sheet")
    } else {
      press_unanswered(tab, "Save sheet", :lost_reply(1))
      wait(1m)
    }

    expect listed(olga, id) == [(1, sheet_for(0, ["Tom"]))]

    fill_in(tab, "Nurses", ["Tom"])
    tab.click("Save sheet")
    expect numbers_in(olga, id, Query {}) == [2, 1]
  })
}

test "after a lost reply, the same dialog gives one sheet, and a new dialog gives another"
    with test_tabs {
  play(() => {
    (id, olga, _) = at_paper_count(with_thirteen_on_paper)
    tab = olga.open_tab("/elections/{id}/paper-count")
    fill_in_nurses(tab)
    press_unanswered(tab, "Save sheet")
    expect becomes_true(1m, () => tab.is_visible(unsure))
    expect tab.is_focused("Save sheet")
    tab.set_network(:ok)
    if each(true, false) {
      tab.click("Save sheet")
      expect tab.is_visible("That's sheet 1.") and listed(olga, id) == [(1, unchanged(0))]
    } else {
      tab.click("Cancel")
      fill_in_nurses(tab)
      tab.click("Save sheet")
      expect tab.is_visible("That's sheet 2.")
      expect listed(olga, id) == [(2, unchanged(0)), (1, unchanged(0))]
    }
  })
}

type Sequel = same_again | changed_again | paper_alike | paper_unlike

test "whatever follows a failed save, each paper gets at most one sheet, as it was reported"
    with test_tabs {
  set_time_limit(3m)
  play(() => {
    (id, olga, _) = at_paper_count(with_thirteen_on_paper)
    tab = olga.open_tab("/elections/{id}/paper-count")
    (outage, arrives) =
      each<(NetworkMode, Bool)>((lost_replies, true), (lost_requests, false), (:offline, false))

    var papers = List<Written>()
    for sequel in Sequel.all {
      fill_in_nurses(tab)
      press_in_vain(tab, "Save sheet", outage)
      if arrives { papers.push(unchanged(0)) }

      is_new_paper = sequel is :paper_alike | :paper_unlike
      if is_new_paper {
        tab.click("Cancel")
        fill_in_nurses(tab)
      }

      is_changed = sequel is :changed_again | :paper_unlike
      if is_changed { tab.click("Remove Nora from line 1") }
      tab.click("Save sheet")
      if arrives and sequel is :changed_again {
        expect tab.has_text(role(:alert), "already saved as sheet {papers.size}")
        tab.click("Cancel")
      } else {
        if is_new_paper or not arrives {
          papers.push(if is_changed { sheet_for(0, ["Nils", "Nina"]) } else { unchanged(0) })
        }

        expect tab.is_visible("That's sheet {papers.size}.")
      }

      expect listed(olga, id).reversed().map(((_, written)) => written) == papers
      wait(10s)
    }
  })
}

test "a sheet that was deleted after its reply was lost is entered anew" with test_tabs {
  play(() => {
    (id, olga, omar) = at_paper_count(with_thirteen_on_paper)
    tab = olga.open_tab("/elections/{id}/paper-count")
    fill_in_nurses(tab)
    press_in_vain(tab, "Save sheet")
    omar.send(Server.sheets.delete(id, 1, Seen.of(0)))
    tab.click("Save sheet")
    expect tab.is_visible("That's sheet 2.") and listed(olga, id) == [(2, unchanged(0))]
  })
}
