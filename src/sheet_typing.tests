// Typing a name in a sheet's dialog.
import test_tabs { BrowserTab, css, role }
import unicode
import server/scenarios
import ../share/ballot { Ballot, Vote }
import ../share/election { CandidateList, Contest }
import ./main { play }
import ./samples { at_paper_count, committee, list_of, with_thirteen_on_paper }
import ./sheet_dialog { fill_in, names_on }
import ./sheets { listed }

with scenarios

// Opens a new blank sheet, in an election whose two lists offer these names.
fn blank_sheet_for(nurses: [Str], technicians: [Str]) -> BrowserTab {
  lists: List<CandidateList> = [
    list_of("Nurses", "NUR", nurses),
    list_of("Technicians", "TEC", technicians),
  ]
  (id, olga, _) = at_paper_count(with_thirteen_on_paper, Contest { ..committee(), lists })
  tab = olga.open_tab("/elections/{id}/paper-count")
  fill_in(tab, "No list", [])
  tab
}

fn suggested(tab: BrowserTab) -> List<Text> { tab.texts(css("[role=listbox] [role=option]")) }

// Types a name and presses Enter. Returns whom that added, and takes them off the sheet again.
fn entered_by(tab: BrowserTab, typed: Str) -> Text? {
  tab.type("Next name", typed)
  tab.press("enter")
  name = copy try names_on(tab).first()
  expect tab.value("Next name") == ""
  tab.click(css("dialog .mention button[title=Remove]"))
  name
}

fn with_two_meiers() -> BrowserTab {
  blank_sheet_for(["Johanna Meier", "Irene Roth", "Nina"], ["Anna Meier ", "René Roth", "Theo"])
}

test "Enter takes a whole name before a part of another" with test_tabs {
  play(() => {
    tab = with_two_meiers()
    expect entered_by(tab, "Anna Meier") == "Anna Meier"
    expect entered_by(tab, " anna  MEIER") == "Anna Meier"
    expect entered_by(tab, "Rene Roth") == "René Roth"
    expect entered_by(tab, "Joh") == "Johanna Meier"
  })
}

test "Enter leaves a part of two names for the officer to pick, by mouse or by keyboard"
    with test_tabs {
  play(() => {
    tab = with_two_meiers()
    for at, (list, name) in [("NUR", "Johanna Meier"), ("TEC", "Anna Meier")] {
      for is_by_mouse in [true, false] {
        expect entered_by(tab, "Meier") is none and tab.value("Next name") == "Meier"
        expect suggested(tab) == ["NUR Johanna Meier", "TEC Anna Meier"]
        if is_by_mouse {
          tab.click(role(:option, "{list} {name}"))
        } else {
          for _ in 0..=at { tab.press("arrowdown") }
          tab.press("enter")
        }

        expect names_on(tab) == [name] and tab.value("Next name") == ""
        tab.click(css("dialog .mention button[title=Remove]"))
      }
    }
  })
}

test "Enter tells apart two names that differ in an accent, and doesn't guess at a third"
    with test_tabs {
  play(() => {
    tab = blank_sheet_for(["René Roth"], ["Rene Roth"])
    expect entered_by(tab, "René Roth") == "René Roth"
    expect entered_by(tab, "Rene Roth") == "Rene Roth"
    expect entered_by(tab, "Renè Roth") is none
    expect suggested(tab) == ["NUR René Roth", "TEC Rene Roth"]
  })
}

// Each of these is a part of another, or differs from one just in its accents.
const alike: List<Text> = [
  "Johanna Meier",
  "Anna Meier ",
  "Ann\u{200b}a",
  "Anna Meiér",
  "Irene\u{a0}Roth",
  "René  Roth",
  "Rene\u{300} Roth",
  "Işık Strauß",
  "Işık Strauss-Roth",
]

fn ways_to_type(name: Str) -> List<Text> {
  plain = unicode.words(name.replace("\u{200b}", "")).join(" ")
  [
    Text(name),
    unicode.upper(plain),
    unicode.nfc(plain.replace(" ", "")),
    unicode.nfd(" {plain.replace(" ", " \u{ad} ")}\u{200b}"),
    plain,
  ]
}

test "a candidate's whole name enters that candidate, however it's typed and whoever else stands"
    with test_tabs {
  set_time_limit(3m)
  play(() => {
    names = if each(false, true) { alike.reversed() } else { copy alike }
    lists = List.filled_by(3, at => {
      list_of("Union {at}", "U{at}", names[at * 3..at * 3 + 3].map(name => name[..]))
    })

    (id, olga, _) = at_paper_count(with_thirteen_on_paper, Contest { ..committee(), lists })
    tab = olga.open_tab("/elections/{id}/paper-count")
    var meant = List<Vote>()
    fill_in(tab, "No list", [])
    for at, name in names {
      for typed in ways_to_type(name) {
        tab.type("Next name", typed)
        tab.press("enter")
        meant.push(Vote { list: at / 3, place: at % 3 })
        expect names_on(tab).size == meant.size
      }
    }

    tab.click("Save sheet")
    expect listed(olga, id) == [(1, :marked(Ballot { list: none, votes: meant }))]
  })
}

test "a suggestion isn't picked if the pointer only passed over it, or if its list was closed"
    with test_tabs {
  play(() => {
    tab = with_two_meiers()
    tab.type("Next name", "Anna Meier")
    if each(true, false) {
      tab.hover(role(:option, "NUR Johanna Meier"))
    } else {
      for key in ["arrowdown", "arrowdown", "escape"] { tab.press(key) }
    }

    tab.press("enter")
    expect names_on(tab) == ["Anna Meier"]
  })
}
