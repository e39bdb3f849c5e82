// The small election in README.md, step by step.
import test_tabs { BrowserTab, css, open_tab }
import server/scenarios { wait }
import ./account { join_by_form, sign_in_by_form }
import ./main { play }

with scenarios

fn press(tab: BrowserTab, buttons: [Str]) {
  for button in buttons { tab.click(button) }
}

fn add_list(tab: BrowserTab, association: Str, short_name: Str, names: [Str]) {
  tab.click("Add a list")
  tab.type("Association", association)
  tab.type("Short name", short_name)
  for at, name in names {
    if at > 0 { tab.click("Add a candidate") }
    tab.type("Name {at + 1}", name)
  }

  tab.click("Save list")
}

test "the small election in README.md runs as it's shown" with test_tabs {
  play(() => {
    you = open_tab("/")
    sign_in_by_form(you, "admin", "a-password")
    you.click("New election")
    you.type("Title", "Committee")
    you.type("Seats to fill", "3")
    you.click("Create")
    add_list(you, "Nurses", "NUR", ["Nora", "Nils", "Nina"])
    add_list(you, "Technicians", "TEC", ["Tom", "Tess", "Theo"])

    press(you, ["Roll", "Add voters"])
    you.type("Email addresses", "admin@example.com, ann@example.com")
    press(you, ["Add to the roll", "Overview", "Open voting"])
    you.type("Closing day", "2027-03-02")
    you.click("Open it now")

    press(you, ["My ballot", "Start from NUR", "Strike Nina on line 3", "Double Nora"])
    press(you, ["Review and cast", "Cast my ballot"])

    ann = open_tab("/", browser: "private")
    join_by_form(ann, "ann")
    press(ann, ["Vote now", "Start from TEC", "Strike Tess on line 2", "Strike Theo on line 3"])
    press(ann, ["Add Nora", "Review and cast", "Cast my ballot"])

    wait(2s)
    press(you, ["Overview", "Close voting now", "Close and count"])
    expect you.texts(css(".list-votes td:nth-child(5)")) == ["4", "2"]
    expect you.texts(css(".score strong")) == ["3", "1", "0", "1", "0", "0"]
    expect you.texts(css(".delegates span")) == ["Nurses, 2 seats", "Technicians, 1 seat"]
    expect you.texts(css(".delegates dd")) == ["Nora", "Nils", "Tom"]
  })
}
