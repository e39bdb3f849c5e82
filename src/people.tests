import test_tabs { css, open_tab }
import server/password_reset
import server/rules
import server/saved_state
import server/scenarios {
  TestClient, anonymous, checkpoint, run_command, send_sigterm, start, wait,
}
import ./account { joined, mailed_code, post_join_with_code, signed_in }
import ./main { play }
import ./outages { press_in_vain }
import ./people
import ./reset
import ./roles { Role }
import ./samples { ballot_for, casting, friday, opened }
import ./state

// Returns someone who has joined and been given this role, and their account's id.
pub fn appointed(name: Str, role: Role = :member) -> (TestClient, Text) {
  (admin, client) = (signed_in("admin"), joined(name))
  id = id_of(admin, name)
  if role is not :member { admin.send(Server.people.set_role(id, role)) }
  (client, id)
}

pub fn id_of(staff: TestClient, name: Str) -> Text {
  everyone = staff.send(Server.people.list())
  copy (everyone.first_where(it => it.email == "{name}@example.com") else panic("not listed")).id
}

test "an admin makes someone an officer, demotes them, and disables them"
    with scenarios, test_tabs {
  play(() => {
    (ann, office) = (joined("ann"), signed_in("admin").open_tab("/account"))
    office.click("People")
    office.click("Make ann@example.com officer")
    expect ann.send(Server.people.list()).size == 2
    office.click("Make ann@example.com member")
    expect ann.send(Server.people.list()) fails e and e.kind is :forbidden
    office.click("Disable ann@example.com")
    expect ann.send(Server.people.list()) fails e and e.kind is :signed_out
  })
}

test "officers can't give a role, or disable anyone" with scenarios {
  play(() => {
    ((ann, _), _, _) = (appointed("ann", :officer), appointed("bo", :officer), appointed("di"))
    for person in ann.send(Server.people.list()) {
      expect ann.send(Server.people.set_role(person.id, :officer)) fails e and e.kind is :forbidden
      expect ann.send(Server.people.set_disabled(person.id, true)) fails e and e.kind is :forbidden
    }
  })
}

test "an admin can disable another, even the first, but not themselves" with scenarios {
  play(() => {
    ((ann, ann_id), first) = (appointed("ann", :admin), signed_in("admin"))
    ann.send(Server.people.set_disabled(id_of(ann, "admin"), true))
    expect first.send(Server.people.list()) fails e and e.kind is :signed_out
    expect ann.send(Server.people.set_disabled(ann_id, true)) fails e and e.kind is :forbidden
  })
}

// ## Invitations, which only an earlier version could send

test "nobody can invite anyone, on the page or by a direct call" with scenarios, test_tabs {
  play(() => {
    (staff, _) = appointed("olga", each(:officer, :admin))
    tab = staff.open_tab("/people")
    expect tab.is_visible("olga@example.com") and not tab.is_visible("Invite someone")
    inviting = `{"name": "Eve", "email": "eve@example.com", "role": "member"}`
    expect staff.post("/_calls/people/invite", inviting).text_at("kind") == "out_of_date"
    expect staff.send(Server.people.list()).size == 2
  })
}

// A program that saves an invitation for Eve in the server's store. The server then mails it.
pub fn earlier_version(_name: Str) -> u8 {
  save_invitation() catch _ { return 1 }
  0
}

fn save_invitation() {
  var opened_store = database.open(state.store_options)
  operator = opened_store.operator()
  with saved_state.Store = edit opened_store {
    database.change(rules.no_caller(), (db, tx) => {
      eve = password_reset.invite(edit tx, "eve@example.com", members.allowed_by_app(), database)
      tx.act_for(operator, eve.id)  // Only she or an officer may save her name.
      db.names.put(eve.id, "Eve")
      db.addresses.put(eve.id, eve.name)
    })
  }
}

// Returns the code in her link.
pub fn invite_eve() -> Text {
  send_sigterm()
  expect run_command("", program: "earlier").exit_code == 0
  since = checkpoint()
  start([])
  mailed_code("eve", since)
}

test "someone whose invitation has expired has no account, and joins once it's deleted"
    with scenarios, test_tabs {
  play(() => {
    code = invite_eve()
    wait(24h * 8)
    expect anonymous().send(Server.reset.set_password(code, "a-password")) fails _

    expect post_join_with_code("eve").contains("If it has expired, ask an officer to delete it")

    (olga, _) = appointed("olga", :officer)
    id = opened(olga, ["eve"], closes_at: friday() + 24h * 7)
    tab = olga.open_tab("/elections/{id}/roll")
    expect tab.texts(css("tbody .status")) == ["No account yet"]

    tab.click("People")
    tab.click("Delete eve@example.com")
    joined("eve").send(casting(id, ballot_for(0, [])))
    tab.visit("/elections/{id}/roll")
    expect tab.texts(css("tbody .status")) == ["Voted"]
  })
}

test "an invitation can still be accepted, and can't be deleted after that"
    with scenarios, test_tabs {
  play(() => {
    (code, admin) = (invite_eve(), signed_in("admin"))
    tab = admin.open_tab("/elections/{opened(admin, ["eve"])}/roll")
    expect tab.texts(css("tbody .status")) == ["No account yet"]

    anonymous().send(Server.reset.set_password(code, "a-password"))
    tab.reload()
    expect tab.texts(css("tbody .status")) == ["Hasn't voted"]
    expect admin.post_call(Server.people.withdraw(id_of(admin, "eve"))).status() == 409
  })
}

test "a change to an account whose reply was lost, and which has been undone, is made again"
    with scenarios, test_tabs {
  play(() => {
    (admin, (_, id)) = (signed_in("admin"), appointed("ann", :officer))
    tab = admin.open_tab("/people")
    button = each("Disable ann@example.com", "Make ann@example.com member")
    for is_lost in [true, false] {
      admin.send(Server.people.set_disabled(id, false))
      admin.send(Server.people.set_role(id, :officer))
      wait(10s)
      if is_lost {
        press_in_vain(tab, button)
      } else {
        tab.click(button)
        wait(1m)
      }

      // The page may stop a press once, if it says so.
      if tab.screen().contains("this one wasn't sent") { tab.click(button) }
      everyone = admin.send(Server.people.list())
      expect everyone.any(it => it.id == id and (it.is_disabled or it.role is :member))
    }
  })
}
