import test_tabs { css, in_row }
import server/scenarios { TestClient, anonymous, becomes_true, checkpoint }
import ./account { email_of, joined, mailed_code, signed_in }
import ./main { play }
import ./people
import ./reset
import ../share/roles { Role }
import ./recipes

// Returns someone whom the admin has invited, and their account's id.
pub fn invited(name: Str, role: Role = :taster) -> (TestClient, Text) {
  (admin, since) = (signed_in("admin"), checkpoint())
  admin.send(Server.people.invite(name, email_of(name), role))
  anonymous().send(Server.reset.set_password(mailed_code(name, since), "a-password"))
  (signed_in(name), id_of(admin, name))
}

fn id_of(staff: TestClient, name: Str) -> Text {
  everyone = staff.send(Server.people.list())
  copy (everyone.first_where(it => it.email == email_of(name)) else panic("not listed")).id
}

test "the head cook invites someone as a cook, demotes them, and disables them"
    with scenarios, test_tabs {
  play(() => {
    (office, since) = (signed_in("admin").open_tab("/"), checkpoint())
    office.click("People")
    office.click("Invite someone")
    office.type("Their name", "ann")
    office.type("Their email", "ann@example.com")
    office.type("Their role", "cook")
    office.click("Send the invitation")
    anonymous().send(Server.reset.set_password(mailed_code("ann", since), "a-password"))

    ann = signed_in("ann")
    expect ann.send(Server.people.list()).size == 2
    office.click("Change ann@example.com")
    office.click("Make taster")
    expect ann.send(Server.people.list()) fails e and e.kind is :forbidden
    office.click("Change ann@example.com")
    office.click("Disable")
    expect ann.send(Server.people.list()) fails e and e.kind is :signed_out
  })
}

test "a cook can't give a role, or change their equals or the head cook" with scenarios {
  play(() => {
    ((ann, _), _) = (invited("ann", :cook), invited("bo", :cook))
    inviting = Server.people.invite("cy", "cy@example.com", :cook)
    expect ann.send(inviting) fails e and e.kind is :forbidden
    for person in ann.send(Server.people.list()) {
      expect ann.send(Server.people.set_disabled(person.id, true)) fails e and e.kind is :forbidden
    }
  })
}

test "a head cook can disable another, even the first, but not themselves" with scenarios {
  play(() => {
    ((ann, ann_id), first) = (invited("ann", :head_cook), signed_in("admin"))
    ann.send(Server.people.set_disabled(id_of(ann, "admin"), true))
    expect first.send(Server.people.list()) fails e and e.kind is :signed_out
    expect ann.send(Server.people.set_disabled(ann_id, true)) fails e and e.kind is :forbidden
  })
}

test "a newcomer waits outside until a cook lets them in" with scenarios, test_tabs {
  play(() => {
    ((cook, _), ola) = (invited("Halina", :cook), joined("Ola"))
    tab = ola.open_tab("/")
    expect tab.is_visible("You're nearly in")
    expect ola.send(Server.recipes.list()) fails e and e.kind is :forbidden
    expect ola.send(Server.people.let_in(id_of(cook, "Ola"))) fails e and e.kind is :forbidden

    office = cook.open_tab("/")
    expect office.screen().contains("1 person is waiting to be let in.")
    office.click("See who")
    office.click("Let Ola in")
    expect office.is_visible(in_row("Ola", css("td", text: "Taster")))
    expect becomes_true(20s, () => tab.is_visible("On the table"))
  })
}

test "a late Let in doesn't demote someone who has become a cook" with scenarios {
  play(() => {
    (halina, id) = invited("Halina", :cook)
    signed_in("admin").send(Server.people.let_in(id))
    expect halina.send(Server.account.me()).role is :cook
  })
}
