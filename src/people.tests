import tasks
import test_tabs { css, in_row }
import server/scenarios { TestClient, anonymous, becomes_true, checkpoint }
import ./account { email_of, mailed_code, signed_in }
import ./main { play }
import ./people
import ./reset
import ../share/roles { Role }
import ./recipes

// Returns someone whom the admin has invited, and their account's id.
pub fn invited(name: Str, role: Role = :taster) -> (TestClient, Text) {
  (id, code) = send_invitation(signed_in("admin"), name, role: role)
  accept(code)
  (signed_in(name), id)
}

// Returns their account's id, and the code in the link that they're mailed.
pub fn send_invitation(staff: TestClient, name: Str, role: Role = :taster) -> (Text, Text) {
  since = checkpoint()
  staff.send(Server.people.invite(name, email_of(name), role))
  (id_of(staff, name), mailed_code(name, since))
}

pub fn accept(code: Str) {
  anonymous().send(Server.reset.set_password(code, "a-password"))
}

pub fn id_of(staff: TestClient, name: Str) -> Text {
  everyone = staff.send(Server.people.list())
  copy (everyone.first_where(it => it.email == email_of(name)) else panic("not listed")).id
}

test "the head cook invites someone as a cook, demotes them, and disables them"
    with scenarios, test_tabs {
  play(() => {
    (office, since) = (signed_in("admin").open_tab("/"), checkpoint())
    office.click("People")
    office.click("Invite someone")
    office.type("Their name", "ann")
    office.type("Their email", "ann@example.com")
    office.type("Their role", "cook")
    office.click("Send the invitation")
    anonymous().send(Server.reset.set_password(mailed_code("ann", since), "a-password"))

    ann = signed_in("ann")
    expect ann.send(Server.people.list()).size == 2
    office.click("Change ann@example.com")
    office.click("Make taster")
    expect ann.send(Server.people.list()) fails e and e.kind is :forbidden
    office.click("Change ann@example.com")
    office.click("Disable")
    expect ann.send(Server.people.list()) fails e and e.kind is :signed_out
  })
}

test "a cook can't give a role, or change their equals or the head cook" with scenarios {
  play(() => {
    ((ann, _), _) = (invited("ann", :cook), invited("bo", :cook))
    inviting = Server.people.invite("cy", "cy@example.com", :cook)
    expect ann.send(inviting) fails e and e.kind is :forbidden
    for person in ann.send(Server.people.list()) {
      expect ann.send(Server.people.set_disabled(person.id, true)) fails e and e.kind is :forbidden
    }
  })
}

test "a head cook can disable another, even the first, but not themselves" with scenarios {
  play(() => {
    ((ann, ann_id), first) = (invited("ann", :head_cook), signed_in("admin"))
    _ = ann.send(Server.people.set_disabled(id_of(ann, "admin"), true))
    expect first.send(Server.people.list()) fails e and e.kind is :signed_out
    expect ann.send(Server.people.set_disabled(ann_id, true)) fails e and e.kind is :forbidden
  })
}

test "a newcomer waits outside until a cook lets them in" with scenarios, test_tabs {
  play(() => {
    ((cook, _), (ola, _)) = (invited("Halina", :cook), invited("Ola", :newcomer))
    tab = ola.open_tab("/")
    expect tab.is_visible("You're nearly in")
    expect ola.send(Server.recipes.list()) fails e and e.kind is :forbidden
    expect ola.send(Server.people.let_in(id_of(cook, "Ola"))) fails e and e.kind is :forbidden

    office = cook.open_tab("/")
    expect office.screen().contains("1 person is waiting to be let in.")
    office.click("See who")
    office.click("Let Ola in")
    expect office.is_visible(in_row("Ola", css("td", text: "Taster")))
    expect becomes_true(20s, () => tab.is_visible("On the table"))
  })
}

test "a late Let in doesn't demote someone who has become a cook" with scenarios {
  play(() => {
    (halina, id) = invited("Halina", :cook)
    signed_in("admin").send(Server.people.let_in(id))
    expect halina.send(Server.account.me()).role is :cook
  })
}

test "each person is offered just the accounts that they may change" with scenarios {
  play(() => {
    _ = (
      invited("Mal", :newcomer),
      invited("Ola"),
      invited("Jan", :cook),
      invited("Ewa", :head_cook),
    )
    (cook, _) = invited("Halina", :cook)
    for (staff, names) in [(cook, "Mal Ola"), (signed_in("admin"), "Ewa Halina Jan Mal Ola")] {
      offered = staff.send(Server.people.list()).filter(it => it.may_change)
      expect offered.map(it => it.name).sorted().join(" ") == names
    }
  })
}

test "someone who is disabled can't sign in until they're enabled" with scenarios {
  play(() => {
    (admin, (_, id)) = (signed_in("admin"), invited("Ola"))
    _ = admin.send(Server.people.set_disabled(id, true))
    expect anonymous().send(Server.account.sign_in(email_of("Ola"), "a-password")) fails e
      and e.kind is :forbidden
    _ = admin.send(Server.people.set_disabled(id, false))
    expect signed_in("Ola").send(Server.account.me()).role is :taster
  })
}

test "when two head cooks remove each other at once, one of them is left" with scenarios {
  play(() => {
    ((ewa, ewa_id), admin) = (invited("Ewa", :head_cook), signed_in("admin"))
    (heads, others) = ([admin, ewa], [ewa_id, id_of(ewa, "admin")])
    is_disabling = each(true, false)
    simulate(only: [], () => {
      _ = tasks.map_index(2, i => {
        if is_disabling {
          return heads[i].post_call(Server.people.set_disabled(others[i], true))
        }

        heads[i].post_call(Server.people.set_role(others[i], :taster))
      })

      expect heads.count(head => head.post_call(Server.people.list()).status() == 200) == 1
    })
  })
}
