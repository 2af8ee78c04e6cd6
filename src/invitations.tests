// Withdrawing an invitation, sending it again, and what becomes of it when its owner leaves.
import tasks
import test_tabs { css }
import server/scenarios { TestClient, anonymous, checkpoint, consistently, kill, start, wait }
import ../share/roles { Role }
import ./account { email_of, signed_in }
import ./main { play }
import ./people { accept, invited, send_invitation }
import ./reset

with scenarios

// The names of those who haven't accepted yet, in the order that they were first invited.
fn still_invited(staff: TestClient) -> List<Text> {
  staff.send(Server.people.list()).filter(it => it.is_invited).map(it => it.name)
}

test "withdrawing an invitation ends its link, and frees its address" with test_tabs {
  play(() => {
    (cook, _) = invited("Halina", :cook)
    (_, code) = send_invitation(cook, "Ola")
    office = cook.open_tab("/people")
    office.click("Change ola@example.com")
    office.click("Withdraw the invitation")
    expect not office.screen().contains("ola@example.com")
    expect accept(code) fails e and e.kind is :invalid
    expect anonymous().send(Server.account.sign_in("ola@example.com", "a-password")) fails _
    expect invited("Ola").0.send(Server.account.me()).role is :taster
  })
}

test "a late Withdraw doesn't remove someone who has accepted, or their name" {
  play(() => {
    (ola, id) = invited("Ola")
    expect signed_in("admin").send(Server.people.withdraw(id)) fails e and e.code == "in_use"
    expect ola.send(Server.account.me()) == account.Me { name: "Ola", role: :taster }
  })
}

test "when an invitation is accepted and withdrawn at once, just one of those happens" {
  play(() => {
    admin = signed_in("admin")
    (id, code) = send_invitation(admin, "Ola")
    simulate(only: [], () => {
      replies = tasks.map_index(2, i => {
        if i == 0 {
          return anonymous().post_call(Server.reset.set_password(code, "a-password"))
        }

        admin.post_call(Server.people.withdraw(id))
      })

      is_accepted = replies[0].status() < 300
      expect is_accepted != (replies[1].status() < 300)
      expect admin.send(Server.people.list()).count(it => it.name == "Ola") == Int(is_accepted)
    })
  })
}

test "inviting someone again ends their first link" {
  play(() => {
    admin = signed_in("admin")
    (_, first) = send_invitation(admin, "Ola")
    (_, second) = send_invitation(admin, "Ola", role: :cook)
    expect accept(first) fails e and e.kind is :invalid
    accept(second)
    expect signed_in("Ola").send(Server.account.me()).role is :cook
  })
}

test "a cook can't withdraw or replace the invitation of another cook" {
  play(() => {
    (cook, _) = invited("Halina", :cook)
    (id, code) = send_invitation(signed_in("admin"), "Jan", role: :cook)
    expect cook.send(Server.people.withdraw(id)) fails e and e.kind is :forbidden
    expect cook.send(Server.people.invite("Mal", email_of("Jan"), :taster)) fails e
      and e.kind is :forbidden
    accept(code)
    expect signed_in("Jan").send(Server.account.me()) == account.Me { name: "Jan", role: :cook }
  })
}

test "a head cook who is disabled can't come back by an invitation that she sent" {
  play(() => {
    (admin, (halina, halina_id)) = (signed_in("admin"), invited("Halina", :head_cook))
    (_, spares_code) = send_invitation(halina, "Spare", role: :head_cook)
    accept(send_invitation(halina, "Ola").1)
    (_, jans_code) = send_invitation(admin, "Jan")
    expect admin.send(Server.people.set_disabled(halina_id, true)) == 1

    expect accept(spares_code) fails e and e.kind is :invalid
    expect admin.send(Server.people.list()).map(it => it.name)
      == ["Head cook", "Halina", "Ola", "Jan"]
    since = checkpoint()
    anonymous().send(Server.reset.send_link(email_of("Spare")))
    expect consistently(20s, () => since.outgoing_calls("MAIL").is_empty())
    expect signed_in("Ola").send(Server.account.me()).role is :taster
    accept(jans_code)

    expect admin.send(Server.people.set_disabled(halina_id, false)) == 0
    expect accept(spares_code) fails e and e.kind is :invalid
    accept(send_invitation(admin, "Spare").1)
    expect signed_in("Spare").send(Server.account.me()).role is :taster
  })
}

test "each demotion ends the invitations that the new role couldn't send, even after a restart" {
  play(() => {
    (admin, (halina, halina_id)) = (signed_in("admin"), invited("Halina", :head_cook))
    (_, adas_code) = send_invitation(halina, "Ada", role: :cook)
    (_, barteks_code) = send_invitation(halina, "Bartek")
    (celina_id, celinas_code) = send_invitation(halina, "Celina")
    _ = halina.send(Server.people.set_role(celina_id, :head_cook))
    kill()
    start([])

    expect admin.send(Server.people.set_role(halina_id, :cook)) == 2
    expect still_invited(admin) == ["Bartek"]
    expect admin.send(Server.people.set_role(halina_id, :taster)) == 1
    expect still_invited(admin) == []

    _ = admin.send(Server.people.set_role(halina_id, :head_cook))
    for code in [adas_code, barteks_code, celinas_code] {
      expect accept(code) fails e and e.kind is :invalid
    }
  })
}

test "an invitation that someone else has sent again outlasts its first sender" {
  play(() => {
    (admin, (marek, marek_id)) = (signed_in("admin"), invited("Marek", :cook))
    _ = send_invitation(marek, "Jan")
    (_, code) = send_invitation(admin, "Jan")
    expect admin.send(Server.people.set_disabled(marek_id, true)) == 0
    accept(code)
    expect signed_in("Jan").send(Server.account.me()).role is :taster
  })
}

test "the head cook is told how many invitations ended, if any did" with test_tabs {
  play(() => {
    (halina, _) = invited("Halina", :head_cook)
    for (name, role) in [("Ada", Role.cook), ("Bartek", :taster), ("Celina", :head_cook)] {
      _ = send_invitation(halina, name, role: role)
    }

    _ = invited("Marek", :cook)
    office = signed_in("admin").open_tab("/people")
    office.click("Change marek@example.com")
    office.click("Disable")
    expect office.is_visible("Disabled") and not office.screen().contains("ended")

    office.click("Change halina@example.com")
    office.click("Make cook")
    wait(1m)
    expect office.is_visible("2 invitations ended. Send them again if you need to.")
    expect not office.screen().contains("ada@") and office.screen().contains("bartek@")

    // The count survives a reply that's lost and asked for again.
    office.click("Change halina@example.com")
    office.set_network(:lost_reply(1))
    office.click("Disable")
    wait(1m)
    expect office.is_visible("1 invitation ended. Send it again if you need to.")
  })
}

test "when a head cook is disabled as her invitation is accepted, just one of those wins" {
  play(() => {
    (admin, (halina, halina_id)) = (signed_in("admin"), invited("Halina", :head_cook))
    (_, code) = send_invitation(halina, "Spare", role: :head_cook)
    simulate(only: [], () => {
      replies = tasks.map_index(2, i => {
        if i == 0 {
          return anonymous().post_call(Server.reset.set_password(code, "a-password"))
        }

        admin.post_call(Server.people.set_disabled(halina_id, true))
      })

      expect replies[0].status() < 500 and replies[1].status() == 200
      spares = admin.send(Server.people.list()).filter(it => it.name == "Spare")
      expect spares.map(it => it.is_invited) == if replies[0].status() < 300 { [false] } else { [] }
    })
  })
}

test "an invitation that's sent just as its sender is removed doesn't outlast her" {
  play(() => {
    (admin, (halina, halina_id)) = (signed_in("admin"), invited("Halina", :head_cook))
    is_disabling = each(true, false)
    simulate(only: [], () => {
      replies = tasks.map_index(2, i => {
        if i == 0 {
          return halina.post_call(Server.people.invite("Spare", email_of("Spare"), :head_cook))
        }

        if is_disabling {
          return admin.post_call(Server.people.set_disabled(halina_id, true))
        }

        admin.post_call(Server.people.set_role(halina_id, :cook))
      })

      expect replies[0].status() < 500 and replies[1].status() == 200
      expect still_invited(admin) == []
    })
  })
}

fn already_invited(role: Str) -> Text {
  "They're already invited as a {role}. Choose that role, or change it in the list first."
}

test "an invitation that would lower a role is refused, and changes nothing" with test_tabs {
  play(() => {
    (admin, (halina, halina_id)) = (signed_in("admin"), invited("Halina", :head_cook))
    (role, said) = each((Role.cook, "cook"), (Role.head_cook, "head cook"))
    (_, code) = send_invitation(admin, "Ada", role: role)
    (before, since, office) =
      (admin.send(Server.people.list()), checkpoint(), halina.open_tab("/people"))
    office.click("Invite someone")
    office.type("Their name", "Adela")
    office.type("Their email", "Ada@example.com")
    office.click("Send the invitation")
    expect office.texts(css(".field-error")) == [already_invited(said)]
    expect consistently(20s, () => since.outgoing_calls("MAIL").is_empty())
    expect admin.send(Server.people.list()) == before

    // It hasn't become Halina's.
    expect admin.send(Server.people.set_disabled(halina_id, true)) == 0
    accept(code)
    expect signed_in("Ada").send(Server.account.me()).role == role
  })
}

test "an invitation that would lower a role is refused for its name first" {
  play(() => {
    admin = signed_in("admin")
    _ = send_invitation(admin, "Ada", role: :cook)
    for (name, message) in [
      ("\u{202e}adA", Text("That name has hidden characters. Type it again.")),
      ("\u{ad}", "Enter a name of up to 100 characters."),
      ("Adela", already_invited("cook")),
    ] {
      expect admin.send(Server.people.invite(name, email_of("Ada"), :taster)) fails e
        and e.message == message
    }

    expect admin.send(Server.people.list())
        .filter(it => it.is_invited)
        .map(it => (it.name, it.role))
      == [("Ada", :cook)]
  })
}

test "an invitation that has expired still can't be lowered by sending it again" {
  play(() => {
    _ = send_invitation(signed_in("admin"), "Ada", role: :cook)
    wait(192h)
    expect signed_in("admin").send(Server.people.invite("Ada", email_of("Ada"), :taster)) fails e
      and e.message == already_invited("cook")
  })
}

test "an invitation can be sent again for the same role, a higher one, or one chosen in the list" {
  play(() => {
    admin = signed_in("admin")
    (id, first) = send_invitation(admin, "Ada", role: :cook)
    role: Role = each(:cook, :head_cook, :taster)
    if role is :taster { _ = admin.send(Server.people.set_role(id, :taster)) }
    (_, second) = send_invitation(admin, "Ada", role: role)
    expect accept(first) fails e and e.kind is :invalid
    accept(second)
    expect signed_in("Ada").send(Server.account.me()).role == role
  })
}

test "an invitee who is made a cook just as she's invited again as a taster ends up a cook" {
  play(() => {
    (admin, (halina, _)) = (signed_in("admin"), invited("Halina", :head_cook))
    (id, _) = send_invitation(admin, "Ada")
    simulate(only: [], () => {
      _ = tasks.map_index(2, i => {
        if i == 0 { return admin.post_call(Server.people.set_role(id, :cook)) }
        halina.post_call(Server.people.invite("Ada", email_of("Ada"), :taster))
      })

      expect admin.send(Server.people.list()).filter(it => it.id == id).map(it => it.role)
        == [:cook]
    })
  })
}
