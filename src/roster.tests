// The cook's list of who has tasted.
import calls { Edit }
import test_tabs { BrowserTab, css }
import server/scenarios { wait }
import ../share/results { card }
import ./account
import ./cards
import ./kitchen { serve_ola }
import ./main { play }
import ./people { accept, invited, send_invitation }

with scenarios, test_tabs

// Returns "Handed in" and "Still to taste", once the tab has heard of the last change.
fn lists(tab: BrowserTab) -> (List<Text>, List<Text>) {
  wait(10s)
  (tab.texts(css(".handed-in li")), tab.texts(css(".waited-for li")))
}

// Adds a taster whose address starts with `mailbox`, and returns their id.
fn taster_called(name: Str, mailbox: Str) -> Text {
  (taster, id) = invited(mailbox)
  _ = taster.send(Server.account.rename(Edit.of(Text(mailbox), Text(name))))
  id
}

test "people whose names read alike have their addresses, and invitees are left out" {
  play(() => {
    (cook, ola, id) = serve_ola()
    ola.send(Server.cards.hand_in(id, card(5)))
    other_id = taster_called("ola", "ola.k")
    _ = invited("Jan")
    (_, ewas_code) = send_invitation(cook, "Ewa")
    tab = cook.open_tab("/batches/{id}")
    expect lists(tab)
      == (["Ola (ola@example.com)"], ["Head cook", "ola (ola.k@example.com)", "Jan"])

    olas_tab = ola.open_tab("/batches/{id}")
    expect lists(olas_tab) == ([], []) and not olas_tab.received_text().contains("ola.k@")

    accept(ewas_code)
    expect lists(tab).1 == ["Head cook", "ola (ola.k@example.com)", "Jan", "Ewa"]
    _ = cook.send(Server.people.set_disabled(other_id, true))
    expect lists(tab) == (["Ola"], ["Head cook", "Jan", "Ewa"])
  })
}

test "names on the list read alike by the rule for recipes' names" {
  play(() => {
    (cook, _, id) = serve_ola()
    for i, name in [
      "Ola K",
      " OLA  k",
      "Ola\u{a0}K\u{200b}",
      "OlaK",
      "Żaneta",
      "żaneta",
      "Zaneta",
    ] {
      _ = taster_called(name, "t{i}")
    }

    expect cook.send(Server.cards.roster(id)).filter_map(seat => seat.email)
      == [0, 1, 2, 4, 5].map(i => "t{i}@example.com")
  })
}

test "only a namesake who is on the list brings out an address" {
  play(() => {
    (cook, ola, id) = serve_ola()
    cook.send(Server.people.invite("Ola", "invited@example.com", :taster))
    _ = cook.send(Server.people.set_role(taster_called("Ola", "waiting"), :newcomer))
    tab = cook.open_tab("/batches/{id}")
    expect lists(tab) == ([], ["Head cook", "Ola"])

    // Her card keeps her on the list after she's disabled.
    ola.send(Server.cards.hand_in(id, card(5)))
    _ = cook.send(Server.people.set_disabled(people.id_of(cook, "Ola"), true))
    _ = taster_called("Ola", "ola.k")
    expect lists(tab) == (["Ola (ola@example.com)"], ["Head cook", "Ola (ola.k@example.com)"])
  })
}
