import tasks
import test_tabs { css }
import server/scenarios { becomes_true, wait }
import ../share/results { card }
import ./account { signed_in }
import ./cards
import ./kitchen { add_pickles, add_soup, no_plan, open_batch, serve_ola }
import ./main { play }
import ./people { invited }

with scenarios

test "a cook opens a batch, and tasters find it but not what's different about it" with test_tabs {
  play(() => {
    cook = signed_in("admin")
    _ = add_soup(cook)
    (kitchen_tab, ola) = (cook.open_tab("/"), invited("Ola").0.open_tab("/"))
    expect ola.is_visible("Nothing to taste just now") and not ola.is_visible("New batch")

    kitchen_tab.click("New batch")
    kitchen_tab.click("Mushroom soup")
    kitchen_tab.type("Adjustment you're trying", "Make it thicker")
    kitchen_tab.type("Kitchen note", "A spoon more flour")
    kitchen_tab.click("Open batch 1 for tasting")
    expect kitchen_tab.is_visible("Trying: Make it thicker")

    kitchen_tab.click("Edit what's different")
    kitchen_tab.type("Kitchen note", "Two spoons more flour")
    kitchen_tab.click("Save")
    expect kitchen_tab.is_visible("Two spoons more flour")

    expect becomes_true(10s, () => ola.is_visible("Mushroom soup, batch 1"))
    ola.click("Mushroom soup, batch 1")
    expect not ola.received_text().contains("flour")
  })
}

test "each recipe numbers its own batches, and a deleted batch frees its number" with test_tabs {
  play(() => {
    cook = signed_in("admin")
    (soup, pickles) = (add_soup(cook), add_pickles(cook))
    _ = open_batch(cook, soup)
    tab = cook.open_tab("/batches/{open_batch(cook, soup)}")
    tab.click("Delete this batch")
    tab.click("Delete")
    expect tab.texts(css(".tile h2")) == ["Mushroom soup, batch 1"]

    _ = open_batch(cook, pickles)
    _ = open_batch(cook, soup)
    tab.reload()
    expect tab.texts(css(".tile h2"))
      == ["Mushroom soup, batch 2", "Dill pickles, batch 1", "Mushroom soup, batch 1"]
  })
}

test "two cooks who open batch 1 at the same moment get one batch" {
  play(() => {
    cooks = [signed_in("admin"), invited("Halina", :cook).0]
    opening = Server.batches.open(add_soup(cooks[0]), Seen.of(1), no_plan)
    replies = tasks.map_index(2, i => cooks[i].post_call(opening))
    expect replies.count(reply => reply.contains("Another cook has just opened")) == 1
    expect cooks[0].send(Server.batches.open_ones()).size == 1
  })
}

test "a taster can't open, change or delete a batch" {
  play(() => {
    (cook, (ola, _)) = (signed_in("admin"), invited("Ola"))
    soup = add_soup(cook)
    id = open_batch(cook, soup)
    expect ola.send(Server.batches.open(soup, Seen.of(2), no_plan)) fails e and e.kind is :forbidden
    expect ola.send(Server.batches.change_plan(id, Edit.of(no_plan, no_plan))) fails e
      and e.kind is :forbidden
    expect ola.send(Server.batches.delete(id, Seen.of(no_plan))) fails e and e.kind is :forbidden
  })
}

test "a cook whose screen is out of date can't overwrite another's note" {
  play(() => {
    cook = signed_in("admin")
    id = open_batch(cook, add_soup(cook))
    (first, second) = (Plan { ..no_plan, note: "More dill" }, Plan { ..no_plan, note: "Less" })
    _ = cook.send(Server.batches.change_plan(id, Edit.of(no_plan, first)))
    expect cook.send(Server.batches.change_plan(id, Edit.of(no_plan, second))) fails e
      and e.kind is :invalid
    expect cook.send(Server.batches.one(id)).batch.plan == first
  })
}

test "a batch that's deleted from the middle leaves a gap in the numbers" {
  play(() => {
    cook = signed_in("admin")
    soup = add_soup(cook)
    (first, _) = (open_batch(cook, soup), open_batch(cook, soup))
    cook.send(Server.batches.delete(first, Seen.of(no_plan)))
    _ = open_batch(cook, soup)
    expect cook.send(Server.batches.open_ones()).map(batch => batch.number) == [3, 2]
  })
}

test "a batch isn't deleted if another cook writes its note while the first is being asked"
    with test_tabs {
  play(() => {
    (cook, (halina, _)) = (signed_in("admin"), invited("Halina", :cook))
    id = open_batch(cook, add_soup(cook))
    tab = cook.open_tab("/batches/{id}")
    tab.click("Delete this batch")
    noted = Plan { ..no_plan, note: "Twelve jars, 3% brine" }
    _ = halina.send(Server.batches.change_plan(id, Edit.of(no_plan, noted)))

    // The note may or may not have reached the screen behind the question.
    wait(each(0s, 5s))
    tab.click("Delete")
    expect cook.send(Server.batches.open_ones()).map(batch => batch.plan) == [some(noted)]

    wait(5s)
    expect tab.is_visible("Twelve jars, 3% brine")
    tab.click("Delete this batch")
    tab.click("Delete")
    expect cook.send(Server.batches.open_ones()).is_empty()
  })
}

test "a cook's own change to the note doesn't stop them from deleting the batch" with test_tabs {
  play(() => {
    cook = signed_in("admin")
    tab = cook.open_tab("/batches/{open_batch(cook, add_soup(cook))}")
    tab.click("Edit what's different")
    tab.type("Kitchen note", "Opened by mistake")
    tab.click("Save")
    tab.click("Delete this batch")
    tab.click("Delete")
    expect tab.is_visible("Nothing to taste just now")
  })
}

test "a kitchen note can have 2,000 characters, however many bytes they take" with test_tabs {
  play(() => {
    cook = signed_in("admin")
    tab = cook.open_tab("/recipes/{add_soup(cook)}/new-batch")
    tab.type("Kitchen note", "ż".repeat(2_001))
    tab.click("Open batch 1 for tasting")
    expect tab.is_visible("Keep the note to 2,000 characters.")
    tab.type("Kitchen note", "ż".repeat(2_000))
    tab.click("Open batch 1 for tasting")
    expect cook.send(Server.batches.open_ones()).map(batch => batch.plan?.note)
      == [some("ż".repeat(2_000))]
  })
}

test "a stale delete is refused for a card first, and for the note once the card is taken back" {
  play(() => {
    (cook, ola, id) = serve_ola()
    deleting = Server.batches.delete(id, Seen.of(no_plan))
    _ = cook.send(Server.batches.change_plan(id, Edit.of(no_plan, Plan {
      ..no_plan,
      note: "Less",
    })))

    ola.send(Server.cards.hand_in(id, card(5)))
    expect cook.send(deleting) fails e
      and e.message == "Someone has handed in a card for this batch, so it can't be deleted."

    ola.send(Server.cards.take_back(id, Seen.of(card(5))))
    before = ola.send(Server.batches.one(id))
    ola.send(Server.cards.take_back(id, Seen.of(card(5))))
    expect ola.send(Server.batches.one(id)) == before
    expect ola.send(Server.cards.revise(id, Edit.of(card(5), card(6)))) fails e
      and e.message == "You've taken that card back, so there's nothing to change."
    expect cook.send(deleting) fails e
      and e.message
        == "Another cook has just changed what's different about this batch, so it hasn't been deleted."
  })
}
