import tasks
import test_tabs { BrowserTab, css }
import server/scenarios { TestClient, becomes_true, kill, start, wait }
import ../share/results { card }
import ./batches
import ./kitchen { add_pickles, no_plan, open_batch, serve_ola }
import ./main { play }
import ./people { invited }
import ./screens { fill_in }

with scenarios

test "a taster hands in a card, changes it and takes it back" with test_tabs {
  play(() => {
    (_, ola, id) = serve_ola()
    tab = ola.open_tab("/")
    tab.click("Mushroom soup, batch 1")
    fill_in(tab)
    tab.type("Anything else?", "Sharp!")
    tab.click("Hand in my card")
    expect tab.is_visible("Dziękujemy! Your card is in.")
    expect tab.is_visible("4 out of 9. Dislike it a little.") and tab.is_visible("“Sharp!”")
    expect tab.texts(css(".own-answers dd")) == ["Too little", "Too much", "Just right", "Too much"]

    tab.click("Change my card")
    tab.click("Mark 6")
    tab.click("Dill: Too little")
    tab.click("Save my card")
    expect ola.send(Server.batches.one(id)).own_card == Card {
      mark: 6,
      salt: :too_little,
      sourness: :too_much,
      dill: :too_little,
      texture: :too_much,
      comment: "Sharp!",
    }

    tab.click("Take back my card")
    tab.click("Take it back")
    expect tab.is_visible("Hand in my card") and not tab.is_checked("Mark 6")
    expect ola.send(Server.batches.one(id)).batch.card_count == 0
  })
}

test "a card that skips a question isn't handed in, and keeps its other answers" with test_tabs {
  play(() => {
    (_, ola, id) = serve_ola()
    tab = ola.open_tab("/batches/{id}")
    skipped = each(0..5)
    answers = [
      "Mark 7",
      "Salt: Too much",
      "Sourness: Too much",
      "Dill: Too much",
      "Texture (thickness): Too much",
    ]
    for i, answer in answers {
      if i != skipped { tab.click(answer) }
    }

    tab.click("Hand in my card")
    expect tab.count(css(".field-error")) == 1 and tab.count(css("input:checked")) == 4
    expect ola.send(Server.batches.one(id)).own_card is none
  })
}

test "a card is handed in once, whatever the network does" with test_tabs {
  play(() => {
    (_, ola, id) = serve_ola()
    tab = ola.open_tab("/batches/{id}")
    fill_in(tab)
    tab.set_network(each(:lost_request(1), :lost_reply(1), :repeat(5s)))
    tab.click("Hand in my card")
    wait(45s)
    expect tab.is_visible("Your card is in") and not tab.screen().contains("already handed in")
    expect ola.send(Server.batches.one(id)).batch.card_count == 1
  })
}

test "of three cards that one taster sends at once, one counts, and it lasts through a restart" {
  play(() => {
    (_, ola, id) = serve_ola()
    replies = tasks.map_index(3, i => ola.post_call(Server.cards.hand_in(id, card(i + 1))))
    expect replies.count(reply => reply.contains("already handed in a card")) == 2
    kill()
    start([])
    page = ola.send(Server.batches.one(id))
    accepted = replies.find_where(reply => reply.status() == 200) else never
    expect page.batch.card_count == 1 and page.own_card == card(accepted + 1)
  })
}

test "a screen that's out of date can't overwrite or take back a newer card" {
  play(() => {
    (_, ola, id) = serve_ola()
    ola.send(Server.cards.hand_in(id, card(5)))
    _ = ola.send(Server.cards.revise(id, Edit.of(card(5), card(8))))
    expect ola.send(Server.cards.revise(id, Edit.of(card(5), card(2)))) fails _
    expect ola.send(Server.cards.take_back(id, Seen.of(card(5)))) fails _
    expect ola.send(Server.batches.one(id)).own_card == card(8)
  })
}

test "the cook sees whose cards are in, and can't delete a batch that has any" with test_tabs {
  play(() => {
    (cook, ola, id) = serve_ola()
    (_, newcomer) = (invited("Jan"), invited("Mal", :newcomer).0)
    _ = cook.send(Server.people.set_disabled(invited("Ewa").1, true))
    tab = cook.open_tab("/batches/{id}")
    ola.send(Server.cards.hand_in(id, card(5)))
    expect becomes_true(10s, () => tab.is_visible("1 card is in"))
    wait(3s)
    expect tab.texts(css(".handed-in li")) == ["Ola"]
    expect tab.texts(css(".waited-for li")) == ["Head cook", "Jan"]

    expect not tab.is_visible("Delete this batch")
    expect cook.send(Server.batches.delete(id, Seen.of(no_plan))) fails e
      and e.message.contains("handed in a card")
    expect ola.send(Server.cards.roster(id)) fails e and e.kind is :forbidden
    expect newcomer.send(Server.cards.hand_in(id, card(1))) fails e and e.kind is :forbidden
  })
}

test "the first screen says which batches still need the taster's card" with test_tabs {
  play(() => {
    (cook, ola, id) = serve_ola()
    pickles = open_batch(cook, add_pickles(cook))
    ola.send(Server.cards.hand_in(id, card(5)))
    cook.send(Server.cards.hand_in(id, card(5)))
    cook.send(Server.cards.hand_in(pickles, card(5)))
    tab = ola.open_tab("/")
    expect tab.texts(css(".tile .badge")) == ["Waiting for your card", "Your card is in"]
    expect tab.texts(css(".tile .card-count")) == ["1 card so far", "2 cards so far"]
  })
}

test "a card is saved once, even if the server crashes or its disk fails" {
  play(() => {
    (_, ola, id) = serve_ola()
    same_call = ola.with_header("idempotency-key", "first-card")
    _ = simulate(() => same_call.post_call(Server.cards.hand_in(id, card(7))))
    same_call.send(Server.cards.hand_in(id, card(7)))
    page = ola.send(Server.batches.one(id))
    expect page.batch.card_count == 1 and page.own_card == card(7)
  })
}

// The page's types wouldn't let it send a bad card.
fn hand_in_by_hand(taster: TestClient, id: Str, mark: Int, comment: Str) -> scenarios.Reply {
  answers = `"salt":"just_right","sourness":"just_right","dill":"just_right","texture":"just_right"`
  body = "\{\"batch_id\":\"{id}\",\"card\":\{\"mark\":{mark},{answers},\"comment\":\"{comment}\"}}"
  taster.with_header("idempotency-key", "by-hand").post("/_calls/cards/hand_in", body)
}

test "the server refuses a mark that's off the scale" {
  play(() => {
    (_, ola, id) = serve_ola()
    mark = each(0, 1, 9, 10)
    reply = hand_in_by_hand(ola, id, mark, "")
    expect reply.status() == if mark is 1 | 9 { 200 } else { 400 }
  })
}

test "a taster is told if the batch that they're tasting is deleted" with test_tabs {
  play(() => {
    (cook, ola, id) = serve_ola()
    tab = ola.open_tab("/batches/{id}")
    cook.send(Server.batches.delete(id, Seen.of(no_plan)))
    expect becomes_true(
      10s,
      () => tab.is_visible("There's no such batch. It may have been deleted."),
    )
    expect ola.send(Server.cards.hand_in(id, card(5))) fails e and e.kind is :not_found
  })
}

test "each question's answer is saved for that question, and read back under it" with test_tabs {
  play(() => {
    (_, ola, id) = serve_ola()
    questions: List<Text> = ["Salt", "Sourness", "Dill", "Texture (thickness)"]
    (asked, expected) = each(
      (0, card(4, salt: :too_much)),
      (1, card(4, sourness: :too_much)),
      (2, card(4, dill: :too_much)),
      (3, card(4, texture: :too_much)),
    )
    answers = List<Text>.filled_by(4, i => if i == asked { "Too much" } else { "Just right" })
    tab = ola.open_tab("/batches/{id}")
    tab.click("Mark 4")
    for i, question in questions { tab.click("{question}: {answers[i]}") }
    tab.click("Hand in my card")
    expect ola.send(Server.batches.one(id)).own_card == expected
    expect tab.texts(css(".own-answers dt")) == questions
    expect tab.texts(css(".own-answers dd")) == answers
  })
}

test "a comment can have 500 characters, however many bytes they take, and no more" {
  play(() => {
    (_, ola, id) = serve_ola()
    length = each(500, 501)
    reply = hand_in_by_hand(ola, id, 5, "ż".repeat(length))
    expect reply.status() == if length == 500 { 200 } else { 400 }
  })
}

// The server holds each change's reply in memory for a day, in case the call is sent again.
test "one account can save 2,000 changes in a day and no more, which stops nobody else" {
  set_time_limit(5m)
  play(() => {
    (cook, ola, id) = serve_ola()
    ola.send(Server.cards.hand_in(id, card(5)))
    again = Server.cards.revise(id, Edit.of(card(5), card(5)))
    for _ in 1..2_000 { _ = ola.send(again) }
    expect ola.post_call(again).status() == 429

    cook.send(Server.cards.hand_in(id, card(7)))
    expect ola.send(Server.batches.one(id)).batch.card_count == 2
    wait(25h)
    _ = ola.send(again)
  })
}
