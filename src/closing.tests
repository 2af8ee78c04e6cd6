// Closing a batch: what it ends and reveals, and when it's refused.
import calls { Edit, Seen }
import tasks
import test_tabs { BrowserTab, css }
import server/scenarios { TestClient, becomes_true, kill, start, wait }
import ../share/results { card }
import ../share/roles { Role }
import ./batches { Plan }
import ./cards
import ./kitchen { aiming_at, close_batch, marked, no_plan, repeat_of, serve_ola, Table }
import ./main { play }
import ./people { invited }
import ./screens { fill_in, luck_said }

with scenarios

test "the results appear for everyone when the cook closes the batch, and not before"
    with test_tabs {
  play(() => {
    (cook, ola, id) = serve_ola()
    ola.send(Server.cards.hand_in(id, card(7)))
    expect ola.send(Server.batches.one(id)).results is none
    expect cook.send(Server.batches.one(id)).results is none

    (kitchen_tab, tab) = (cook.open_tab("/batches/{id}"), ola.open_tab("/batches/{id}"))
    expect not tab.is_visible("Close the batch")
    expect ola.send(Server.batches.close(id, Seen.of(1), Seen.of(no_plan))) fails e
      and e.kind is :forbidden

    kitchen_tab.click("Close the batch")
    expect kitchen_tab.is_visible("Close batch 1 with 1 card?")
    expect kitchen_tab.screen().contains("It takes at least 4 cards")
    kitchen_tab.click("Close and see results")
    expect kitchen_tab.screen().contains("7.00")
    expect becomes_true(10s, () => tab.screen().contains("7.00"))
    expect not tab.is_visible("Change my card")
  })
}

test "nothing about a closed batch can be changed, even after a restart" {
  play(() => {
    (cook, ola, id) = serve_ola()
    ola.send(Server.cards.hand_in(id, card(7)))
    close_batch(cook, id)
    kill()
    start([])

    expect cook.send(Server.cards.hand_in(id, card(1))) fails e and e.message.contains("too late")
    expect ola.send(Server.cards.revise(id, Edit.of(card(7), card(1)))) fails e
      and e.message.contains("too late")
    expect ola.send(Server.cards.take_back(id, Seen.of(card(7)))) fails e
      and e.message.contains("too late")
    expect cook.send(Server.batches.close(id, Seen.of(1), Seen.of(no_plan))) fails e
      and e.message.contains("already been closed")
    expect cook.send(Server.batches.change_plan(id, Edit.of(no_plan, no_plan))) fails e
      and e.message.contains("already been closed")
    expect cook.send(Server.batches.delete(id, Seen.of(no_plan))) fails e
      and e.message.contains("already been closed")
    expect ola.send(Server.batches.one(id)).results?.everyone.marks == [7]
  })
}

test "a taster whose card arrives after the close is told that it didn't count" with test_tabs {
  play(() => {
    (cook, ola, id) = serve_ola()
    tab = ola.open_tab("/batches/{id}")
    fill_in(tab)
    tab.set_network(:late_request(3s))
    tab.click("Hand in my card")
    close_batch(cook, id)
    wait(10s)
    expect tab.screen().contains("too late to hand in")
    expect tab.is_visible("The cook closed this batch before your card was in.")
    expect tab.screen().contains("closed without a card from you")
    expect ola.send(Server.batches.one(id)).batch.card_count == 0
  })
}

test "when cards race the close, the results have just those that were accepted" {
  play(() => {
    (cook, ola, id) = serve_ola()
    panel = [ola, invited("Jan").0, invited("Ewa").0]
    simulate(only: [], () => {
      replies = tasks.map_index(4, i => {
        if i == 3 {
          return cook.post_call(Server.batches.close(id, Seen.of(1), Seen.of(no_plan)))
        }

        panel[i].post_call(Server.cards.hand_in(id, card(i + 1)))
      })

      accepted = [1, 2, 3].filter(mark => replies[mark - 1].status() == 200)
      expect accepted.size == if replies[3].status() < 300 { 1 } else { 3 }
      if accepted.size == 3 { close_batch(cook, id) }
      expect cook.send(Server.batches.one(id)).results?.everyone.marks == accepted
    })
  })
}

test "a card still counts if its taster is disabled or shut out before the close" {
  play(() => {
    (cook, _, id) = serve_ola()
    (jan, jan_id) = invited("Jan")
    jan.send(Server.cards.hand_in(id, card(3)))
    if each(true, false) {
      _ = cook.send(Server.people.set_disabled(jan_id, true))
    } else {
      _ = cook.send(Server.people.set_role(jan_id, :newcomer))
    }

    expect jan.send(Server.cards.take_back(id, Seen.of(card(3)))) fails _
    roster = cook.send(Server.cards.roster(id))
    expect roster.filter(seat => seat.has_card).map(seat => seat.name) == ["Jan"]
    close_batch(cook, id)
    expect cook.send(Server.batches.one(id)).results?.everyone.marks == [3]
  })
}

test "a taster who is changing their card at the close is told which card counts" with test_tabs {
  play(() => {
    (cook, ola, id) = serve_ola()
    ola.send(Server.cards.hand_in(id, card(7)))
    tab = ola.open_tab("/batches/{id}")
    tab.click("Change my card")
    tab.click("Mark 2")
    close_batch(cook, id)
    wait(10s)
    expect tab.is_visible("7 out of 9. Like it.") and tab.is_visible(closed_while_changing)
  })
}

const closed_while_changing = "The cook closed this batch while you were changing your card. The one that counts is at the foot of this page."

type Ending = left_unsent | sent | undone

test "whoever has unsent answers at the close is told, and nobody who had sent theirs"
    with test_tabs {
  play(() => {
    (cook, _, id) = serve_ola()
    (role, had_card) = (each(Role.taster, Role.cook), each(false, true))
    (jan, _) = invited("Jan", role)
    if had_card { jan.send(Server.cards.hand_in(id, card(7))) }
    tab = jan.open_tab("/batches/{id}")
    if had_card { tab.click("Change my card") } else { fill_in(tab) }
    tab.click(each("Mark 2", "Dill: Too much"))
    ending: Ending = each(:left_unsent, :sent, :undone)
    if ending is not :left_unsent and not had_card { tab.click("Hand in my card") }
    if ending is :sent and had_card { tab.click("Save my card") }
    if ending is :undone and had_card { tab.click("Cancel") }
    if ending is :undone and not had_card {
      tab.click("Take back my card")
      tab.click("Take it back")
    }

    close_batch(cook, id)
    wait(10s)
    was_cut_off = ending is :left_unsent
    expect tab.is_visible(closed_while_changing) == (was_cut_off and had_card)

    // A taster who has no card is told even if they hadn't begun one, since they may be tasting.
    is_missed = not had_card and (was_cut_off or (ending is :undone and role is :taster))
    expect tab.is_visible("The cook closed this batch before your card was in.") == is_missed
  })
}

// ## Asking the cook to confirm

test "the cook is warned before closing on too few cards for any suggestion" with test_tabs {
  play(() => {
    count = each(3, 4)
    table = Table(taster_count: count)
    tab = table.page(table.serve(List.filled(count, card(5))))
    tab.click("Close the batch")
    expect tab.is_visible("Close batch 1 with {count} cards?")
    expect tab.screen().contains("It takes at least 4 cards") == (count == 3)
  })
}

const plan_changed = "Another cook has just changed what's different about this batch, so it's still open. Look again before you close it."
const cards_changed = "A card has just come in or been taken back, so the batch is still open. Look again before you close it."

const less_sour = aiming_at(:too_much_sourness)

// Batch 1 was too sour, and batch 2 tries making it less so. Returns the kitchen, another cook,
// batch 2's id, and the tab in which the head cook is being asked to confirm closing it.
fn about_to_close() -> (Table, TestClient, Text, BrowserTab) {
  table = Table()
  _ = table.taste(marked([3, 4, 4, 7, 7, 8], [0, 1, 2]))
  id = table.serve(marked([7, 7, 8, 8, 8, 9], []), plan: less_sour)
  (halina, tab) = (invited("Halina", :cook).0, table.page(id))
  tab.click("Close the batch")
  (table, halina, id, tab)
}

fn change_plan(cook: TestClient, id: Str, plan: Plan) {
  was = cook.send(Server.batches.one(id)).batch.plan else panic("a cook sees the plan")
  _ = cook.send(Server.batches.change_plan(id, Edit.of(was, plan)))
}

fn confirm(tab: BrowserTab) {
  wait(10s)
  tab.click("Close and see results")
}

test "a batch stays open if a card comes in while the cook is being asked" with test_tabs {
  play(() => {
    (cook, ola, id) = serve_ola()
    tab = cook.open_tab("/batches/{id}")
    tab.click("Close the batch")
    ola.send(Server.cards.hand_in(id, card(7)))
    wait(3s)
    tab.click("Close and see results")
    expect tab.screen().contains("so the batch is still open")
    expect cook.send(Server.batches.one(id)).results is none
  })
}

test "a batch stays open if it's made a repeat while the cook is being asked" with test_tabs {
  play(() => {
    (table, halina, id, tab) = about_to_close()
    change_plan(halina, id, repeat_of(1))
    confirm(tab)
    expect tab.is_visible(plan_changed) and tab.is_visible("6 cards are in")
    expect table.cook.send(Server.batches.one(id)).results is none

    is_put_back = each(false, true)
    if is_put_back {
      tab.click("Edit what's different")
      tab.type("Repeat of", "Not a repeat")
      tab.type("Adjustment you're trying", "Make it less sour")
      tab.click("Save")
    }

    tab.click("Close the batch")
    confirm(tab)
    if is_put_back {
      expect tab.is_visible("7.83 out of 9") and tab.count(css(".together")) == 0
      expect tab.texts(css(".advice h2")) == ["No adjustment to suggest"]
    } else {
      expect tab.texts(css(".together .advice h2")) == ["Make it less sour"]
      expect tab.texts(css(".together .reason"))[0].ends_with("cost the batches 1.00 points.")
      expect tab.texts(css(".luck")) == [luck_said("Strong evidence", "0.5%")]
    }
  })
}

type Sequel = nothing | note_put_back | card_taken_back

test "a changed note stops a close unless it's changed back, and a changed count is said first"
    with test_tabs {
  play(() => {
    (table, halina, id, tab) = about_to_close()
    change_plan(halina, id, Plan { ..less_sour, note: "Half the vinegar" })
    wait(10s)
    sequel: Sequel = each(:nothing, :note_put_back, :card_taken_back)
    match sequel {
      :nothing => {}
      :note_put_back => change_plan(halina, id, less_sour)
      :card_taken_back => table.panel[5].send(Server.cards.take_back(id, Seen.of(card(9))))
    }

    confirm(tab)
    expect tab.is_visible(plan_changed) == (sequel is :nothing)
    expect tab.is_visible(cards_changed) == (sequel is :card_taken_back)
    expect (table.cook.send(Server.batches.one(id)).results is not none)
      == (sequel is :note_put_back)
  })
}

// Each of these differs from another in just its adjustment, its repeat or its note.
fn plans() -> List<Plan> {
  [less_sour, no_plan, repeat_of(1), Plan { ..less_sour, note: " " }]
}

// The claim on `close` takes the page's word for what the cook was asked about. This doesn't.
test "whatever happens behind the question, a batch only closes as it was when the cook was asked"
    with test_tabs {
  set_time_limit(5m)
  play(() => {
    table = Table(taster_count: 1)
    _ = table.taste([card(5)])
    (asked, later) = (plans()[each(0..4)], plans()[each(0..4)])
    id = table.serve([], plan: asked)
    tab = table.page(id)
    tab.click("Close the batch")

    change_plan(invited("Halina", :cook).0, id, later)
    has_new_card = each(false, true)
    if has_new_card { table.panel[0].send(Server.cards.hand_in(id, card(7))) }
    confirm(tab)
    expect (table.cook.send(Server.batches.one(id)).results is not none)
      == (later == asked and not has_new_card)
  })
}

test "when a batch is closed and made a repeat at once, just one of those happens" {
  play(() => {
    (table, (halina, _)) = (Table(taster_count: 1), invited("Halina", :cook))
    _ = table.taste([card(5)])
    id = table.serve([])
    simulate(only: [], () => {
      replies = tasks.map_index(2, i => {
        if i == 0 {
          return table.cook.post_call(Server.batches.close(id, Seen.of(0), Seen.of(no_plan)))
        }

        halina.post_call(Server.batches.change_plan(id, Edit.of(no_plan, repeat_of(1))))
      })

      batch = table.cook.send(Server.batches.one(id)).batch
      is_open = batch.closed_at is none
      expect replies.map(reply => reply.status()) == if is_open { [400, 200] } else { [200, 400] }
      expect batch.plan == if is_open { repeat_of(1) } else { no_plan }
    })
  })
}
