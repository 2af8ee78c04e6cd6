// What happens as a batch is closed, and afterward.
import calls { Edit, Seen }
import tasks
import test_tabs
import server/scenarios { becomes_true, kill, start, wait }
import ../share/results { card }
import ../share/roles { Role }
import ./batches
import ./cards
import ./kitchen { close_batch, no_plan, serve_ola, Table }
import ./main { play }
import ./people { invited }
import ./screens { fill_in }

with scenarios

test "the results appear for everyone when the cook closes the batch, and not before"
    with test_tabs {
  play(() => {
    (cook, ola, id) = serve_ola()
    ola.send(Server.cards.hand_in(id, card(7)))
    expect ola.send(Server.batches.one(id)).results is none
    expect cook.send(Server.batches.one(id)).results is none

    (kitchen_tab, tab) = (cook.open_tab("/batches/{id}"), ola.open_tab("/batches/{id}"))
    expect not tab.is_visible("Close the batch")
    expect ola.send(Server.batches.close(id, Seen.of(1), Seen.of(no_plan))) fails e
      and e.kind is :forbidden

    kitchen_tab.click("Close the batch")
    expect kitchen_tab.is_visible("Close batch 1 with 1 card?")
    expect kitchen_tab.screen().contains("It takes at least 4 cards")
    kitchen_tab.click("Close and see results")
    expect kitchen_tab.screen().contains("7.00")
    expect becomes_true(10s, () => tab.screen().contains("7.00"))
    expect not tab.is_visible("Change my card")
  })
}

test "nothing about a closed batch can be changed, even after a restart" {
  play(() => {
    (cook, ola, id) = serve_ola()
    ola.send(Server.cards.hand_in(id, card(7)))
    close_batch(cook, id)
    kill()
    start([])

    expect cook.send(Server.cards.hand_in(id, card(1))) fails e and e.message.contains("too late")
    expect ola.send(Server.cards.revise(id, Edit.of(card(7), card(1)))) fails e
      and e.message.contains("too late")
    expect ola.send(Server.cards.take_back(id, Seen.of(card(7)))) fails e
      and e.message.contains("too late")
    expect cook.send(Server.batches.close(id, Seen.of(1), Seen.of(no_plan))) fails e
      and e.message.contains("already been closed")
    expect cook.send(Server.batches.change_plan(id, Edit.of(no_plan, no_plan))) fails e
      and e.message.contains("already been closed")
    expect cook.send(Server.batches.delete(id, Seen.of(no_plan))) fails e
      and e.message.contains("already been closed")
    expect ola.send(Server.batches.one(id)).results?.everyone.marks == [7]
  })
}

test "a batch stays open if a card comes in while the cook is being asked" with test_tabs {
  play(() => {
    (cook, ola, id) = serve_ola()
    tab = cook.open_tab("/batches/{id}")
    tab.click("Close the batch")
    ola.send(Server.cards.hand_in(id, card(7)))
    wait(3s)
    tab.click("Close and see results")
    expect tab.screen().contains("so the batch is still open")
    expect cook.send(Server.batches.one(id)).results is none
  })
}

test "a taster whose card arrives after the close is told that it didn't count" with test_tabs {
  play(() => {
    (cook, ola, id) = serve_ola()
    tab = ola.open_tab("/batches/{id}")
    fill_in(tab)
    tab.set_network(:late_request(3s))
    tab.click("Hand in my card")
    close_batch(cook, id)
    wait(10s)
    expect tab.screen().contains("too late to hand in")
    expect tab.is_visible("The cook closed this batch before your card was in.")
    expect tab.screen().contains("closed without a card from you")
    expect ola.send(Server.batches.one(id)).batch.card_count == 0
  })
}

test "when cards race the close, the results have just those that were accepted" {
  play(() => {
    (cook, ola, id) = serve_ola()
    panel = [ola, invited("Jan").0, invited("Ewa").0]
    simulate(only: [], () => {
      replies = tasks.map_index(4, i => {
        if i == 3 {
          return cook.post_call(Server.batches.close(id, Seen.of(1), Seen.of(no_plan)))
        }

        panel[i].post_call(Server.cards.hand_in(id, card(i + 1)))
      })

      accepted = [1, 2, 3].filter(mark => replies[mark - 1].status() == 200)
      expect accepted.size == if replies[3].status() < 300 { 1 } else { 3 }
      if accepted.size == 3 { close_batch(cook, id) }
      expect cook.send(Server.batches.one(id)).results?.everyone.marks == accepted
    })
  })
}

test "a card still counts if its taster is disabled or shut out before the close" {
  play(() => {
    (cook, _, id) = serve_ola()
    (jan, jan_id) = invited("Jan")
    jan.send(Server.cards.hand_in(id, card(3)))
    if each(true, false) {
      _ = cook.send(Server.people.set_disabled(jan_id, true))
    } else {
      _ = cook.send(Server.people.set_role(jan_id, :newcomer))
    }

    expect jan.send(Server.cards.take_back(id, Seen.of(card(3)))) fails _
    roster = cook.send(Server.cards.roster(id))
    expect roster.filter(seat => seat.has_card).map(seat => seat.name) == ["Jan"]
    close_batch(cook, id)
    expect cook.send(Server.batches.one(id)).results?.everyone.marks == [3]
  })
}

test "the cook is warned before closing on too few cards for any suggestion" with test_tabs {
  play(() => {
    count = each(3, 4)
    table = Table(taster_count: count)
    tab = table.page(table.serve(List.filled(count, card(5))))
    tab.click("Close the batch")
    expect tab.is_visible("Close batch 1 with {count} cards?")
    expect tab.screen().contains("It takes at least 4 cards") == (count == 3)
  })
}

test "a taster who is changing their card at the close is told which card counts" with test_tabs {
  play(() => {
    (cook, ola, id) = serve_ola()
    ola.send(Server.cards.hand_in(id, card(7)))
    tab = ola.open_tab("/batches/{id}")
    tab.click("Change my card")
    tab.click("Mark 2")
    close_batch(cook, id)
    wait(10s)
    expect tab.is_visible("7 out of 9. Like it.") and tab.is_visible(closed_while_changing)
  })
}

const closed_while_changing = "The cook closed this batch while you were changing your card. The one that counts is at the foot of this page."

type Ending = left_unsent | sent | undone

test "whoever has unsent answers at the close is told, and nobody who had sent theirs"
    with test_tabs {
  play(() => {
    (cook, _, id) = serve_ola()
    (role, had_card) = (each(Role.taster, Role.cook), each(false, true))
    (jan, _) = invited("Jan", role)
    if had_card { jan.send(Server.cards.hand_in(id, card(7))) }
    tab = jan.open_tab("/batches/{id}")
    if had_card { tab.click("Change my card") } else { fill_in(tab) }
    tab.click(each("Mark 2", "Dill: Too much"))
    ending: Ending = each(:left_unsent, :sent, :undone)
    if ending is not :left_unsent and not had_card { tab.click("Hand in my card") }
    if ending is :sent and had_card { tab.click("Save my card") }
    if ending is :undone and had_card { tab.click("Cancel") }
    if ending is :undone and not had_card {
      tab.click("Take back my card")
      tab.click("Take it back")
    }

    close_batch(cook, id)
    wait(10s)
    was_cut_off = ending is :left_unsent
    expect tab.is_visible(closed_while_changing) == (was_cut_off and had_card)

    // A taster who has no card is told even if they hadn't begun one, since they may be tasting.
    is_missed = not had_card and (was_cut_off or (ending is :undone and role is :taster))
    expect tab.is_visible("The cook closed this batch before your card was in.") == is_missed
  })
}
