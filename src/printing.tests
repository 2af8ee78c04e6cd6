// A closed batch's printout, which is pinned up in the kitchen.
import test_tabs { BrowserTab, css }
import server/scenarios
import ../share/results { card }
import ./cards
import ./kitchen { close_batch, marked, serve_ola, Table }
import ./main { play }
import ./people { invited }
import ./screens { fill_in }

with scenarios, test_tabs

fn printout(tab: BrowserTab) -> Text {
  tab.set_printing(true)
  printed = tab.screen()
  tab.set_printing(false)
  printed
}

test "a printout has the results, and nothing of whoever printed it" {
  play(() => {
    table = Table()
    var cards = marked([3, 4, 4, 7, 7, 8], [0, 1, 2])
    cards[0].comment = "Far too sharp"
    id = table.taste(cards)
    tab = table.panel[0].open_tab("/batches/{id}")
    tab.set_printing(true)
    expect tab.texts(css("main h2")) == [
      "Make it less sour",
      "What each complaint cost",
      "Where the marks fell",
      "In their own words",
    ]

    expect tab.is_visible("1.83") and tab.is_visible("5.50 out of 9")
    expect tab.count(css(".dot")) == 24 and tab.count(css(".histogram")) == 1
    expect tab.texts(css(".written")) == ["“Far too sharp”"]
    expect not tab.screen().contains("Dislike it.") and not tab.is_visible("O")

    tab.set_printing(false)
    expect tab.is_visible("Your card") and tab.is_visible("3 out of 9. Dislike it.")
    expect tab.is_visible("O")

    cooks_tab = table.page(id)
    expect cooks_tab.is_visible("This batch was closed without a card from you.")
    expect not printout(cooks_tab).contains("without a card from you")
  })
}

// What Ola is doing as the batch is closed.
type Doing =
  | looking
  | filling_in
  | handing_in_late
  | reading_thanks
  | changing
  | saving_late
  | taking_back

test "whatever someone was doing at the close, their printout is the same as anyone else's" {
  set_time_limit(5m)
  play(() => {
    ((cook, ola, id), (jan, _)) = (serve_ola(), invited("Jan"))
    jan.send(Server.cards.hand_in(id, card(8)))
    doing = Doing.all[each(0..7)]
    has_card = doing is :changing | :saving_late | :taking_back
    if has_card { ola.send(Server.cards.hand_in(id, card(3))) }
    tab = ola.open_tab("/batches/{id}")
    if doing is :changing | :saving_late { tab.click("Change my card") }
    if doing is not :looking and doing is not :taking_back {
      fill_in(tab)
      tab.type("Anything else?", "Sharp!")
    }

    if doing is :handing_in_late | :saving_late { tab.set_network(:late_request(2s)) }
    match doing {
      :handing_in_late | :reading_thanks => tab.click("Hand in my card")
      :saving_late => tab.click("Save my card")
      :taking_back => tab.click("Take back my card")
      else => {}
    }

    close_batch(cook, id)
    expect test_tabs.becomes_true(20s, () => tab.screen().contains("Average mark"))
    expect printout(tab) == printout(jan.open_tab("/batches/{id}"))
  })
}
