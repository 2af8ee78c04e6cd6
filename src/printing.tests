// A closed batch's printout, which is pinned up in the kitchen.
import test_tabs { BrowserTab, css }
import server/scenarios
import ./main { play }
import ./together { marked, Table }

with scenarios, test_tabs

fn printout(tab: BrowserTab) -> Text {
  tab.set_printing(true)
  printed = tab.screen()
  tab.set_printing(false)
  printed
}

test "a printout has the results, and nothing of whoever printed it" {
  play(() => {
    table = Table()
    var cards = marked([3, 4, 4, 7, 7, 8], [0, 1, 2])
    cards[0].comment = "Far too sharp"
    id = table.taste(cards)
    tab = table.panel[0].open_tab("/batches/{id}")
    tab.set_printing(true)
    expect tab.texts(css("main h2")) == [
      "Make it less sour",
      "What each complaint cost",
      "Where the marks fell",
      "In their own words",
    ]

    expect tab.is_visible("1.83") and tab.is_visible("5.50 out of 9")
    expect tab.count(css(".dot")) == 24 and tab.count(css(".histogram")) == 1
    expect tab.texts(css(".written")) == ["“Far too sharp”"]
    expect not tab.screen().contains("Dislike it.") and not tab.is_visible("O")

    tab.set_printing(false)
    expect tab.is_visible("Your card") and tab.is_visible("3 out of 9. Dislike it.")
    expect tab.is_visible("O")

    cooks_tab = table.page(id)
    expect cooks_tab.is_visible("This batch was closed without a card from you.")
    expect not printout(cooks_tab).contains("without a card from you")
  })
}
