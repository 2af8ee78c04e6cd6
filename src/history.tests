import test_tabs { BrowserTab, css }
import server/scenarios { TestClient, wait }
import ../share/results { card }
import ../share/tasting { Answer, Card }
import ./batches { Plan }
import ./kitchen { add_pickles, aiming_at, close_batch, sour_soup_cards, Table }
import ./main { play }
import ./screens { rows, said_in_lists }

with scenarios, test_tabs

// The soup's batches average 6.00, 7.75 and 7.00, and a fourth is open.
pub fn improved_soup() -> Table {
  table = Table(taster_count: 10)
  _ = table.taste(sour_soup_cards())
  wait(24h)
  milder = [card(8), card(9), card(6, sourness: :too_much), card(8)]
  _ = table.taste(milder, plan: Plan { aim: :too_much_sourness, note: "Half the juice" })
  wait(24h)
  thin =
    [9, 6, 6, 7].map(mark => card(mark, texture: if mark < 9 { :too_little } else { :just_right }))
  _ = table.taste(thin)
  _ = table.serve([card(1)], plan: aiming_at(:too_little_texture))
  table
}

test "a recipe shows how its batches have gone, and nothing of the one that's open" {
  play(() => {
    table = improved_soup()
    tab = table.panel[0].open_tab("/recipes")
    tab.click("Mushroom soup")
    expect rows(tab, 6) == [
      "Batch 4 | Mar 3, 2027 | – | 1 | – | Still being tasted",
      "Batch 3 | Mar 3, 2027 | – | 4 | 7.00 | Make it thicker Could be chance",
      "Batch 2 | Mar 2, 2027 | Make it less sour | 4 | 7.75 | Nothing to suggest",
      "Batch 1 | Mar 1, 2027 | – | 10 | 6.00 | Make it less sour Strong evidence",
    ]

    expect tab.texts(css(".standing h2")) == ["Make it thicker", "Batch 2, at 7.75"]
    expect tab.texts(css(".progress .value")) == ["6.00", "7.75", "7.00"]

    // A mark of 9 is 30 pixels down, and each point below that is 20 more.
    heights =
      [1, 2, 3].map(n => tab.attribute(css(".progress circle:nth-of-type({n})"), "cy") else "")
    expect heights == ["90", "55", "70"]
    expect ["x1", "y1", "x2", "y2"].map(
      end => tab.attribute(css(".progress .trend:last-of-type"), end) else ""
    ) == ["53%", "55", "84%", "70"]
    expect not tab.is_visible("New batch")
    expect rows(table.cook.open_tab("/recipes/{table.recipe_id}"), 6)[0]
      .contains("| Make it thicker | 1 | – |")
  })
}

test "the first screen has the latest results, newest first" {
  play(() => {
    table = improved_soup()
    tab = table.panel[0].open_tab("/")
    expect tab.texts(css("section .tile h3"))
      == [3, 2, 1].map(number => "Mushroom soup, batch {number}")
    expect tab.texts(css("section .score b")) == ["7.00", "7.75", "6.00"]
    expect tab.texts(css("section .badge"))
      == ["Make it thicker", "Nothing to suggest", "Make it less sour"]
  })
}

// What each list says to do, without its label.
fn headlines(reader: TestClient, recipe_id: Str) -> List<Text> {
  said_in_lists(reader, recipe_id, part: ":is(.badge, .next-step h2)").flat_map(it => it)
}

test "each list says how sure its suggestion is" {
  play(() => {
    table = Table(taster_count: 10)
    _ = table.taste(sour_soup_cards())
    expect headlines(table.panel[0], table.recipe_id) == List.filled(4, "Make it less sour")
    for (address, count) in [("/", 1), ("/recipes", 1), ("/recipes/{table.recipe_id}", 2)] {
      expect table.panel[0].open_tab(address).texts(css(".sureness"))
        == List.filled(count, "Strong evidence")
    }
  })
}

test "a batch that everyone found too sour says so in the lists, once it's closed" {
  play(() => {
    table = Table()
    id = table.serve([2, 3, 2, 3, 2, 3].map(mark => card(mark, sourness: :too_much)))
    expect headlines(table.cook, table.recipe_id) == ["Still being tasted"]
    close_batch(table.cook, id)
    for person in [table.cook, table.panel[0]] {
      expect headlines(person, table.recipe_id) == List.filled(4, "Too sour: cost unknown")
    }

    expect said_in_lists(table.cook, table.recipe_id, part: ":is(.suggested, .costly)")
      .all(it => it.is_empty())
    tab = table.page(id)
    expect tab.is_visible("No adjustment to suggest")
    expect tab.screen().contains("6 tasters said “too sour” and nobody said “just right”")
  })
}

test "the lists name the commonest complaint whose cost is unknown, in the dish's words" {
  play(() => {
    table = Table(dish: :pickles)
    (texture, expected) = each(
      (Answer.just_right, "Not salty enough: cost unknown"),
      (Answer.too_little, "Too soft: cost unknown"),
    )
    split = List.filled(3, card(4, salt: :too_much, texture: texture))
      + List.filled(3, card(4, salt: :too_little, texture: texture))
    _ = table.taste(split)
    expect headlines(table.cook, table.recipe_id) == List.filled(4, Text(expected))
  })
}

test "a suggestion goes ahead of a complaint whose cost is unknown" {
  play(() => {
    table = Table(taster_count: 5)
    all_sour = List.filled(3, card(2, salt: :too_much, sourness: :too_much))
      + List.filled(2, card(5, sourness: :too_much))
    _ = table.taste(all_sour)
    expect headlines(table.cook, table.recipe_id) == List.filled(4, "Use less salt")
  })
}

test "a complaint that only two made isn't named in the lists" {
  play(() => {
    table = Table(taster_count: 2)
    _ = table.taste(List.filled(2, card(2, sourness: :too_much)))
    expect headlines(table.cook, table.recipe_id)
      == List<Text>.filled(3, "Nothing to suggest") + ["No adjustment to suggest"]
  })
}

test "a long history is cut to its last eight results in the chart, and six on the first screen" {
  play(() => {
    table = Table(taster_count: 1)
    for mark in 1..=9 { _ = table.taste([card(mark)]) }
    _ = table.taste([])
    tab = table.cook.open_tab("/recipes/{table.recipe_id}")
    expect tab.texts(css(".progress .batch")) == List.filled_by(8, i => "No. {i + 2}")
    expect tab.is_visible("After batch 9") and rows(tab, 6).size == 10
    tab.click("Tasting")
    expect tab.texts(css(".tile h3")) == List.filled_by(6, i => "Mushroom soup, batch {10 - i}")
  })
}

test "the best liked batch is the later of two that tie, even if it's too old for the chart" {
  play(() => {
    table = Table(taster_count: 1)
    for mark in [8, 8, 5, 5, 5, 5, 5, 5, 5, 7] { _ = table.taste([card(mark)]) }
    tab = table.cook.open_tab("/recipes/{table.recipe_id}")
    expect tab.texts(css(".progress .batch")) == List.filled_by(8, i => "No. {i + 3}")
    expect tab.texts(css(".best > *")) == ["Best liked so far", "Batch 2, at 8.00"]
  })
}

test "a batch is set beside the one before, to show whether its adjustment worked" {
  play(() => {
    table = improved_soup()
    tab = table.panel[0].open_tab("/recipes/{table.recipe_id}")
    tab.click("Batch 3")
    expect tab.texts(css(".comparison dd")) == ["7.75 → 7.00", "Down 0.75"]
    tab.click("batch 2")
    expect tab.is_visible("Trying: Make it less sour") and tab.is_visible("Half the juice")
    expect tab.texts(css(".comparison dd")) == ["6.00 → 7.75", "Up 1.75", "4 of 10 → 1 of 4"]
    tab.click("batch 1")
    expect tab.count(css(".comparison")) == 0
  })
}

test "the comparison skips batches that are open, empty or of another recipe" {
  play(() => {
    table = Table(taster_count: 10)
    pickles = Table { ..table, recipe_id: add_pickles(table.cook) }
    _ = table.taste(sour_soup_cards())
    _ = table.serve([card(1)])
    _ = table.taste([])
    _ = pickles.taste([card(2)])
    id = table.taste(sour_soup_cards(), plan: aiming_at(:too_much_sourness))
    tab = table.page(id)
    expect tab.is_visible("Beside batch 1")
    expect tab.texts(css(".comparison dd")) == [
      "6.00 → 6.00",
      "No change",
      "4 of 10 → 4 of 10",
      "It's still worth fixing",
      "Strong evidence",
    ]
  })
}

test "a taster sees their own cards beside the averages, and which way they lean" {
  play(() => {
    table = improved_soup()
    tab = table.panel[1].open_tab("/")
    tab.click("My cards")
    expect rows(tab, 4) == [
      "Mushroom soup, batch 3 | Too thin | 6 | 7.00",
      "Mushroom soup, batch 2 | All just right | 9 | 7.75",
      "Mushroom soup, batch 1 | Too sour · Not enough dill | 4 | 6.00",
    ]

    expect tab.texts(css(".leaning p span")) == [
      "Just right × 3",
      "Just right × 2", "Too much × 1",
      "Too little × 1", "Just right × 2",
      "Too little × 1", "Just right × 2",
    ]

    expect tab.attribute(css(".leaning:nth-of-type(2) .bar .just_right"), "style") == "width: 66%;"
    expect rows(table.panel[0].open_tab("/my-cards"), 4)[0]
      == "Mushroom soup, batch 4 | All just right | 1 | Still open"
    expect table.cook.open_tab("/my-cards").is_visible("No cards yet")
  })
}

// Returns what a soup's second batch, which tries less salt, says of that beside the first.
fn salt_compared(first: [Card], second: [Card]) -> List<Text> {
  table = Table(taster_count: 4)
  _ = table.taste(first)
  id = table.taste(second, plan: aiming_at(:too_much_salt))
  table.page(id).texts(css(".comparison div:nth-of-type(2) dd"))
}

// Of four tasters, these many find it too salty and give this mark. The others give it 8.
fn salty(count: Int, mark: Int) -> List<Card> {
  List.filled(count, card(mark, salt: :too_much)) + List.filled(4 - count, card(8))
}

test "a complaint that's new isn't said to be still worth fixing" {
  play(() => {
    expect salt_compared(salty(0, 2), salty(3, 2))
      == ["0 of 4 → 3 of 4", "It's worth fixing", "Could be chance"]
  })
}

test "what's said of the complaint that was tried follows its verdict in both batches" {
  play(() => {
    // Nobody, too few, harmless, suggested, and nobody satisfied.
    panels = [(0, 2), (2, 2), (3, 8), (3, 2), (4, 2)]
    (first, second) = (panels[each(0..5)], panels[each(0..5)])
    said = salt_compared(salty(first.0, first.1), salty(second.0, second.1))
    expect said[0] == "{first.0} of 4 → {second.0} of 4"
    expect said[1..].join(". ") == match (first == (3, 2), second == (3, 2)) {
      (true, true) => "It's still worth fixing. Could be chance"
      (false, true) => "It's worth fixing. Could be chance"
      (_, false) => ""
    }
  })
}
