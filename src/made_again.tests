// What a batch says once it has been made again.
import calls { Edit, Seen }
import test_tabs { becomes_true, BrowserTab, css }
import server/scenarios { kill, start }
import ../share/tasting { Card }
import ./batches
import ./kitchen { aiming_at, close_batch, marked, no_plan, repeat_of, Table }
import ./main { play }
import ./recipes
import ./screens { luck_said, rows, taste_again }

with scenarios, test_tabs

fn doubtful_cards() -> List<Card> { marked([5, 5, 6, 6, 5, 7], [0, 1, 2]) }
fn repeat_cards() -> List<Card> { marked([3, 4, 7, 7, 6, 8], [0, 1]) }

fn lines(tab: BrowserTab) -> List<Text> { tab.texts(css(".made-again, .newer-advice")) }

// The ids of the batches that the links there lead to.
fn linked(tab: BrowserTab, selector: Str) -> List<Text> {
  tab.texts(css("{selector} a")).map(text => {
    address = tab.attribute(css("{selector} a", text: text), "href") else ""
    Text(address.strip_prefix("/batches/") else panic("it doesn't lead to a batch"))
  })
}

test "a batch that was made again says so, and keeps its figures" {
  play(() => {
    table = Table()
    first = table.taste(doubtful_cards())
    tabs = [table.page(first), table.panel[0].open_tab("/batches/{first}")]
    for tab in tabs { expect lines(tab) == [] and tab.is_visible(taste_again) }

    second = table.taste(repeat_cards(), plan: repeat_of(1))
    for tab in tabs {
      tab.reload()
      expect lines(tab) == ["Made again as batch 2", "Newer advice: batches 1 and 2 together"]
      expect linked(tab, ".made-again") == [second] and not tab.is_visible(taste_again)
      expect tab.texts(css(".advice h2")) == ["Make it less sour"]
      expect tab.texts(css(".cost")) == ["0.33"]
      expect tab.texts(css(".luck")) == [luck_said("Could be chance", "35.0%")]
    }

    expect tabs[0].texts(css(".advice .button"))
      == ["Try it in a new batch", "Make it again unchanged"]
    for tab in tabs {
      tab.click("Newer advice: batches 1 and 2 together")
      expect tab.address() == "/batches/{second}" and lines(tab) == []
      expect tab.texts(css(".together .cost")) == ["0.82"]
      expect tab.texts(css(".together .luck")) == [luck_said("Some evidence", "1.3%")]
    }
  })
}

test "a batch names its own repeats, and not theirs or another recipe's" {
  play(() => {
    table = Table()
    other_soup = table.cook.send(Server.recipes.add("Sorrel soup", :soup))
    ids = [
      table.taste(doubtful_cards()),
      table.taste(repeat_cards(), plan: repeat_of(1)),
      table.taste(repeat_cards(), plan: aiming_at(:too_much_sourness)),
      table.taste(repeat_cards(), plan: repeat_of(1)),
      table.taste(repeat_cards(), plan: repeat_of(2)),
      Table { ..table, recipe_id: other_soup }.taste(doubtful_cards()),
    ]

    tabs = ids.map(id => table.page(id))
    newer = "Newer advice: batches 1, 2, 4 and 5 together"
    expect tabs.map(lines) == [
      ["Made again as batches 2 and 4", newer],
      ["Made again as batch 5", newer],
      [],
      [newer],
      [],
      [],
    ]
    expect linked(tabs[0], ".made-again") == [ids[1], ids[3]]
    expect tabs.flat_map(tab => linked(tab, ".newer-advice")) == List.filled(3, ids[4])
  })
}

test "repeats that close out of order are named lowest first, and the last to close advises" {
  play(() => {
    table = Table()
    ids = [table.taste(doubtful_cards())]
      + List.filled_by(3, _ => table.serve(repeat_cards(), plan: repeat_of(1)))
    for number in [4, 2, 3] { close_batch(table.cook, ids[number - 1]) }
    kill()
    start([])
    tabs = ids.map(id => table.page(id))
    newer = "Newer advice: batches 1, 2, 3 and 4 together"
    expect tabs.map(lines) == [["Made again as batches 2, 3 and 4", newer], [newer], [], [newer]]
    expect tabs.flat_map(tab => linked(tab, ".newer-advice")) == List.filled(3, ids[2])
    expect linked(tabs[0], ".made-again") == ids[1..]
    expect tabs[1..].flat_map(tab => tab.texts(css(".together .part h2"))) == [
      "Batches 1, 2 and 4 together",
      "Batches 1, 2, 3 and 4 together",
      "Batches 1 and 4 together",
    ]
  })
}

test "the line follows an open repeat as a cook changes, clears or deletes it" {
  play(() => {
    table = Table()
    tabs = List.filled_by(2, _ => table.taste(doubtful_cards())).map(id => table.page(id))
    at_first = tabs.map(tab => tab.screen())
    tabs[0].click("Make it again unchanged")
    tabs[0].click("Open batch 3 for tasting")
    tabs[0].back()
    expect becomes_true(5s, () => lines(tabs[0]) == ["Made again as batch 3"])
    expect not tabs[0].is_visible(taste_again) and tabs[1].screen() == at_first[1]

    third = copy linked(tabs[0], ".made-again")[0]
    _ = table.cook.send(Server.batches.change_plan(third, Edit.of(repeat_of(1), repeat_of(2))))
    expect becomes_true(5s, () => tabs.map(lines) == [[], ["Made again as batch 3"]])
    expect tabs.map(tab => tab.is_visible(taste_again)) == [true, false]

    if each("clear", "delete") == "clear" {
      _ = table.cook.send(Server.batches.change_plan(third, Edit.of(repeat_of(2), no_plan)))
    } else {
      table.cook.send(Server.batches.delete(third, Seen.of(repeat_of(2))))
    }

    expect becomes_true(5s, () => tabs.map(tab => tab.screen()) == at_first)
  })
}

test "a taster's page is just as before until the repeat is closed" {
  play(() => {
    table = Table()
    tab = table.panel[0].open_tab("/batches/{table.taste(doubtful_cards())}")
    before = tab.screen()
    second = table.serve(repeat_cards(), plan: repeat_of(1))
    tab.reload()
    expect tab.screen() == before and tab.is_visible(taste_again)
    close_batch(table.cook, second)
    expect becomes_true(
      5s,
      () => lines(tab) == ["Made again as batch 2", "Newer advice: batches 1 and 2 together"],
    )
  })
}

test "a repeat that was closed with no cards is left out" {
  play(() => {
    table = Table()
    ids = [table.taste(doubtful_cards()), table.taste([], plan: repeat_of(1))]
    expect ids.map(id => lines(table.page(id))) == [[], []]
    expect table.page(ids[0]).is_visible(taste_again)
    _ = table.taste(repeat_cards(), plan: repeat_of(1))
    expect ids.map(id => lines(table.page(id)))
      == [["Made again as batch 3", "Newer advice: batches 1 and 3 together"], []]
  })
}

test "either line stops a repeat's page from advising another tasting, whichever part did" {
  play(() => {
    table = Table()
    (cards, part) = each(
      (marked([5, 5, 6, 6, 5, 6], [0, 1, 2]), ".together"),
      (marked([9, 9, 9, 1, 1, 1], [0, 1, 2]), "main >"),
    )
    _ = table.taste(cards)
    tab = table.page(table.taste(doubtful_cards(), plan: repeat_of(1)))
    expect tab.texts(css("{part} .beside .taste-again")) == [taste_again]
    third = table.serve(doubtful_cards(), plan: repeat_of(2))
    tab.reload()
    expect lines(tab) == ["Made again as batch 3"] and not tab.is_visible(taste_again)

    _ = table.cook.send(Server.batches.change_plan(third, Edit.of(repeat_of(2), repeat_of(1))))
    close_batch(table.cook, third)
    tab.reload()
    expect lines(tab) == ["Newer advice: batches 1, 2 and 3 together"]
      and not tab.is_visible(taste_again)
  })
}

test "a batch's row in the recipe's table says that it was made again, and no list says more" {
  play(() => {
    table = Table()
    ids = [
      table.taste(doubtful_cards()),
      table.taste(repeat_cards(), plan: repeat_of(1)),
      table.taste([], plan: repeat_of(2)),
      table.serve([], plan: repeat_of(1)),
    ]

    for (person, line) in [
      (table.cook, "Made again as batches 2 and 4"),
      (table.panel[0], "Made again as batch 2"),
    ] {
      tab = person.open_tab("/recipes/{table.recipe_id}")
      expect lines(tab) == [line]
      expect rows(tab, 6)[3]
        == "Batch 1 | Mar 1, 2027 | – | 6 | 5.67 | Make it less sour Could be chance {line}"
      for address in ["/", "/recipes", "/my-cards"] {
        tab.visit(address)
        expect lines(tab) == []
      }
    }

    tab = table.cook.open_tab("/recipes/{table.recipe_id}")
    _ = table.cook.send(Server.batches.change_plan(ids[3], Edit.of(repeat_of(1), repeat_of(2))))
    expect becomes_true(5s, () => lines(tab) == ["Made again as batch 4", "Made again as batch 2"])
    expect linked(tab, ".made-again") == [ids[3], ids[1]]

    // The row's own link covers the row, so this click matters most with `--browser`.
    tab.click(css(".made-again a", text: "2"))
    expect tab.address() == "/batches/{ids[1]}"
  })
}
