// Making a batch again unchanged.
import calls { Edit, Seen }
import test_tabs { css }
import server/scenarios
import ../share/results { card }
import ./batches { Plan }
import ./kitchen { add_pickles, close_batch, marked, no_plan, open_batch, repeat_of, Table }
import ./main { play }
import ./screens { rows, said_in_lists }
import ./history

with scenarios

test "a repeat that breaks a rule is refused, and changes nothing" {
  play(() => {
    table = Table(taster_count: 1)
    (cook, soup, pickles) = (table.cook, table.recipe_id, add_pickles(table.cook))

    // The soup's batches 1 and 3 have results, 2 and 5 are open, and 4 got no cards.
    _ = table.taste([card(5)])
    second = table.serve([card(5)])
    third = table.taste([card(5)])
    _ = table.taste([])
    fifth = table.serve([])

    // The pickles' own batch 1 is still open.
    _ = open_batch(cook, pickles)
    before = [soup, pickles].map(id => cook.send(Server.history.of_recipe(id)))

    expect table.panel[0].send(Server.batches.open(soup, Seen.of(6), repeat_of(1))) fails e
      and e.kind is :forbidden
    adjusted = Plan { ..repeat_of(1), aim: :too_much_salt }
    for plan in [2, 4, 5, 6, 0, -1].map(repeat_of) + [adjusted] {
      expect cook.send(Server.batches.open(soup, Seen.of(6), plan)) fails e and e.kind is :invalid
      expect cook.send(Server.batches.change_plan(fifth, Edit.of(no_plan, plan))) fails e
        and e.kind is :invalid
    }

    expect cook.send(Server.batches.open(pickles, Seen.of(2), repeat_of(1))) fails e
      and e.kind is :invalid
    expect cook.send(Server.batches.change_plan(second, Edit.of(no_plan, repeat_of(3)))) fails e
      and e.message.contains("an earlier batch")
    expect cook.send(Server.batches.change_plan(third, Edit.of(no_plan, repeat_of(1)))) fails e
      and e.message.contains("already been closed")
    expect [soup, pickles].map(id => cook.send(Server.history.of_recipe(id))) == before

    noted = Plan { ..repeat_of(3), note: "Same pot" }
    expect cook.send(Server.batches.change_plan(fifth, Edit.of(no_plan, noted))) == noted
  })
}

test "a cook makes a batch again unchanged, which tasters learn at the close" with test_tabs {
  play(() => {
    table = Table(taster_count: 1)
    (cook, soup) = (table.cook, table.recipe_id)
    first = table.taste([card(5)])
    (tab, ola) = (table.page(first), table.panel[0].open_tab("/batches/{first}"))
    expect not ola.is_visible("Make it again unchanged")
    tab.click("Make it again unchanged")
    tab.type("Kitchen note", "Same pot")
    tab.click("Open batch 2 for tasting")
    expect tab.is_visible("Repeat of batch 1") and tab.is_visible("Same pot")
    expect not tab.is_visible("Make it again unchanged")
    tab.click("All batches")
    expect rows(tab, 6)[0].contains("| Repeat of batch 1 |")

    second = copy cook.send(Server.batches.open_ones())[0].id
    for address in ["/", "/recipes", "/recipes/{soup}", "/batches/{first}", "/batches/{second}"] {
      ola.visit(address)
      expect not ola.screen().lower_ascii().contains("repeat")
    }

    // It gets no cards, so there's nothing to make again.
    close_batch(cook, second)
    for person in [tab, ola] {
      person.visit("/batches/{second}")
      expect person.is_visible("Repeat of batch 1")
      expect not person.is_visible("Make it again unchanged")
    }
  })
}

test "a repeat that's closed with no cards leaves the recipe where it stood" with test_tabs {
  play(() => {
    table = Table()
    _ = table.taste(marked([3, 4, 4, 7, 7, 8], [0, 1, 2]))
    tab = table.page(table.serve([], plan: repeat_of(1)))
    tab.click("Close the batch")
    expect tab.is_visible("Close batch 2 with 0 cards?")
    tab.click("Close and see results")
    expect tab.texts(css("main h2"))
      == ["No adjustment to suggest", "What was different", "Your card"]
    expect tab.is_visible("Repeat of batch 1") and tab.count(css(".advice .button")) == 0
    expect said_in_lists(table.cook, table.recipe_id)[2..] == [
      ["Nothing to suggest", "Make it less sour Some evidence"],
      ["After batch 1", "Make it less sour", "Some evidence", "See why"],
    ]
  })
}

test "a cook sets, changes and clears a repeat while the batch is open" with test_tabs {
  play(() => {
    table = Table(taster_count: 1)
    for count in [1, 0, 1] { _ = table.taste(List.filled(count, card(5))) }

    id = table.serve([])
    _ = table.taste([card(5)])
    tab = table.page(id)
    for (choice, shown) in [
      ("Batch 1", "Repeat of batch 1"),
      ("Batch 3", "Repeat of batch 3"),
      ("Not a repeat", "Nothing was noted."),
    ] {
      tab.click("Edit what's different")
      expect tab.texts(css("dialog label:first-of-type option"))
        == ["Not a repeat", "Batch 3", "Batch 1"]
      tab.type("Repeat of", choice)
      tab.click("Save")
      expect tab.texts(css("aside .card > p")) == [shown]
    }

    tab.click("Edit what's different")
    tab.type("Repeat of", "Batch 1")
    tab.type("Adjustment you're trying", "Use more salt")
    tab.click("Save")
    expect tab.is_visible("A repeat is made unchanged, so it can't try an adjustment.")
    expect table.cook.send(Server.batches.one(id)).batch.plan == no_plan
  })
}

test "a form that was left half filled in doesn't undo a repeat, or make one" with test_tabs {
  play(() => {
    table = Table(taster_count: 4)
    cards = List.filled(3, card(2, salt: :too_much)) + [card(8)]
    tab = table.page(table.taste(cards))
    (first, second, shown) = each(
      ("Try it in a new batch", "Make it again unchanged", "Repeat of batch 1"),
      ("Make it again unchanged", "Try it in a new batch", "Trying: Use less salt"),
    )
    tab.click(first)
    tab.type("Kitchen note", "On second thoughts")
    tab.back()
    tab.click(second)
    tab.click("Open batch 2 for tasting")
    expect tab.texts(css("aside strong")) == [shown]
  })
}
