// A repeat's results, added up with the rest of its series.
import calls { Edit, Seen }
import tasks
import test_tabs { BrowserTab, css }
import server/scenarios { TestClient, kill, start }
import ../share/results { card }
import ../share/tasting { Card }
import ./batches
import ./cards
import ./kitchen { aiming_at, close_batch, marked, no_plan, repeat_of, Table }
import ./main { play }
import ./screens { luck_said, rows, said_in_lists, taste_again }

with scenarios

fn first_cards() -> List<Card> { marked([3, 4, 7, 7, 6, 8], [0, 1]) }
fn second_cards() -> List<Card> { marked([6, 4, 3, 7, 8, 7], [1, 2]) }
fn third_cards() -> List<Card> { marked([5, 5, 6, 6, 5, 7], [0, 1, 2]) }

fn Table.counted(self, id: Str) -> List<Int>? {
  @cook.send(Server.batches.one(id)).together?.numbers
}

fn said_together(tab: BrowserTab, selector: Str) -> List<Text> {
  tab.texts(css(".together {selector}"))
}

test "two batches that suggest nothing alone make a suggestion together" with test_tabs {
  play(() => {
    table = Table()
    first = table.taste(first_cards())
    before = table.page(first).screen()
    var cards = second_cards()
    cards[0].comment = "Much the same"
    tab = table.page(table.taste(cards, plan: repeat_of(1)))
    expect tab.texts(css("main h2")) == [
      "Batches 1 and 2 together",
      "Make it less sour",
      "What each complaint cost",
      "Where the marks fell",
      "Batch 2 on its own",
      "No adjustment to suggest",
      "What was different",
      "Beside batch 1",
      "What each complaint cost",
      "Where the marks fell",
      "In their own words",
      "Your card",
    ]

    expect said_together(tab, ".reason") == [
      "4 of 12 cards said “too sour”. They marked it 3.50 on average, against 7.00 from the 8 that said “just right”. That cost the batches 1.17 points.",
    ]
    expect tab.texts(css(".luck")) == [luck_said("Strong evidence", "0.2%")]
    expect rows(tab, 7) == [
      "Too sour | 4 of 12 | 3.50 | 7.00 | 3.50 | 1.17 | Worth fixing Strong evidence",
      "Too sour | 2 of 6 | 3.50 | 7.00 | 3.50 | 1.17 | Fewer than 3 said so",
    ]

    expect said_together(tab, ".plot-sourness .answer small") == ["0 cards", "8 cards", "4 cards"]
    expect said_together(tab, ".histogram i") == ["2", "2", "2", "4", "2"]
    expect not tab.texts(css(".together"))[0].contains("taster")
    expect tab.texts(css(".comparison dd")) == ["5.83 → 5.83", "No change"]
    expect table.page(first).screen() == before.replace(
      "[All batches]",
      "[All batches] Made again as batch [2]\n[Newer advice: batches 1 and 2 together]",
    )

    tab.click("Try it in a new batch")
    tab.click("Open batch 3 for tasting")
    expect tab.is_visible("Trying: Make it less sour")
  })
}

test "two people who complain twice aren't three people" with test_tabs {
  play(() => {
    table = Table()
    _ = table.taste(first_cards())
    tab = table.page(table.taste(first_cards(), plan: repeat_of(1)))
    expect said_together(tab, ".advice h2") == ["No adjustment to suggest"]
    expect said_together(tab, ".reason") == [
      "A suggestion takes 3 or more different people with the same complaint, on cards whose average mark is below that of the cards that said “just right”. No complaint here had both.",
    ]
    expect said_together(tab, "tbody td").join(" | ")
      == "Too sour | 4 of 12 | 3.50 | 7.00 | 3.50 | 1.17 | Fewer than 3 people said so"
  })
}

test "Together gives its warnings in cards" with test_tabs {
  play(() => {
    table = Table()
    sides = [card(4, salt: :too_little, dill: :too_much), card(4, salt: :too_much, dill: :too_much)]
    _ = table.taste(sides[..] + sides)
    tab = table.page(table.taste(sides.reversed() + [card(8, dill: :too_much)], plan: repeat_of(1)))
    expect said_together(tab, ".alert") == [
      "It's a tie: “too salty” cost just as much.",
      "Only 1 card said “just right”, so the comparison rests on little.",
      "The cards are split: “not salty enough” and “too salty” both cost marks, so pleasing one side may lose the other.",
      "7 cards said “too much dill” and nobody said “just right”, so its cost can't be measured. It may well matter.",
    ]
    expect tab.is_visible(taste_again)
  })
}

test "each repeat counts the batches that were closed before it, for good" with test_tabs {
  play(() => {
    table = Table()
    _ = table.taste(first_cards())
    second = table.serve(second_cards(), plan: repeat_of(1))
    third = table.taste(third_cards(), plan: repeat_of(1))
    tab = table.page(third)
    expect said_together(tab, ".part h2") == ["Batches 1 and 3 together"]
    expect said_together(tab, ".cost") == ["0.82"]
    expect tab.texts(css(".advice hgroup .eyebrow"))
      == ["Try this first", "This batch alone suggests"]
    expect tab.texts(css(".luck"))
      == [luck_said("Some evidence", "1.3%"), luck_said("Could be chance", "35.0%")]
    expect not tab.is_visible(taste_again)
    before = tab.texts(css(".together"))

    close_batch(table.cook, second)
    kill()
    start([])
    tab.visit("/batches/{second}")
    expect said_together(tab, ".part h2") == ["Batches 1, 2 and 3 together"]
    expect said_together(tab, ".reason b") == ["7 of 18", "4.29", "6.73", "0.95"]
    expect said_together(tab, ".luck") == [luck_said("Strong evidence", "under 0.1%")]
    tab.visit("/batches/{third}")
    expect tab.texts(css(".together")) == before
  })
}

test "a repeat's own doubtful suggestion calls for another tasting, if Together has none"
    with test_tabs {
  play(() => {
    table = Table()
    _ = table.taste(marked([9, 9, 9, 1, 1, 1], [0, 1, 2]))
    tab = table.page(table.taste(third_cards(), plan: repeat_of(1)))
    expect tab.texts(css(".advice hgroup > *")) == [
      "The verdict",
      "No adjustment to suggest",
      "This batch alone suggests",
      "Make it less sour",
    ]
    expect tab.is_visible(taste_again) and not tab.is_visible("Try it in a new batch")
  })
}

test "a repeat that's cleared before the close begins a series of its own" {
  play(() => {
    table = Table()
    _ = table.taste(first_cards())
    second = table.serve(second_cards(), plan: repeat_of(1))
    expect table.counted(second) is none
    _ = table.cook.send(Server.batches.change_plan(second, Edit.of(repeat_of(1), no_plan)))
    close_batch(table.cook, second)
    expect table.counted(second) is none
    expect table.counted(table.taste(third_cards(), plan: repeat_of(2))) == [2, 3]
  })
}

test "a repeat with no cards has no Together, and no later one names it" {
  play(() => {
    table = Table()
    _ = table.taste(first_cards())
    expect table.counted(table.taste([], plan: repeat_of(1))) is none
    expect table.counted(table.taste(second_cards(), plan: repeat_of(1))) == [1, 3]
    expect table.counted(table.taste(third_cards(), plan: repeat_of(3))) == [1, 3, 4]
  })
}

test "of two repeats that are closed at the same moment, just one counts the other" {
  play(() => {
    table = Table(taster_count: 1)
    _ = table.taste([card(5)])
    ids = [table.serve([card(6)], plan: repeat_of(1)), table.serve([card(7)], plan: repeat_of(1))]
    simulate(only: [], () => {
      _ = tasks.map_index(2, i => {
        table.cook.post_call(Server.batches.close(ids[i], Seen.of(1), Seen.of(repeat_of(1))))
      })

      counted = ids.map(id => table.counted(id) else [])
      expect counted == [[1, 2], [1, 2, 3]] or counted == [[1, 2, 3], [1, 3]]

      // The other one leads to it.
      leads_to = ids.map(id => table.cook.send(Server.batches.one(id)).newer_advice?.batch_id)
      expect leads_to
        == if counted[0].size == 2 { [some(ids[1]), none] } else { [none, some(ids[0])] }
    })
  })
}

test "the lists give a repeat's advice from its Together" with test_tabs {
  play(() => {
    table = Table()
    _ = table.taste(first_cards())
    _ = table.taste(second_cards(), plan: repeat_of(1))
    together = "Make it less sour Strong evidence From 2 batches together"
    expect said_in_lists(table.panel[0], table.recipe_id) == [
      [together, "Nothing to suggest"],
      [together],
      [together, "Nothing to suggest"],
      [
        "After batch 2",
        "Make it less sour",
        "Strong evidence",
        "From 2 batches together",
        "See why",
      ],
    ]
  })
}

test "the lists only say that a cost is unknown if three different people complained"
    with test_tabs {
  play(() => {
    table = Table()
    (companion, said) = each((1, "Nothing to suggest"), (2, "Too sour: cost unknown"))
    sour = card(3, sourness: :too_much)
    _ = table.taste([sour, sour])
    second = table.serve([sour], plan: repeat_of(1))
    table.panel[companion].send(Server.cards.hand_in(second, sour))
    close_batch(table.cook, second)
    lists = said_in_lists(table.panel[0], table.recipe_id)
    expect lists[..3].map(list => list[0]) == List.filled(3, "{said} From 2 batches together")
    expect lists[3][1..3]
      == [if companion == 1 { "No adjustment to suggest" } else { said }, "From 2 batches together"]
  })
}

test "a recipe stands on its whole series, even if its highest batch didn't close last"
    with test_tabs {
  play(() => {
    table = Table()
    _ = table.taste(first_cards())
    second = table.serve(second_cards(), plan: repeat_of(1))
    _ = table.taste(third_cards(), plan: repeat_of(1))
    of_two = "Make it less sour Some evidence From 2 batches together"
    expect said_in_lists(table.panel[0], table.recipe_id)[1..3]
      == [[of_two], [of_two, "Still being tasted", "Nothing to suggest"]]

    close_batch(table.cook, second)
    of_three = "Make it less sour Strong evidence From 3 batches together"
    expect said_in_lists(table.panel[0], table.recipe_id) == [
      [of_three, of_two, "Nothing to suggest"],
      [of_three],
      [of_two, of_three, "Nothing to suggest"],
      [
        "After batch 3",
        "Make it less sour",
        "Strong evidence",
        "From 3 batches together",
        "See why",
      ],
    ]

    tab = table.cook.open_tab("/recipes")
    expect tab.texts(css(".score b")) == ["5.67"]
    tab.click("Mushroom soup")
    expect tab.texts(css(".progress .value")) == ["5.83", "5.83", "5.67"]
    expect rows(tab, 6)[0].contains("| Repeat of batch 1 | 6 | 5.67 |")
    tab.click("See why")
    expect tab.is_visible("Batches 1, 2 and 3 together")
  })
}

test "two series that take turns are each added up on their own" with test_tabs {
  play(() => {
    table = Table()
    tabs = [
      table.taste(first_cards()),
      table.taste(marked([7, 7, 8, 8, 8, 9], []), plan: aiming_at(:too_much_sourness)),
      table.taste(second_cards(), plan: repeat_of(1)),
      table.taste(marked([8, 8, 8, 8, 7, 9], []), plan: repeat_of(2)),
    ].map(id => table.page(id))
    expect tabs.map(tab => tab.texts(css(".newer-advice"))) == [
      ["Newer advice: batches 1 and 3 together"],
      ["Newer advice: batches 2 and 4 together"],
      [],
      [],
    ]

    expect said_together(tabs[2], ":is(.advice h2, .cost)") == ["Make it less sour", "1.17"]
    expect tabs[2].is_visible("Beside batch 2")
    expect tabs[2].texts(css(".comparison dd")) == ["7.83 → 5.83", "Down 2.00"]
    expect said_together(tabs[3], ":is(.advice h2, .average b)")
      == ["No adjustment to suggest", "7.92"]
    expect tabs[3].texts(css(".advice .button")) == ["Make it again unchanged"]
    expect said_in_lists(table.cook, table.recipe_id)[3]
      == ["After batch 4", "No adjustment to suggest", "From 2 batches together", "See why"]
  })
}

test "a suggestion from over 120 cards still stands, but isn't checked" with test_tabs {
  set_time_limit(2m)
  play(() => {
    table = Table()
    too_sour = List.filled_by(60, i => card(if i < 31 { 5 } else { 6 }, sourness: :too_much))
    content = List.filled_by(60, i => card(if i < 29 { 5 } else { 6 }))
    var id = ""
    for i, cards in (too_sour + content).chunks(6) {
      id = table.taste(cards, plan: if i > 0 { repeat_of(i) } else { no_plan })
    }

    expect said_together(table.page(id), ".luck") == [luck_said("Could be chance", "42.8%")]
    tab = table.page(table.taste([card(6)], plan: repeat_of(20)))
    expect said_together(tab, ".advice h2") == ["Make it less sour"]
    expect said_together(tab, ".luck")
      == ["Not checked Luck isn't worked out when over 120 cards are compared."]
    expect not tab.is_visible(taste_again)
    expect said_in_lists(table.panel[0], table.recipe_id)[1]
      == ["Make it less sour Not checked From 21 batches together"]
  })
}
