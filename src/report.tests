// These read a batch's results back from the page, and compare them with sums that were done by
// hand.
import test_tabs { BrowserTab, css, open_tab }
import server/scenarios
import ../share/results { card }
import ../share/tasting { Card }
import ./kitchen { add_pickles, sour_soup_cards, Table }
import ./main { play }
import ./screens { luck_said, rows, taste_again }

with scenarios, test_tabs

// Opens the cook's page on a closed batch of soup that got these cards.
fn report_on(cards: [Card]) -> BrowserTab {
  table = Table(taster_count: cards.size)
  table.page(table.taste(cards))
}

test "the cook is told what to try first, and can check every figure" {
  play(() => {
    tab = report_on(sour_soup_cards())
    expect tab.texts(css(".advice h2")) == ["Make it less sour"]
    expect tab.texts(css(".reason")) == [
      "4 of 10 tasters said “too sour”. They marked it 4.00 on average, against 7.60 from the 5 who said “just right”. That cost the batch 1.44 points.",
    ]
    expect tab.texts(css(".runner-up")) == ["Use more salt, worth 0.33 points"]
    expect tab.count(css(".advice .alert")) == 0
    expect tab.is_visible("6.00 out of 9") and tab.is_visible("From 10 cards")

    expect rows(tab, 7) == [
      "Too sour | 4 of 10 | 4.00 | 7.60 | 3.60 | 1.44 | Worth fixing Strong evidence",
      "Not salty enough | 4 of 10 | 5.50 | 6.33 | 0.83 | 0.33 | Worth fixing Could be chance",
      "Not enough dill | 5 of 10 | 6.20 | 5.80 | −0.40 | −0.20 | Cost no liking",
      "Too thick | 2 of 10 | 6.00 | 6.00 | 0.00 | 0.00 | Fewer than 3 said so",
      "Not sour enough | 1 of 10 | 6.00 | 7.60 | 1.60 | 0.16 | Fewer than 3 said so",
    ]

    widths = [1, 2, 3].map(row => style(tab, "tbody tr:nth-of-type({row}) .bar"))
    expect widths == ["width: 100%;", "width: 23%;", "width: 0%;"]
    expect tab.texts(css(".comments li")) == ["“Far too sharp for me.”", "“Just like babcia's.”"]
  })
}

test "three suggestions are in order of cost, and the table then has the other complaints" {
  play(() => {
    tab = report_on([
      card(2, salt: :too_much, sourness: :too_much, dill: :too_little),
      card(3, sourness: :too_much, dill: :too_little),
      card(4, salt: :too_much, sourness: :too_much),
      card(5, dill: :too_little, texture: :too_much),
      card(7, salt: :too_much, texture: :too_much),
      card(7, texture: :too_little),
      card(8, texture: :too_little),
      card(8),
    ])

    expect tab.texts(css(".advice h2")) == ["Make it less sour"]
    expect tab.texts(css(".runners-up .eyebrow, .runner-up"))
      == ["After that", "Use more dill, worth 1.30 points", "Use less salt, worth 0.70 points"]
    expect tab.texts(css(".luck")) == [
      luck_said("Some evidence", "1.8%"),
      luck_said("Some evidence", "3.6%"),
      luck_said("Could be chance", "17.9%"),
    ]
    expect tab.texts(css("tbody strong"))
      == ["Too sour", "Not enough dill", "Too salty", "Too thin", "Too thick"]
    expect tab.texts(css(".cost")) == ["1.50", "1.30", "0.70", "−0.81", "−0.44"]
    expect tab.count(css(".advice .alert")) == 0
  })
}

// How many dots there are over each mark from 1 to 9.
fn dots(tab: BrowserTab, strip: Str) -> List<Int> {
  List.filled_by(9, i => tab.count(css("{strip} .cell:nth-of-type({i + 1}) .dot")))
}

fn style(tab: BrowserTab, selector: Str) -> Text { tab.attribute(css(selector), "style") else "" }

test "the drawings put each taster at their mark, and shade only the drops that count" {
  play(() => {
    tab = report_on(sour_soup_cards())
    expect dots(tab, ".plot-sourness .too_little") == [0, 0, 0, 0, 0, 1, 0, 0, 0]
    expect dots(tab, ".plot-sourness .just_right") == [0, 0, 0, 0, 0, 1, 1, 2, 1]
    expect dots(tab, ".plot-sourness .too_much") == [0, 0, 1, 2, 1, 0, 0, 0, 0]
    expect tab.texts(css(".plot .number")).chunks(3).map(averages => averages.join(" "))
      == ["5.50 6.33 –", "6.00 7.60 4.00", "6.20 5.80 –", "– 6.00 6.00"]

    // A mark of 4 is 3.5 ninths of the way along, and 7.6 is 7.1 ninths.
    expect style(tab, ".plot-sourness .too_much .tick") == "left: 39%;"
    expect style(tab, ".plot-sourness .too_much .gap") == "left: 39%; width: 40%;"
    expect tab.count(css(".gap")) == 2 and tab.count(css(".plot-salt .too_little .gap")) == 1

    expect tab.texts(css(".histogram i")) == ["1", "2", "1", "2", "1", "2", "1"]
    heights = List.filled_by(9, i => style(tab, ".histogram .column:nth-of-type({i + 1}) .fill"))
    expect heights == [0, 0, 50, 100, 50, 100, 50, 100, 50].map(percent => "height: {percent}%;")
  })
}

test "each complaint is answered by a change in the right direction" {
  play(() => {
    table = Table(taster_count: 4)
    (soup, pickles) = (table.recipe_id, add_pickles(table.cook))
    tab = table.cook.open_tab("/")
    for (recipe_id, grumble, complaint, adjustment) in [
      (soup, card(2, salt: :too_little), "Not salty enough", "Use more salt"),
      (soup, card(2, salt: :too_much), "Too salty", "Use less salt"),
      (soup, card(2, sourness: :too_little), "Not sour enough", "Make it more sour"),
      (soup, card(2, sourness: :too_much), "Too sour", "Make it less sour"),
      (soup, card(2, dill: :too_little), "Not enough dill", "Use more dill"),
      (soup, card(2, dill: :too_much), "Too much dill", "Use less dill"),
      (soup, card(2, texture: :too_little), "Too thin", "Make it thicker"),
      (soup, card(2, texture: :too_much), "Too thick", "Make it thinner"),
      (pickles, card(2, texture: :too_little), "Too soft", "Make it crunchier"),
      (pickles, card(2, texture: :too_much), "Too hard", "Make it more tender"),
    ] {
      id = Table { ..table, recipe_id }.taste(List.filled(3, grumble) + [card(8)])
      tab.visit("/batches/{id}")
      expect tab.texts(css("tbody strong")) == [complaint]
      expect tab.texts(css(".advice h2")) == [adjustment]
    }
  })
}

test "a batch with no cards, or no complaints, says so" {
  play(() => {
    count = each(0, 2)
    tab = report_on(List.filled(count, card(8)))
    expect tab.is_visible("No adjustment to suggest")
    expect tab.is_visible("The batch was closed before anyone handed in a card.") == (count == 0)
    expect tab.is_visible("Every taster found everything just right.") == (count == 2)
  })
}

test "a complaint that everyone makes isn't suggested, but isn't passed over" {
  play(() => {
    tab = report_on([2, 3, 4, 5].map(mark => card(mark, sourness: :too_much)))
    expect tab.is_visible("No adjustment to suggest") and tab.is_visible("Nobody to compare with")
    expect tab.texts(css(".advice .alert")) == [
      "4 tasters said “too sour” and nobody said “just right”, so its cost can't be measured. It may well matter.",
    ]
  })
}

test "the cook is warned of a tie, a thin comparison and a split" {
  play(() => {
    sides = [4, 4, 4].flat_map(mark => [card(mark, salt: :too_little), card(mark, salt: :too_much)])
    tab = report_on(sides + [card(8)])
    expect tab.texts(css(".advice h2")) == ["Use more salt"]
    expect tab.texts(css(".advice .alert")) == [
      "It's a tie: “too salty” cost just as much.",
      "Only 1 taster said “just right”, so the comparison rests on little.",
      "The tasters are split: “not salty enough” and “too salty” both cost marks, so pleasing one side may lose the other.",
    ]
  })
}

test "a suggestion leads the cook, and only the cook, to a new batch that tries it" {
  play(() => {
    table = Table(taster_count: 10)
    id = table.taste(sour_soup_cards())
    (tab, tasters_tab) = (table.page(id), table.panel[0].open_tab("/batches/{id}"))
    expect tasters_tab.is_visible("Make it less sour")
      and tasters_tab.is_visible("3 out of 9. Dislike it.")
    expect not tasters_tab.is_visible("Try it in a new batch")
    tab.click("Try it in a new batch")
    tab.click("Open batch 2 for tasting")
    expect tab.is_visible("Trying: Make it less sour")
  })
}

test "a visitor can read the worked example, whose figures bear out its words" {
  play(() => {
    tab = open_tab("/")
    tab.click("See how it works")
    expect tab.texts(css(".advice h2")) == ["Make it less sour"]
    expect rows(tab, 7)[..3] == [
      "Too sour | 4 of 12 | 4.00 | 7.43 | 3.43 | 1.14 | Worth fixing Strong evidence",
      "Too soft | 3 of 12 | 4.67 | 6.78 | 2.11 | 0.53 | Worth fixing Could be chance",
      "Not enough dill | 6 of 12 | 6.50 | 6.00 | −0.50 | −0.25 | Cost no liking",
    ]
  })
}

test "a visitor is told how luck and repeats work, and that luck can still pass" {
  play(() => {
    tab = open_tab("/how-it-works")
    expect tab.texts(css(".luck"))
      == [luck_said("Strong evidence", "0.3%"), luck_said("Could be chance", "7.3%")]
    warning = copy tab.texts(css(".how-sure .alert"))[0]
    expect warning.contains("eight complaints") and warning.contains("same tasters")
    expect tab.texts(css(".repeats"))[0].contains("3 different people")
  })
}

test "the cook is warned when fewer than three said just right, and only then" {
  play(() => {
    count = each(2, 3)
    tab = report_on(List.filled(3, card(4, salt: :too_much)) + List.filled(count, card(8)))
    warning = "Only 2 tasters said “just right”, so the comparison rests on little."
    expect tab.texts(css(".advice .alert")) == List<Text>.filled(3 - count, warning)
  })
}

test "complaints that fall short of the rule aren't reported as no complaints" {
  play(() => {
    tab = report_on(List.filled(2, card(1, salt: :too_much)) + List.filled(3, card(9)))
    expect tab.is_visible("No adjustment to suggest") and tab.is_visible("Fewer than 3 said so")
    expect tab.texts(css(".reason")) == [
      "A suggestion takes 3 or more tasters with the same complaint, whose average mark is below that of the people who said “just right”. No complaint here had both.",
    ]
  })
}

test "each suggestion says how sure it is, and a doubtful runner-up calls for no second tasting" {
  play(() => {
    tab = report_on(sour_soup_cards())
    expect tab.texts(css(".luck"))
      == [luck_said("Strong evidence", "0.8%"), luck_said("Could be chance", "32.4%")]
    expect not tab.is_visible(taste_again)
  })
}

test "the page advises tasting again only if the first suggestion could be chance" {
  play(() => {
    (third, is_doubtful, said) = each(
      (4, false, luck_said("Some evidence", "5.0%")),
      (6, true, luck_said("Could be chance", "10.0%")),
    )
    too_sour = [2, 3, third].map(mark => card(mark, sourness: :too_much))
    tab = report_on(too_sour + [card(6), card(7), card(8)])
    expect tab.texts(css(".advice hgroup > *")) == ["Try this first", "Make it less sour"]
    expect tab.texts(css(".luck")) == [said] and tab.is_visible(taste_again) == is_doubtful
  })
}
