// Texture is crunch in pickles, so a screen that took them for soup would give the wrong advice.
import calls { Edit }
import test_tabs { BrowserTab, css }
import server/scenarios
import ../share/results { card }
import ./cards
import ./kitchen { aiming_at, Table }
import ./main { play }
import ./recipes

with scenarios, test_tabs

fn expect_words(tab: BrowserTab, wanted: [Str]) {
  screen = tab.screen().lower_ascii()
  for words in wanted { expect screen.contains(words) }
  for words in ["thick", "too thin", "thinner"] { expect not screen.contains(words) }
}

test "every screen speaks of a pickle's crunch, even once it's renamed" {
  play(() => {
    var table = Table(taster_count: 3, dish: :pickles)
    (cook, id) = (copy table.cook, copy table.recipe_id)
    table.panel.insert(0, cook)  // so that the cook has cards of their own to read
    soft = List.filled(3, card(2, texture: :too_little)) + [card(8)]
    firmer = aiming_at(:too_little_texture)
    _ = table.taste(soft)
    closed_id = table.taste(soft, plan: firmer)
    open_id = table.serve([], plan: firmer)
    _ = cook.send(Server.recipes.rename(id, Edit.of("Dill pickles", "Ogórki")))

    tab = cook.open_tab("/")
    expect_words(tab, ["make it crunchier"])
    tab.visit("/recipes")
    expect_words(tab, ["make it crunchier"])
    tab.visit("/recipes/{id}")
    expect_words(tab, ["make it crunchier"])
    tab.visit("/recipes/{id}/new-batch")
    expect tab.texts(css("label:nth-of-type(2) option"))[7..]
      == ["Make it crunchier", "Make it more tender"]
    tab.visit("/my-cards")
    expect_words(tab, ["too soft"])
    tab.visit("/batches/{closed_id}")
    expect_words(tab, ["said “too soft”", "horseradish leaf", "texture (crunch)"])

    tab.visit("/batches/{open_id}")
    expect_words(tab, ["texture (crunch)", "trying: make it crunchier"])
    cook.send(Server.cards.hand_in(open_id, card(5)))
    tab.reload()
    expect_words(tab, ["your card is in", "texture (crunch)"])
    tab.click("Change my card")
    expect_words(tab, ["save my card", "texture (crunch)"])
    tab.click("Edit what's different")
    expect tab.texts(css("label:nth-of-type(2) option"))[7..]
      == ["Make it crunchier", "Make it more tender"]
  })
}
