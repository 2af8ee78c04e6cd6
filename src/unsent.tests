// A card that has been begun, and not handed in.
import test_tabs { BrowserTab, css }
import server/scenarios { TestClient, wait }
import ./account { sign_in_by_form }
import ./batches
import ./kitchen { open_batch, set_table }
import ./main { play }
import ./people { invited }
import ./recipes

with scenarios, test_tabs

const three_answers: List<Text> = ["Mark 4", "Salt: Too little", "Sourness: Too much"]

fn go_to_batch(tab: BrowserTab, number: Int) {
  tab.click("Tasting")
  tab.click("Mushroom soup, batch {number}")
}

// Whether the card on the screen has just these answers.
fn has_just(tab: BrowserTab, answers: [Text], comment: Str = "") -> Bool {
  tab.count(css("input:checked")) == answers.size
    and answers.all(answer => tab.is_checked(answer))
    and tab.value("Anything else?") == comment
}

// Batches 1 and 2 are open. Returns the cook, batch 1's id, and the tab in which Ola has given it
// three answers.
fn begin_card() -> (TestClient, Text, BrowserTab) {
  (cook, ola, id) = set_table()
  _ = open_batch(cook, cook.send(Server.recipes.list())[0].id)
  tab = ola.open_tab("/batches/{id}")
  for answer in three_answers { tab.click(answer) }
  (cook, id, tab)
}

test "a card with no comment comes back, for its own batch alone, and doesn't count yet" {
  play(() => {
    (cook, id, tab) = begin_card()
    go_to_batch(tab, 2)
    expect has_just(tab, [])
    go_to_batch(tab, 1)
    expect has_just(tab, three_answers)
    expect cook.open_tab("/batches/{id}").is_visible("No cards yet")

    if each(true, false) {
      _ = invited("Jan")
      tab.click("Sign out")
      sign_in_by_form(tab, "Jan", "a-password")
    } else {
      for step in [
        "Dill: Just right", "Texture (thickness): Just right", "Hand in my card",
        "Take back my card", "Take it back",
      ] {
        tab.click(step)
      }

      expect has_just(tab, [])
    }

    go_to_batch(tab, 1)
    expect has_just(tab, [])
  })
}
