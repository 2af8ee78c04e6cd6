// Follows "A first tasting" in README.md, press by press. Change the two together.
import test_tabs { BrowserTab, css, open_tab }
import server/scenarios { checkpoint }
import ./account { email_of, mailed_code, sign_in_by_form }
import ./main { play }
import ./screens { luck_said, rows }

with scenarios, test_tabs

fn hand_in(tab: BrowserTab, mark: Int, sourness: Str, dill: Str) {
  tab.click("Mushroom soup, batch 1")
  tab.click("Mark {mark}")
  tab.click("Salt: Just right")
  tab.click("Sourness: {sourness}")
  tab.click("Dill: {dill}")
  tab.click("Texture (thickness): Just right")
  tab.click("Hand in my card")
}

test "the README's first tasting ends with the advice that it quotes" {
  play(() => {
    (cook, since) = (open_tab("/"), checkpoint())
    sign_in_by_form(cook, "admin", "a-password")
    for step in ["Recipes", "New recipe"] { cook.click(step) }
    cook.type("Name", "Mushroom soup")
    for step in ["Soup", "Add recipe", "New batch", "Open batch 1 for tasting", "People"] {
      cook.click(step)
    }

    for (name, mark, sourness, dill) in [
      ("Ola", 3, "Too much", "Just right"),
      ("Jan", 4, "Too much", "Just right"),
      ("Ewa", 5, "Too much", "Too little"),
      ("Piotr", 8, "Just right", "Too little"),
    ] {
      cook.click("Invite someone")
      cook.type("Their name", name)
      cook.type("Their email", email_of(name))
      cook.click("Send the invitation")

      taster = open_tab("/reset#{mailed_code(name, since)}", browser: "private")
      taster.type("Password", "a-password")
      for step in ["Set password", "Sign in with it"] { taster.click(step) }
      sign_in_by_form(taster, name, "a-password")
      hand_in(taster, mark, sourness, dill)
    }

    cook.click("Tasting")
    hand_in(cook, 8, "Just right", "Too little")
    for step in ["Close the batch", "Close and see results"] { cook.click(step) }
    expect cook.texts(css(".advice h2, .reason")) == [
      "Make it less sour",
      "3 of 5 tasters said “too sour”. They marked it 4.00 on average, against 8.00 from the 2 who said “just right”. That cost the batch 2.40 points.",
    ]
    expect rows(cook, 7)[1]
      == "Not enough dill | 3 of 5 | 7.00 | 3.50 | −3.50 | −2.10 | Cost no liking"
    expect cook.texts(css(".luck")) == [luck_said("Could be chance", "10.0%")]
    expect cook.texts(css(".advice .button"))
      == ["Try it in a new batch", "Make it again unchanged"]
  })
}
