// A card that has been begun, and not handed in.
import test_tabs { BrowserTab, css }
import server/scenarios { TestClient, wait }
import ../share/results { card }
import ./account { sign_in_by_form, signed_in }
import ./batches
import ./cards
import ./kitchen { close_batch, open_batch, serve_ola }
import ./main { play }
import ./people { id_of, invited }
import ./recipes
import ./screens { fill_in }

with scenarios, test_tabs

const three_answers: List<Text> = ["Mark 4", "Salt: Too little", "Sourness: Too much"]

fn go_to_batch(tab: BrowserTab, number: Int) {
  tab.click("Tasting")
  tab.click("Mushroom soup, batch {number}")
}

// Whether the card on the screen has just these answers.
fn has_just(tab: BrowserTab, answers: [Text], comment: Str = "") -> Bool {
  tab.count(css("input:checked")) == answers.size
    and answers.all(answer => tab.is_checked(answer))
    and tab.value("Anything else?") == comment
}

// Batches 1 and 2 are open. Returns the cook, batch 1's id, and the tab in which Ola has given it
// three answers.
fn begin_card() -> (TestClient, Text, BrowserTab) {
  (cook, ola, id) = serve_ola()
  _ = open_batch(cook, cook.send(Server.recipes.list())[0].id)
  tab = ola.open_tab("/batches/{id}")
  for answer in three_answers { tab.click(answer) }
  (cook, id, tab)
}

test "a half-filled card comes back after a reload, or a look at another screen" {
  play(() => {
    (_, ola, id) = serve_ola()
    tab = ola.open_tab("/batches/{id}")
    fill_in(tab)
    tab.type("Anything else?", "Sharp!")
    if each(true, false) {
      tab.reload()
    } else {
      tab.click("Tasting")
      tab.click("Mushroom soup, batch 1")
    }

    tab.click("Hand in my card")
    expect ola.send(Server.batches.one(id)).own_card
      == card(4, salt: :too_little, sourness: :too_much, texture: :too_much, comment: "Sharp!")
  })
}

test "a card with no comment comes back, for its own batch alone, and doesn't count yet" {
  play(() => {
    (cook, id, tab) = begin_card()
    go_to_batch(tab, 2)
    expect has_just(tab, [])
    go_to_batch(tab, 1)
    expect has_just(tab, three_answers)
    expect cook.open_tab("/batches/{id}").is_visible("No cards yet")

    if each(true, false) {
      _ = invited("Jan")
      tab.click("Sign out")
      sign_in_by_form(tab, "Jan", "a-password")
    } else {
      for step in [
        "Dill: Just right", "Texture (thickness): Just right", "Hand in my card",
        "Take back my card", "Take it back",
      ] {
        tab.click(step)
      }

      expect has_just(tab, [])
    }

    go_to_batch(tab, 1)
    expect has_just(tab, [])
  })
}

test "other people's cards coming in don't disturb one that's being filled in" {
  play(() => {
    (cook, ola, id) = serve_ola()
    tab = ola.open_tab("/batches/{id}")
    fill_in(tab)
    cook.send(Server.cards.hand_in(id, card(9)))
    wait(5s)
    tab.click("Hand in my card")
    expect ola.send(Server.batches.one(id)).own_card?.mark == 4
  })
}

test "the next person at a device finds nothing of a half-filled card, however its taster left" {
  play(() => {
    (cook, id, tab) = begin_card()
    _ = invited("Jan")
    tab.type("Anything else?", "Sharp!")
    if each(true, false) { tab.click("Tasting") }
    expect not tab.stored_keys(:unsent).is_empty()
    if each(true, false) {
      tab.click("Sign out")
    } else {
      _ = cook.send(Server.people.set_disabled(id_of(cook, "Ola"), true))
      wait(1m)
      if each(true, false) { tab.reload() }
    }

    expect not tab.screen().contains("Sharp!")
    sign_in_by_form(tab, "Jan", "a-password")
    tab.visit("/batches/{id}")
    expect has_just(tab, []) and not tab.screen().contains("Sharp!")
    expect tab.stored_keys(:unsent).is_empty()
  })
}

test "each of a taster's tabs gets its own card back" {
  play(() => {
    (_, ola, id) = serve_ola()
    tabs = [ola.open_tab("/batches/{id}"), ola.open_tab("/batches/{id}")]
    for i, tab in tabs { tab.click("Mark {i + 1}") }
    for tab in tabs { tab.click("Recipes") }
    for i, tab in tabs {
      go_to_batch(tab, 1)
      expect has_just(tab, ["Mark {i + 1}"])
    }
  })
}

test "a half-filled card is forgotten once one has been handed in from somewhere else" {
  play(() => {
    (_, id, tab) = begin_card()
    if each(true, false) { tab.click("Tasting") }
    signed_in("Ola").send(Server.cards.hand_in(id, card(7)))
    wait(10s)
    go_to_batch(tab, 1)
    tab.click("Take back my card")
    tab.click("Take it back")
    expect has_just(tab, [])
  })
}

test "a card that has come back doesn't count at the close, and its cook is told and can read it" {
  play(() => {
    (cook, _, id) = serve_ola()
    tab = cook.open_tab("/batches/{id}")
    fill_in(tab)
    tab.type("Anything else?", "Sharp!")
    go_to_batch(tab, 1)
    close_batch(cook, id)
    wait(10s)
    expect tab.is_visible("The cook closed this batch before your card was in.")
    expect tab.is_visible("The batch was closed before anyone handed in a card.")
    expect tab.is_visible("Sharp!")
    tab.click("Discard")
    expect not tab.screen().contains("Sharp!")
  })
}

const questions: List<List<Text>> = [
  ["Mark 1", "Mark 4", "Mark 9"],
  ["Salt: Too little", "Salt: Just right", "Salt: Too much"],
  ["Sourness: Too little", "Sourness: Just right", "Sourness: Too much"],
  ["Dill: Too little", "Dill: Just right", "Dill: Too much"],
  [
    "Texture (thickness): Too little",
    "Texture (thickness): Just right",
    "Texture (thickness): Too much",
  ],
]

type Question = Int where 0 <= it < 5
type Choice = Int where 0 <= it < 3
type Number = Int where 1 <= it <= 2

type Step =
  | choose(Question, Choice)
  | write(Choice)
  | go_to(Number)
  | look_away_and_back
  | reload_elsewhere
  | reload
  | hand_in_and_take_back
  | change_taster

type Steps = List<Step> where it.size <= 12

data Unsent { answers: List<Text?> = List.filled(5, none), comment: Text = "" }

test "each card is as its taster left it, whatever they do in the tab" (steps: Steps) {
  set_time_limit(5m)
  follow(steps)
}

// A quick run of the test above has few inputs, so this one takes every kind of step.
test "two half-filled cards are as they were left, over a busy tasting" {
  follow([
    :choose(4, 2), :go_to(2), :choose(0, 0), :write(1), :go_to(1), :reload, :choose(4, 0),
    :look_away_and_back, :reload_elsewhere, :go_to(2), :write(0), :go_to(2), :hand_in_and_take_back,
    :go_to(1), :go_to(2), :choose(1, 1), :change_taster, :choose(2, 1), :go_to(1), :change_taster,
    :go_to(2),
  ])
}

// Takes the steps in one tab, and after each compares its card with a plain list, by batch.
fn follow(steps: [Step]) {
  play(() => {
    ((cook, ola, id), _) = (serve_ola(), invited("Jan"))
    _ = open_batch(cook, cook.send(Server.recipes.list())[0].id)
    tab = ola.open_tab("/batches/{id}")
    var left = List.filled(2, Unsent {}), number = 1, is_ola = true
    for step in steps {
      match step {
        :choose(question, choice) => {
          tab.click(questions[question][choice])
          left[number - 1].answers[question] = questions[question][choice]
        }
        :write(length) => {
          tab.type("Anything else?", "Ż".repeat(length))
          left[number - 1].comment = "Ż".repeat(length)
        }
        :go_to(other) => {
          number = other
          go_to_batch(tab, number)
        }
        :look_away_and_back => {
          tab.click("My cards")
          tab.back()
        }
        :reload_elsewhere => {
          tab.click("Recipes")
          tab.reload()
          go_to_batch(tab, number)
        }
        :reload => tab.reload()
        :hand_in_and_take_back => {
          for choices in questions { tab.click(choices[0]) }
          for button in ["Hand in my card", "Take back my card", "Take it back"] {
            tab.click(button)
          }

          left[number - 1] = Unsent {}
        }
        :change_taster => {
          is_ola = not is_ola
          tab.click("Sign out")
          sign_in_by_form(tab, if is_ola { "Ola" } else { "Jan" }, "a-password")
          go_to_batch(tab, number)
          left = List.filled(2, Unsent {})
        }
      }

      expected = left[number - 1]
      expect has_just(tab, expected.answers.filter_map(it => it), comment: expected.comment)
    }

    expect cook.send(Server.batches.open_ones()).all(batch => batch.card_count == 0)
  })
}
