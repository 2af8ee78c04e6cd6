// Helpers that set up a kitchen for a scene.
import calls { Seen }
import server/scenarios { TestClient }
import ../share/results { card }
import ../share/tasting { Card }
import ./account { signed_in }
import ./batches { Plan }
import ./people { invited }
import ./recipes
import ./cards

pub const no_plan = Plan { aim: none, note: "" }

pub fn repeat_of(number: Int) -> Plan { Plan { ..no_plan, repeat_of: number } }

// Opens the next batch of a recipe, and returns its id.
pub fn open_batch(cook: TestClient, recipe_id: Str, plan: Plan = no_plan) -> Text {
  number = cook.send(Server.batches.next(recipe_id)).number
  cook.send(Server.batches.open(recipe_id, Seen.of(number), plan))
}

pub fn add_soup(cook: TestClient) -> Text { cook.send(Server.recipes.add("Mushroom soup", :soup)) }

pub fn close_batch(cook: TestClient, id: Str) {
  batch = cook.send(Server.batches.one(id)).batch
  plan = batch.plan else panic("a cook sees the plan")
  cook.send(Server.batches.close(id, Seen.of(batch.card_count), Seen.of(plan)))
}

// Returns the cook, a taster called Ola, and the id of an open batch.
pub fn set_table() -> (TestClient, TestClient, Text) {
  cook = signed_in("admin")
  id = open_batch(cook, add_soup(cook))
  (cook, invited("Ola").0, id)
}

const names: List<Text> = [
  "Ola", "Jan", "Ewa", "Piotr", "Zofia", "Marek", "Kasia", "Tomek", "Basia", "Wojtek",
]

pub fn tasters(count: Int) -> List<TestClient> { names[..count].map(name => invited(name).0) }

// Opens a batch, has the first tasters hand in these cards, closes it, and returns its id.
pub fn taste_batch(
  cook: TestClient,
  recipe_id: Str,
  panel: [TestClient],
  cards: [Card],
  plan: Plan = no_plan,
) -> Text {
  id = open_batch(cook, recipe_id, plan: plan)
  for i, filled_in in cards { panel[i].send(Server.cards.hand_in(id, filled_in)) }
  close_batch(cook, id)
  id
}

// The commonest complaint here is about the dill, but it's the sourness that costs marks.
pub fn sour_soup_cards() -> List<Card> {
  [
    card(3, sourness: :too_much, comment: "Far too sharp for me."),
    card(4, sourness: :too_much, dill: :too_little),
    card(9, comment: "Just like babcia's."),
    card(4, salt: :too_little, sourness: :too_much),
    card(5, salt: :too_little, sourness: :too_much, dill: :too_little, texture: :too_much),
    card(6, salt: :too_little, comment: " "),
    card(7, salt: :too_little, texture: :too_much),
    card(8, dill: :too_little),
    card(8, dill: :too_little),
    card(6, sourness: :too_little, dill: :too_little),
  ]
}
