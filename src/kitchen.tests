// Helpers that set up a kitchen for a scene.
import calls { Seen }
import server/scenarios { TestClient }
import ./account { signed_in }
import ./batches { Plan }
import ./people { invited }
import ./recipes

pub const no_plan = Plan { aim: none, note: "" }

// Opens the next batch of a recipe, and returns its id.
pub fn open_batch(cook: TestClient, recipe_id: Str, plan: Plan = no_plan) -> Text {
  number = cook.send(Server.batches.next(recipe_id)).number
  cook.send(Server.batches.open(recipe_id, Seen.of(number), plan))
}

pub fn add_soup(cook: TestClient) -> Text { cook.send(Server.recipes.add("Mushroom soup", :soup)) }

pub fn close_batch(cook: TestClient, id: Str) {
  count = cook.send(Server.batches.one(id)).batch.card_count
  cook.send(Server.batches.close(id, Seen.of(count)))
}

// Returns the cook, a taster called Ola, and the id of an open batch.
pub fn set_table() -> (TestClient, TestClient, Text) {
  cook = signed_in("admin")
  id = open_batch(cook, add_soup(cook))
  (cook, invited("Ola").0, id)
}
