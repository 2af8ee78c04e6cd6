// Helpers that set up a kitchen for a scene.
import calls { Seen }
import server/scenarios { TestClient }
import ./batches { Plan }
import ./recipes

pub const no_plan = Plan { aim: none, note: "" }

// Opens the next batch of a recipe, and returns its id.
pub fn open_batch(cook: TestClient, recipe_id: Str, plan: Plan = no_plan) -> Text {
  number = cook.send(Server.batches.next(recipe_id)).number
  cook.send(Server.batches.open(recipe_id, Seen.of(number), plan))
}

pub fn add_soup(cook: TestClient) -> Text { cook.send(Server.recipes.add("Mushroom soup", :soup)) }
