// Helpers that set up a kitchen for a scene.
import calls { Seen }
import server/scenarios { TestClient }
import ../share/tasting { Answer, Card, Mark }
import ./batches { Plan }
import ./recipes

pub const no_plan = Plan { aim: none, note: "" }

// Opens the next batch of a recipe, and returns its id.
pub fn open_batch(cook: TestClient, recipe_id: Str, plan: Plan = no_plan) -> Text {
  number = cook.send(Server.batches.next(recipe_id)).number
  cook.send(Server.batches.open(recipe_id, Seen.of(number), plan))
}

pub fn add_soup(cook: TestClient) -> Text { cook.send(Server.recipes.add("Mushroom soup", :soup)) }

// A card on which everything is just right, unless it's said not to be.
pub fn card(
  mark: Mark,
  salt: Answer = :just_right,
  sourness: Answer = :just_right,
  dill: Answer = :just_right,
  texture: Answer = :just_right,
  comment: Str = "",
) -> Card {
  Card { mark, salt, sourness, dill, texture, comment }
}
