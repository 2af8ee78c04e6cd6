// Helpers that set up a kitchen for a scene.
import calls { Seen }
import test_tabs { BrowserTab }
import server/scenarios { TestClient }
import ../share/dishes { Dish }
import ../share/results { card }
import ../share/tasting { Card, Complaint, Mark }
import ./account { signed_in }
import ./batches { Plan }
import ./people { invited }
import ./recipes
import ./cards

// ## A table of tasters

// The head cook, their tasters, and the recipe that they're testing.
pub data Table { cook: TestClient, panel: List<TestClient>, recipe_id: Text }

const names: List<Text> = [
  "Ola", "Jan", "Ewa", "Piotr", "Zofia", "Marek", "Kasia", "Tomek", "Basia", "Wojtek",
]

// The panel is in the order of those names, and the recipe is "Mushroom soup" or "Dill pickles".
pub fn Table.new(taster_count: Int = 6, dish: Dish = :soup) -> Table {
  cook = signed_in("admin")
  recipe_id = if dish is :soup { add_soup(cook) } else { add_pickles(cook) }
  Table { cook, panel: names[..taster_count].map(name => invited(name).0), recipe_id }
}

// Opens a batch, has the first tasters hand in these cards, and returns its id.
pub fn Table.serve(self, cards: [Card], plan: Plan = no_plan) -> Text {
  id = open_batch(@cook, @recipe_id, plan: plan)
  for i, filled_in in cards { @panel[i].send(Server.cards.hand_in(id, filled_in)) }
  id
}

// The same, and closes it.
pub fn Table.taste(self, cards: [Card], plan: Plan = no_plan) -> Text {
  id = @serve(cards, plan: plan)
  close_batch(@cook, id)
  id
}

// Opens the cook's page on that batch.
pub fn Table.page(self, id: Str) -> BrowserTab { @cook.open_tab("/batches/{id}") }

// For a scene about one card. Returns the cook and the only taster of a new table, and the id of a
// batch that's waiting for her.
pub fn serve_ola() -> (TestClient, TestClient, Text) {
  table = Table(taster_count: 1)
  (table.cook, table.panel[0], table.serve([]))
}

// ## What any cook can do

pub fn add_soup(cook: TestClient) -> Text { cook.send(Server.recipes.add("Mushroom soup", :soup)) }

pub fn add_pickles(cook: TestClient) -> Text {
  cook.send(Server.recipes.add("Dill pickles", :pickles))
}

// Opens the next batch of a recipe, and returns its id.
pub fn open_batch(cook: TestClient, recipe_id: Str, plan: Plan = no_plan) -> Text {
  number = cook.send(Server.batches.next(recipe_id)).number
  cook.send(Server.batches.open(recipe_id, Seen.of(number), plan))
}

pub fn close_batch(cook: TestClient, id: Str) {
  batch = cook.send(Server.batches.one(id)).batch
  plan = batch.plan else panic("a cook sees the plan")
  cook.send(Server.batches.close(id, Seen.of(batch.card_count), Seen.of(plan)))
}

// ## Plans and cards

pub const no_plan = Plan { aim: none, note: "" }

pub fn repeat_of(number: Int) -> Plan { Plan { ..no_plan, repeat_of: number } }

pub fn aiming_at(complaint: Complaint) -> Plan { Plan { ..no_plan, aim: complaint } }

// The tasters whose positions are listed say "too sour".
pub fn marked(marks: [Mark], too_sour: [Int]) -> List<Card> {
  List.filled_by(
    marks.size,
    i => card(marks[i], sourness: if too_sour.has(i) { :too_much } else { :just_right }),
  )
}

// The commonest complaint here is about the dill, but it's the sourness that costs marks.
pub fn sour_soup_cards() -> List<Card> {
  [
    card(3, sourness: :too_much, comment: "Far too sharp for me."),
    card(4, sourness: :too_much, dill: :too_little),
    card(9, comment: "Just like babcia's."),
    card(4, salt: :too_little, sourness: :too_much),
    card(5, salt: :too_little, sourness: :too_much, dill: :too_little, texture: :too_much),
    card(6, salt: :too_little, comment: " "),
    card(7, salt: :too_little, texture: :too_much),
    card(8, dill: :too_little),
    card(8, dill: :too_little),
    card(6, sourness: :too_little, dill: :too_little),
  ]
}
