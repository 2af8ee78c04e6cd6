// Who may see and do what. Queries and mutations get their rows from these functions, and don't
// test the user themselves. An export that's only for cooks says so by taking `Staff`.
import calls { CallError }
import server/backend { Staff, User }
import server/private_rows { Private }
import ../share/dishes { Dish }
import ../share/results { Results }
import ../share/roles { Role }
import ../share/tasting { Card, SignedCard }
import ./card_rows
import ./naming { RecipeName }
import ./state { Batch, Plan, Recipe, SavedCard, State }

// Someone who has been let into the kitchen. Only this module can make one, so an export can't skip
// the check, or ask as someone else.
pub check Viewer { pub readonly id: Text, pub readonly is_cook: Bool }

pub fn viewer(user: User) -> Viewer {
  claim succeeds == (user.role >= Role.taster.rank)
  claim if succeeds {
    result.id == user.id and result.is_cook == (user.role >= Role.cook.rank)
  }

  if user.role < Role.taster.rank {
    fail calls.forbidden("A cook has to let you in first.").with_code(roles.waiting_code)
  }

  Viewer { id: user.id, is_cook: user.role >= Role.cook.rank }
}

pub fn cook(staff: Staff) -> Viewer { Viewer { id: staff.id, is_cook: true } }

pub fn check_head_cook(staff: Staff) {
  claim succeeds == (staff.role >= Role.head_cook.rank)

  if staff.role < Role.head_cook.rank { fail calls.forbidden("Only the head cook can give roles.") }
}

// ## Recipes
// Everyone in the kitchen sees all of them.

pub data ShownRecipe { key id: Text, name: RecipeName, dish: Dish }

fn show_recipe(id: Str, saved: Recipe) -> ShownRecipe {
  ShownRecipe { id, name: saved.name, dish: saved.dish }
}

pub fn recipes(db: State, _viewer: Viewer) -> List<ShownRecipe> {
  db.recipes.all().map(row => show_recipe(row.key(), row.value()))
}

pub fn recipe(db: State, _viewer: Viewer, id: Str) -> ShownRecipe {
  show_recipe(id, db.recipes.get(id) else fail no_such_recipe())
}

pub fn no_such_recipe() -> CallError {
  calls.not_found("There's no such recipe. It may have been deleted.")
}

// ## Batches

// `plan` is none if the viewer may not see it yet.
pub data ShownBatch {
  key id: Text,
  recipe: ShownRecipe,
  number: Int,
  plan: Plan?,
  opened_at: Moment,
  closed_at: Moment?,
  card_count: Int,
  has_own_card: Bool,
}

pub fn ShownBatch.is_closed_with_cards(self) -> Bool { @closed_at is not none and @card_count > 0 }

fn show_batch(db: State, asker: Viewer, id: Str, saved: Batch) -> ShownBatch {
  // Knowing that there's less vinegar this time would sway a taster.
  claim (result.plan is none) == (saved.closed_at is none and not asker.is_cook)

  its_recipe = db.recipes.get(saved.recipe_id) else panic("every batch has a recipe")
  may_see_plan = asker.is_cook or saved.closed_at is not none
  ShownBatch {
    id,
    recipe: show_recipe(saved.recipe_id, its_recipe),
    number: saved.number,
    plan: if may_see_plan { saved.plan } else { none },
    opened_at: saved.opened_at,
    closed_at: saved.closed_at,
    card_count: db.cards.count_under(id),
    has_own_card: db.cards.has((id, asker.id)),
  }
}

pub fn batch(db: State, asker: Viewer, id: Str) -> ShownBatch {
  show_batch(db, asker, id, saved_batch(db, id))
}

// Newest first.
pub fn open_batches(db: State, asker: Viewer) -> List<ShownBatch> {
  rows = db.batches.all_by(it => it.open_since).reversed().to_list()
  rows.map(((id, saved)) => show_batch(db, asker, id, saved))
}

// The last to be closed comes first.
pub fn last_closed_batches(db: State, asker: Viewer, count: Int) -> List<ShownBatch> {
  rows = db.batches.all_by(it => it.closed_since).reversed().limit(count).to_list()
  rows.map(((id, saved)) => show_batch(db, asker, id, saved))
}

// In order, from batch 1.
pub fn batches_of(db: State, asker: Viewer, recipe_id: Str) -> List<ShownBatch> {
  claim every j in 0..result.size {
    every i in 0..j { result[i].number <= result[j].number }
  }

  claim every shown in result {
    db.batches.row(shown.id) is some(saved)
      and saved.recipe_id == recipe_id
      and saved.number == shown.number
      and saved.closed_at == shown.closed_at
      and db.cards.count_under(shown.id) == shown.card_count
      and shown.plan
        == if asker.is_cook or saved.closed_at is not none { some(saved.plan) } else { none }
  }

  claim every id: Text {
    if db.batches.row(id)?.recipe_id == recipe_id {
      any shown in result { shown.id == id }
    }
  }

  rows = db.batches.all_with_key(it => it.recipe, recipe_id).to_list()
  rows.map(((id, saved)) => show_batch(db, asker, id, saved)).sorted_by(shown => shown.number)
}

// Those that the viewer has a card for, newest first.
pub fn batches_tasted(db: State, asker: Viewer) -> List<ShownBatch> {
  card_rows.of_taster(db, asker.id).reversed().map(((id, _)) => {
    show_batch(db, asker, id, db.batches.get(id) else panic("every card has a batch"))
  })
}

pub fn batch_to_change(db: State, _cook: Staff, id: Str) -> Batch {
  saved = saved_batch(db, id)
  if saved.closed_at is not none { fail calls.invalid("This batch has already been closed.") }
  saved
}

fn saved_batch(db: State, id: Str) -> Batch {
  db.batches.get(id) else fail calls.not_found("There's no such batch. It may have been deleted.")
}

// ## Cards

pub fn own_card(db: State, asker: Viewer, batch_id: Str) -> Card? {
  claim if result is not none { db.cards.row((batch_id, asker.id))?.owner == asker.id }
  claim if db.cards.row((batch_id, asker.id)) is some(stored) and stored.owner == asker.id {
    identical(result, some(card_in(stored)))
  }

  stored = try db.cards.get((batch_id, asker.id))
  stored.read(private_rows.read_as(asker.id))?.card
}

pub fn own_card_to_change(db: State, asker: Viewer, batch_id: Str) -> Card? {
  if saved_batch(db, batch_id).closed_at is not none {
    fail calls.invalid(
      "The cook has closed this batch, so it's too late to hand in or change a card."
    )
  }

  own_card(db, asker, batch_id)
}

// This and `Together.of` are the only ways to learn anything from other people's cards, even for a
// cook.
pub fn results(db: State, _asker: Viewer, batch_id: Str) -> Results? {
  claim (result is not none) == (db.batches.row(batch_id)?.closed_at is not none)

  // They come from all of this batch's cards, once each, and no others.
  claim if result is some(found) { identical(found, Results.of(cards_of(db, batch_id))) }

  if db.batches.get(batch_id)?.closed_at is none { return none }
  Results.of(all_cards(db, batch_id))
}

// This doesn't ask whether the batch is closed. The claim in main.stet lets only `results` call it.
fn all_cards(db: State, batch_id: Str) -> List<Card> {
  claim identical(result, cards_of(db, batch_id))

  card_rows.of_batch(db, batch_id).map(((_, stored)) => {
    saved = stored.read(private_rows.read_as(stored.owner)) else panic("it's read as its owner")
    saved.card
  })
}

// Nor does this, and that claim lets only `Together.of` call it. It leaves out the comments, which
// Together doesn't show, and which would be most of the copying for a long series.
pub fn signed_cards(db: State, batch_id: Str) -> List<SignedCard> {
  claim identical(result, signed_cards_of(db, batch_id))

  card_rows.of_batch(db, batch_id).map((((_, taster_id), stored)) => {
    saved = stored.read(private_rows.read_as(stored.owner)) else panic("it's read as its owner")
    SignedCard { taster_id, card: Card { ..saved.card, comment: "" } }
  })
}

pub spec fn signed_cards_of(db: State, batch_id: Str) -> [SignedCard] {
  card_rows.rows_of(db, batch_id).map(((key, stored)) => SignedCard {
    taster_id: key.1,
    card: Card { ..card_in(stored), comment: "" },
  })
}

spec fn cards_of(db: State, batch_id: Str) -> [Card] {
  card_rows.rows_of(db, batch_id).map(((_, stored)) => card_in(stored))
}

pub spec fn card_in(stored: Private<SavedCard>) -> Card {
  (stored.read(private_rows.read_as(stored.owner)) else never).card
}
