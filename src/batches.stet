// Opening a batch for tasting, and what a cook does with it afterward.
import calls { Edit, Seen }
import server/backend { Staff, Tx, User }
import ../share/results { Results }
import ../share/tasting { Card }
import ./access { ShownBatch, Viewer }
import ./series { BatchLink, NewerAdvice }
import ./state { Batch, State }
import ./together { Together }

pub type Plan = state.Plan

// The batches that are being tasted, newest first.
export query open_ones(user: User, db: State) -> List<ShownBatch> {
  access.open_batches(db, access.viewer(user))
}

// `results` is none until the batch is closed, and `together` unless it's then a repeat with cards.
pub data BatchPage {
  batch: ShownBatch,
  own_card: Card?,
  results: Results?,
  together: Together?,
  earlier: EarlierBatch?,
  repeats: List<BatchLink>,
  newer_advice: NewerAdvice?,
}

pub data EarlierBatch { id: Text, number: Int, results: Results }

export query one(user: User, db: State, id: Text) -> BatchPage {
  claim if succeeds and db.batches.row(id) is some(saved) {
    series.are_repeats_of(db, user, saved.recipe_id, saved.number, result.repeats)
  }

  claim if succeeds and db.batches.row(id) is some(saved) and result.batch.is_closed_with_cards() {
    series.are_all_repeats_of(db, user, saved.recipe_id, saved.number, result.repeats)
  }

  claim if succeeds and result.newer_advice is some(advice) {
    series.counts_whole_series(db, id, advice)
  }

  viewer = access.viewer(user)
  page = BatchPage {
    batch: access.batch(db, viewer, id),
    own_card: access.own_card(db, viewer, id),
    results: access.results(db, viewer, id),
    together: Together.of(db, viewer, id),
    earlier: none,
    repeats: [],
    newer_advice: none,
  }

  // Only a batch that's closed with cards is compared or repeated.
  if not page.batch.is_closed_with_cards() { return page }
  siblings = access.batches_of(db, viewer, page.batch.recipe.id)
  earlier = batch_to_compare(db, viewer, page.batch, siblings)
  repeats = series.repeats_among(siblings).get(page.batch.number) else []
  newer_advice = series.newer_advice(db, page.batch, siblings)
  BatchPage { ..page, earlier, repeats, newer_advice }
}

// The nearest earlier batch that's closed with cards.
fn batch_to_compare(
  db: State,
  viewer: Viewer,
  batch: ShownBatch,
  siblings: [ShownBatch],
) -> EarlierBatch? {
  earlier =
    try siblings.last_where(other => other.number < batch.number and other.is_closed_with_cards())
  EarlierBatch {
    id: earlier.id,
    number: earlier.number,
    results: try access.results(db, viewer, earlier.id),
  }
}

// `repeatable` has the numbers of the batches that are closed and have cards, from the highest.
pub data NextBatch { recipe: access.ShownRecipe, number: Int, repeatable: List<Int> }

export query next(cook: Staff, db: State, recipe_id: Text) -> NextBatch {
  viewer = access.cook(cook)
  tasted = access.batches_of(db, viewer, recipe_id).filter(batch => batch.is_closed_with_cards())
  NextBatch {
    recipe: access.recipe(db, viewer, recipe_id),
    number: next_number(db, recipe_id),
    repeatable: tasted.map(batch => batch.number).reversed(),
  }
}

fn next_number(db: State, recipe_id: Str) -> Int {
  claim result == 1 or any id: Text {
    db.batches.row(id) is some(last) and last.recipe_id == recipe_id and last.number == result - 1
  }

  claim result >= 1
  claim every id: Text {
    if db.batches.row(id) is some(batch) and batch.recipe_id == recipe_id { batch.number < result }
  }

  var highest = 0
  for (_, batch) in db.batches.all_with_key(it => it.recipe, recipe_id).to_list() {
    highest = max(highest, batch.number)
  }

  highest + 1
}

// Returns the new batch's id. The cook says which number they're opening, so that two cooks who
// both set out to open batch 3 don't get a batch 4 as well.
export mutation open(
  _: Staff,
  edit db: State,
  edit tx: Tx,
  recipe_id: Text,
  seen_number: Seen<Int>,
  plan: Plan,
) -> Text {
  if not db.recipes.has(recipe_id) { fail access.no_such_recipe() }
  number = next_number(db, recipe_id)
  seen_number.check_unchanged(
    number,
    message: "Another cook has just opened or deleted a batch of this recipe.",
  )
  batch = Batch { recipe_id, number, plan, opened_at: tx.now }
  check_repeat(db, batch)
  id = tx.new_id()
  db.batches.insert(id, batch)
  id
}

fn check_repeat(db: State, batch: Batch) {
  original = batch.plan.repeat_of else return
  if batch.plan.aim is not none {
    fail calls.invalid("A repeat is made unchanged, so it can't try an adjustment.")
  }

  if original >= batch.number or not db.can_be_repeated(batch.recipe_id, original) {
    fail calls.invalid(
      "A repeat has to be of an earlier batch of this recipe that's closed and has cards."
    )
  }
}

export mutation change_plan(cook: Staff, edit db: State, id: Text, change: Edit<Plan>) -> Plan {
  claim if succeeds and (old db).batches.row(id) is some(was) {
    db.batches.row(id) == Batch { ..was, plan: result }
      and db.batches.differs_only_at((old db).batches, id)
  }

  var batch = access.batch_to_change(db, cook, id)
  batch.plan = change.over(batch.plan)
  check_repeat(db, batch)
  db.batches.put(id, batch)
  batch.plan
}

// Closing can't be undone, so it's refused unless the batch has the number of cards and the plan
// that it had when the cook was asked.
export mutation close(
  cook: Staff,
  edit db: State,
  edit tx: Tx,
  id: Text,
  seen_cards: Seen<Int>,
  seen_plan: Seen<Plan>,
) {
  claim succeeds
    == ((old db).batches.row(id) is some(was)
      and was.closed_at is none
      and (old db).cards.count_under(id) == seen_cards.value
      and was.plan == seen_plan.value)
  claim if succeeds and (old db).batches.row(id) is some(was) {
    db.batches.row(id) is some(now)
      and now == Batch { ..was, closed_at: tx.now, together: now.together }
      and (now.together.is_empty() or (was.plan.repeat_of is not none and seen_cards.value > 0))
      and db.batches.differs_only_at((old db).batches, id)
  }

  var batch = access.batch_to_change(db, cook, id)
  seen_cards.check_unchanged(
    db.cards.count_under(id),
    message: "A card has just come in or been taken back, so the batch is still open. Look again before you close it.",
  )

  seen_plan.check_unchanged(
    batch.plan,
    message: "Another cook has just changed what's different about this batch, so it's still open. Look again before you close it.",
  )

  batch.closed_at = tx.now
  batch.together = counted_at_close(db, access.cook(cook), id)
  db.batches.put(id, batch)
}

// The ids of the batches that this one's Together counts if it's closed now. There are none unless
// it's a repeat with cards.
fn counted_at_close(db: State, cook: Viewer, id: Str) -> List<Text> {
  batch = access.batch(db, cook, id)
  if batch.plan?.repeat_of is none or batch.card_count == 0 { return [] }
  series.of(batch, access.batches_of(db, cook, batch.recipe.id)).map(it => it.id)
}

// For a batch that was opened by mistake.
export mutation delete(cook: Staff, edit db: State, id: Text, seen_plan: Seen<Plan>) {
  batch = access.batch_to_change(db, cook, id)
  if db.cards.count_under(id) > 0 {
    fail calls.invalid("Someone has handed in a card for this batch, so it can't be deleted.")
  }

  seen_plan.check_unchanged(
    batch.plan,
    message: "Another cook has just changed what's different about this batch, so it hasn't been deleted.",
  )

  db.batches.remove(id)
}
