// These tests break each rule in `State.rules` on purpose. The mutations never do, so nothing else
// would notice if a rule were weakened or removed.
import ../share/results { card }

const soup = Recipe { name: "Mushroom soup", dish: :soup }

const open_batch = Batch {
  recipe_id: "soup",
  number: 1,
  plan: Plan { aim: none, note: "" },
  opened_at: Moment.epoch(),
}

fn card_of(taster_id: Str, mark: Int) -> Private<SavedCard> {
  Private(taster_id, SavedCard { card: card(mark) })
}

// Ola has handed in a card for each of two batches, one of which is closed.
fn sample_kitchen() -> State {
  var db = State {}
  db.recipes.insert("soup", soup)
  db.batches.insert("open", open_batch)
  db.cards.insert(("open", "ola"), card_of("ola", 5))
  db.batches.insert("closed", Batch { ..open_batch, closed_at: Moment.epoch() })
  db.cards.insert(("closed", "ola"), card_of("ola", 5))
  db
}

// Returns whether the rules let this person make this edit to the kitchen above.
fn is_allowed(user_id: Str, role: Role, make_edit: fn(edit State)) -> Bool {
  before = sample_kitchen()
  var after = copy before, tx = saved_state.fake_tx(user_id, Moment.epoch(), role.rank)
  make_edit(edit after)
  saved_state.run_rules(before, after, edit tx)
  tx.broken_rule is none
}

test "only a cook can set someone else's name" {
  expect is_allowed("ola", :taster, db => db.names.put("ola", "Ola"))
  expect not is_allowed("jan", :taster, db => db.names.put("ola", "Ola"))
  expect is_allowed("jan", :cook, db => db.names.put("ola", "Ola"))
}

test "only a cook can add, change or delete a recipe" {
  role: Role = each(:taster, :cook)
  (id, renamed) = (each("soup", "new"), Recipe { ..soup, name: "Żurek" })
  expect is_allowed("ola", role, db => db.recipes.put(id, renamed)) == (role is :cook)
}

test "only a cook can open, change or close a batch" {
  role: Role = each(:taster, :cook)
  (id, second) = (each("open", "new"), Batch { ..open_batch, number: 2 })
  expect is_allowed("ola", role, db => db.batches.put(id, second)) == (role is :cook)
}

test "every batch has a recipe" {
  orphan = Batch { ..open_batch, recipe_id: "gone" }
  expect not is_allowed("halina", :cook, db => db.batches.put("new", orphan))
  expect not is_allowed("halina", :cook, db => db.recipes.remove("soup"))
}

test "only its taster can write, change or take back a card" {
  expect is_allowed("ola", :taster, db => db.cards.put(("open", "ola"), card_of("ola", 9)))
  expect is_allowed("ola", :taster, db => db.cards.remove(("open", "ola")))
  expect is_allowed("jan", :taster, db => db.cards.put(("open", "jan"), card_of("jan", 9)))
  expect not is_allowed("jan", :newcomer, db => db.cards.put(("open", "jan"), card_of("jan", 9)))
  expect not is_allowed("jan", :taster, db => db.cards.put(("open", "jan"), card_of("ola", 9)))
  expect not is_allowed("ola", :taster, db => db.cards.put(("open", "spare"), card_of("ola", 9)))
  expect not is_allowed("jan", :head_cook, db => db.cards.put(("open", "ola"), card_of("ola", 9)))
  expect not is_allowed("jan", :head_cook, db => db.cards.remove(("open", "ola")))
}

test "every card has a batch" {
  expect not is_allowed("ola", :taster, db => db.cards.put(("gone", "ola"), card_of("ola", 9)))
  expect not is_allowed("halina", :cook, db => db.batches.remove("open"))
}

test "a closed batch is never reopened, changed or deleted" {
  closed = Batch { ..open_batch, closed_at: Moment.epoch() }
  expect is_allowed("halina", :cook, db => db.batches.put("open", closed))
  changed = each(open_batch, Batch { ..closed, number: 7 })
  expect not is_allowed("halina", :head_cook, db => db.batches.put("closed", changed))
  expect not is_allowed("ola", :head_cook, db => {
    db.cards.remove(("closed", "ola"))
    db.batches.remove("closed")
  })
}

test "a batch's cards only change while it's open" {
  taster: Str = each("ola", "jan")
  expect not is_allowed(taster, :taster, db => db.cards.put(("closed", taster), card_of(taster, 9)))
  expect not is_allowed("ola", :taster, db => db.cards.remove(("closed", "ola")))
}
