// These tests break each rule in `State.rules` on purpose. The mutations never do, so nothing else
// would notice if a rule were weakened or removed.

const soup = Recipe { name: "Mushroom soup", dish: :soup }

const open_batch = Batch {
  recipe_id: "soup",
  number: 1,
  plan: Plan { aim: none, note: "" },
  opened_at: Moment.epoch(),
}

fn kitchen() -> State {
  var db = State {}
  db.recipes.insert("soup", soup)
  db.batches.insert("open", open_batch)
  db
}

// Returns whether the rules let this person make this edit to the kitchen above.
fn is_allowed(user_id: Str, role: Role, make_edit: fn(edit State)) -> Bool {
  before = kitchen()
  var after = copy before, tx = saved_state.fake_tx(user_id, Moment.epoch(), role.rank)
  make_edit(edit after)
  saved_state.run_rules(before, after, edit tx)
  tx.broken_rule is none
}

test "only a cook can set someone else's name" {
  expect is_allowed("ola", :taster, db => db.names.put("ola", "Ola"))
  expect not is_allowed("jan", :taster, db => db.names.put("ola", "Ola"))
  expect is_allowed("jan", :cook, db => db.names.put("ola", "Ola"))
}

test "only a cook can add, change or delete a recipe" {
  role: Role = each(:taster, :cook)
  (id, renamed) = (each("soup", "new"), Recipe { ..soup, name: "Żurek" })
  expect is_allowed("ola", role, db => db.recipes.put(id, renamed)) == (role is :cook)
}

test "only a cook can open, change or close a batch" {
  role: Role = each(:taster, :cook)
  (id, second) = (each("open", "new"), Batch { ..open_batch, number: 2 })
  expect is_allowed("ola", role, db => db.batches.put(id, second)) == (role is :cook)
}

test "every batch has a recipe" {
  orphan = Batch { ..open_batch, recipe_id: "gone" }
  expect not is_allowed("halina", :cook, db => db.batches.put("new", orphan))
  expect not is_allowed("halina", :cook, db => db.recipes.remove("soup"))
}
