// These tests break each rule in state.stet on purpose. The mutations never do, so nothing else
// would notice if a rule were weakened or removed.
import system
import ../share/results { card }

const soup = Recipe { name: "Mushroom soup", dish: :soup }

const open_batch = Batch {
  recipe_id: "soup",
  number: 1,
  plan: Plan { aim: none, note: "" },
  opened_at: Moment.epoch(),
}

fn card_of(taster_id: Str, mark: Int) -> Private<SavedCard> {
  Private(taster_id, SavedCard { card: card(mark) })
}

const closed_batch = Batch { ..open_batch, number: 2, closed_at: Moment.epoch() }

// Ola has handed in a card for each of the soup's two batches. The pickles have no batch yet.
fn sample_kitchen() -> State {
  var db = State {}
  db.recipes.insert("soup", soup)
  db.recipes.insert("pickles", Recipe { name: "Dill pickles", dish: :pickles })
  db.batches.insert("open", open_batch)
  db.cards.insert(("open", "ola"), card_of("ola", 5))
  db.batches.insert("closed", closed_batch)
  db.cards.insert(("closed", "ola"), card_of("ola", 5))
  db
}

// Returns the rule that stops this person from making this edit to the kitchen above. The tests ask
// for it by name, so that one rule can't hide the loss of another.
fn refusal(user_id: Str, role: Role, make_edit: fn(edit State)) -> Text? {
  before = sample_kitchen()
  var after = copy before, tx = saved_state.fake_tx(user_id, Moment.epoch(), role.rank)
  make_edit(edit after)
  broken_rule(before, after, edit tx)
}

fn cooks_refusal(make_edit: fn(edit State)) -> Text? { refusal("halina", :head_cook, make_edit) }

test "only a cook can set someone else's name" {
  rule = "only a cook can set someone else's name"
  expect refusal("ola", :taster, db => db.names.put("ola", "Ola")) is none
  expect refusal("jan", :taster, db => db.names.put("ola", "Ola")) == rule
  expect refusal("jan", :cook, db => db.names.put("ola", "Ola")) is none
}

// Adds an account that has a password, as one does once its invitation has been accepted.
fn add_member(edit tx: saved_state.Tx, name: Str) -> Text {
  with Fs, Disk, FileInfo, FileControl = system.FakeDisk.new() {
    with saved_state.Store = database.open(store_options) {
      password = members.hash_password("a-password", database)
      members.add_account(edit tx, "{name}@example.com", password, database).id
    }
  }
}

fn broken_rule(before: State, after: State, edit tx: saved_state.Tx) -> Text? {
  saved_state.run_rules(before, after, edit tx)
  tx.broken_rule.map(broken => "{broken.text()}")
}

test "only a head cook can give any role but a taster's" {
  (giver, given) = (Role.all[each(0..4)], Role.all[each(0..4)])
  var tx = saved_state.fake_tx("halina", Moment.epoch(), giver.rank)
  id = add_member(edit tx, "ola")
  members.set_role(edit tx, id, given.rank, members.allowed_by_app(), database)
  may_give = giver is :head_cook or (giver is :cook and given is :taster)
  expect (broken_rule(State {}, State {}, edit tx) else "")
    == if may_give { "" } else { "only a head cook can give any role but a taster's" }
}

// Returns a change of the head cook's, and a kitchen in which Halina, who is a head cook too, has
// invited Ola. Then come Halina's id and Ola's.
fn pending_invitation() -> (saved_state.Tx, State, Text, Text) {
  var tx = saved_state.fake_tx("admin", Moment.epoch(), Role.head_cook.rank), db = State {}
  halina = add_member(edit tx, "halina")
  members.set_role(edit tx, halina, Role.head_cook.rank, members.allowed_by_app(), database)
  ola = members.add_account(edit tx, "ola@example.com", members.no_password(), database).id
  db.invitations.insert(ola, SavedInvitation { owner_id: halina })
  (tx, db, halina, ola)
}

test "an invitation belongs to whoever chose its role" {
  var (tx, db, _, ola) = pending_invitation()
  members.set_role(edit tx, ola, Role.cook.rank, members.allowed_by_app(), database)
  expect broken_rule(db, db, edit tx) == "an invitation belongs to whoever chose its role"
}

test "an invitation keeps its owner until a cook takes it over" {
  var (tx, db, _, _) = pending_invitation()
  (before, after) = each((db, State {}), (State {}, db))
  expect broken_rule(before, after, edit tx)
    == "an invitation keeps its owner until a cook takes it over"
  expect refusal("jan", :taster, it => it.invitations.put("ola", SavedInvitation {
    owner_id: "jan",
  })) == "an invitation keeps its owner until a cook takes it over"
}

test "an invitation lasts only while its owner could send it" {
  var (tx, db, halina, _) = pending_invitation()
  expect broken_rule(db, db, edit tx) is none
  if each(true, false) {
    members.disable(edit tx, halina, members.allowed_by_app(), database)
  } else {
    members.set_role(edit tx, halina, Role.cook.rank, members.allowed_by_app(), database)
  }

  expect broken_rule(db, db, edit tx) == "an invitation lasts only while its owner could send it"
}

test "only a cook can add, change or delete a recipe" {
  role: Role = each(:taster, :cook)
  expected: Text? = if role is :taster {
    "only a cook can add, change or delete a recipe"
  } else {
    none
  }

  (id, renamed) = (each("soup", "new"), Recipe { ..soup, name: "Żurek" })
  expect refusal("ola", role, db => db.recipes.put(id, renamed)) == expected
  expect refusal("ola", role, db => db.recipes.remove("pickles")) == expected
}

test "a recipe never takes a name that reads like another's" {
  (id, name) = (each("new", "pickles"), "mushroom  soup")
  expect cooks_refusal(db => db.recipes.put(id, Recipe { name, dish: :pickles }))
    == "a recipe never takes a name that reads like another's"
  expect cooks_refusal(db => db.recipes.put("soup", Recipe { ..soup, name })) is none
}

test "a new or changed name is legible" {
  (rule, name) = ("a new or changed name is legible", each("\u{ad}", "\u{202e}alO"))
  id = each("new", "soup")
  expect cooks_refusal(db => db.recipes.put(id, Recipe { ..soup, name })) == rule
  expect cooks_refusal(db => db.names.put("ola", name)) == rule
}

test "a recipe's dish never changes" {
  expect cooks_refusal(db => db.recipes.put("soup", Recipe { ..soup, dish: :pickles }))
    == "a recipe's dish never changes"
}

test "only a cook can open, change or close a batch" {
  role: Role = each(:taster, :cook)
  expected: Text? = if role is :taster {
    "only a cook can open, change or close a batch"
  } else {
    none
  }

  (id, batch) = each(
    ("new", Batch { ..open_batch, number: 3 }),
    ("open", Batch { ..open_batch, plan: Plan { aim: :too_much_salt, note: "Less stock" } }),
    ("open", Batch { ..open_batch, closed_at: Moment.epoch() }),
  )
  expect refusal("ola", role, db => db.batches.put(id, batch)) == expected
}

test "a batch keeps its recipe, number and opening time" {
  changed = each(
    Batch { ..open_batch, recipe_id: "pickles" },
    Batch { ..open_batch, number: 3 },
    Batch { ..open_batch, opened_at: Moment.epoch() + 1h },
  )
  expect cooks_refusal(db => db.batches.put("open", changed))
    == "a batch keeps its recipe, number and opening time"
}

test "a repeat is of an earlier batch with results, and adjusts nothing" {
  rule = "a repeat is of an earlier batch with results, and adjusts nothing"
  plan = Plan { aim: none, note: "", repeat_of: 2 }
  repeat = Batch { ..open_batch, number: 3, plan }
  expect cooks_refusal(db => db.batches.put("new", repeat)) is none
  (id, unfair) = each(
    ("new", Batch { ..repeat, plan: Plan { ..plan, aim: :too_much_salt } }),
    ("new", Batch { ..repeat, plan: Plan { ..plan, repeat_of: 1 } }),
    ("new", Batch { ..repeat, recipe_id: "pickles" }),
    ("open", Batch { ..open_batch, plan }),
  )
  expect cooks_refusal(db => db.batches.put(id, unfair)) == rule
  expect cooks_refusal(db => {
    db.batches.put("empty", Batch { ..closed_batch, number: 3 })
    db.batches.put("new", Batch { ..repeat, number: 4, plan: Plan { ..plan, repeat_of: 3 } })
  }) == rule
}

test "a closed repeat with cards counts its recipe's closed batches, once each" {
  rule = "a closed repeat with cards counts its recipe's closed batches, once each"
  repeat = Batch { ..open_batch, number: 3, plan: Plan { aim: none, note: "", repeat_of: 2 } }
  var before = sample_kitchen()
  before.batches.insert("repeat", repeat)
  before.batches.insert("empty", Batch { ..closed_batch, number: 4 })
  before.batches.insert("jar", Batch { ..closed_batch, recipe_id: "pickles" })
  for id in ["repeat", "jar"] { before.cards.insert((id, "ola"), card_of("ola", 5)) }
  (together, is_closed, is_fair): (List<Text>, Bool, Bool) = each(
    (["closed", "repeat"], true, true),
    (["closed", "repeat"], false, false),
    ([], true, false),
    (["closed"], true, false),
    (["closed", "closed", "repeat"], true, false),
    (["open", "closed", "repeat"], true, false),
    (["closed", "repeat", "empty"], true, false),
    (["jar", "closed", "repeat"], true, false),
  )
  var after = copy before, tx = saved_state.fake_tx("halina", Moment.epoch(), Role.cook.rank)
  closed_at = if is_closed { some(Moment.epoch()) } else { none }
  after.batches.put("repeat", Batch { ..repeat, closed_at, together })
  expect (broken_rule(before, after, edit tx) else "") == if is_fair { "" } else { rule }
}

test "each batch of a recipe has a number of its own, from 1" {
  rule = "each batch of a recipe has a number of its own, from 1"
  number = each(0, 1, 2)
  expect cooks_refusal(db => db.batches.put("new", Batch { ..open_batch, number })) == rule
  expect cooks_refusal(db => {
    for id in ["new", "newer"] { db.batches.put(id, Batch { ..open_batch, number: 3 }) }
  }) == rule

  expect cooks_refusal(db => db.batches.put("new", Batch { ..open_batch, recipe_id: "pickles" }))
    is none
}

test "every batch has a recipe" {
  rule = "every batch has a recipe"
  expect cooks_refusal(db => db.batches.put("new", Batch { ..open_batch, recipe_id: "gone" }))
    == rule
  expect cooks_refusal(db => db.recipes.remove("soup")) == rule
}

test "only its taster can write, change or take back a card" {
  rule = "only its taster can write, change or take back a card"
  (olas, jans) = (card_of("ola", 9), card_of("jan", 9))
  expect refusal("ola", :taster, db => db.cards.put(("open", "ola"), olas)) is none
  expect refusal("ola", :taster, db => db.cards.remove(("open", "ola"))) is none
  expect refusal("jan", :taster, db => db.cards.put(("open", "jan"), jans)) is none
  expect refusal("jan", :newcomer, db => db.cards.put(("open", "jan"), jans)) == rule
  expect refusal("jan", :taster, db => db.cards.put(("open", "jan"), olas)) == rule
  expect refusal("ola", :taster, db => db.cards.put(("open", "spare"), olas)) == rule
  expect cooks_refusal(db => db.cards.put(("open", "ola"), olas)) == rule
  expect cooks_refusal(db => db.cards.remove(("open", "ola"))) == rule
}

test "every card has a batch" {
  expect cooks_refusal(db => db.batches.remove("open")) == "every card has a batch"
  expect refusal("ola", :taster, db => db.cards.put(("gone", "ola"), card_of("ola", 9)))
    == "a batch's cards only change while it's open"
}

test "a closed batch is never reopened, changed or deleted" {
  rule = "a closed batch is never reopened, changed or deleted"
  changed = each(
    Batch { ..closed_batch, closed_at: none },
    Batch { ..closed_batch, closed_at: Moment.epoch() + 1h },
    Batch { ..closed_batch, plan: Plan { aim: none, note: "With hindsight" } },
  )
  expect cooks_refusal(db => db.batches.put("closed", changed)) == rule
  expect refusal("ola", :head_cook, db => {
    db.cards.remove(("closed", "ola"))
    db.batches.remove("closed")
  }) == rule
}

test "a batch's cards only change while it's open" {
  rule = "a batch's cards only change while it's open"
  taster: Str = each("ola", "jan")
  expect refusal(taster, :taster, db => db.cards.put(("closed", taster), card_of(taster, 9)))
    == rule
  expect refusal("ola", :taster, db => db.cards.remove(("closed", "ola"))) == rule
  expect refusal("ola", :cook, db => {
    db.cards.remove(("open", "ola"))
    db.batches.put("open", Batch { ..open_batch, closed_at: Moment.epoch() })
  }) == rule
}
