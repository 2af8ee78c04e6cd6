// What the server saves, and the rules that it follows. Rows are held in memory, and each change is
// synced to a log on disk before the reply is sent.
import server/members { Members }
import server/private_rows { Private }
import server/saved_state { Tx }
import server/store
import ../share/dishes { Dish }
import ../share/roles { Role }
import ../share/tasting { Card, Complaint }
import ./naming { is_legible, name_as_read, RecipeName, UserName }

pub data Recipe { name: RecipeName, dish: Dish }

pub data RecipeIndexes { name_as_read: store.Index<Text> }

pub RecipeIndexes is store.Indexes<Text, Recipe> {
  fn add_keys(edit self, _id: Text, recipe: Recipe) {
    // This isn't unique, so that the server still starts if an earlier release saved two alike.
    @name_as_read.add(name_as_read(recipe.name))
  }
}

pub type KitchenNote = Text where it.char_count() <= 2_000, "Keep the note to 2,000 characters."

// What's different about a batch. `aim` is the complaint that it sets out to answer, and
// `repeat_of` is the number of the batch that it makes again unchanged.
pub data Plan { aim: Complaint?, note: KitchenNote, repeat_of: Int? = none }

// Each recipe's batches are numbered from 1.
pub data Batch {
  recipe_id: Text,
  number: Int,
  plan: Plan,
  opened_at: Moment,
  closed_at: Moment? = none,

  // The ids of the batches that a closed repeat with cards counts, in order and with its own.
  // They're saved at the close, since closing times can tie, or follow a clock that was set back.
  together: List<Text> = [],
}

pub data BatchIndexes {
  recipe: store.Index<Text>,
  number: store.Index<(Text, Int)>,  // with its recipe's id
  open_since: store.Index<Moment>,
  closed_since: store.Index<Moment>,
}

pub BatchIndexes is store.Indexes<Text, Batch> {
  fn add_keys(edit self, _id: Text, batch: Batch) {
    @recipe.add(batch.recipe_id)
    @number.add((batch.recipe_id, batch.number))
    match batch.closed_at {
      none => @open_since.add(batch.opened_at)
      some(closed_at) => @closed_since.add(closed_at)
    }
  }
}

// The page sends and gets a Card, so anything that it mustn't see or set goes beside that.
pub data SavedCard { card: Card }

pub data CardIndexes { taster: store.Index<Text> }

pub CardIndexes is store.Indexes<(Text, Text), Private<SavedCard>> {
  fn add_keys(edit self, _key: (Text, Text), stored: Private<SavedCard>) {
    @taster.add(stored.owner)
  }
}

// An invitation that hasn't been accepted belongs to whoever last sent it or chose its role.
pub data SavedInvitation { owner_id: Text }

// It's still waiting to be accepted, and whoever it belongs to could send it today.
pub fn SavedInvitation.stands(self, invitee_id: Str, accounts: Members) -> Bool {
  (some(owner), some(invitee)) =
    (accounts.get(@owner_id), accounts.get(invitee_id)) else return false
  invitee.invited
    and not owner.disabled
    and roles.with_rank(owner.role).may_invite(roles.with_rank(invitee.role))
}

pub type State {
  // By user id. Show these to others, and not email addresses.
  pub names: store.Table<Text, UserName> = store.Table(),
  pub recipes: store.Table<Text, Recipe, store.InMemory, RecipeIndexes> = store.Table(),
  pub batches: store.Table<Text, Batch, store.InMemory, BatchIndexes> = store.Table(),

  // By batch and taster, which leaves no room for a second card. Only access.stet can look inside.
  pub cards: store.Table<(Text, Text), Private<SavedCard>, store.InMemory, CardIndexes> =
    store.Table(),

  // By the invitee's user id. An invitation from before these were saved has no row.
  pub invitations: store.Table<Text, SavedInvitation> = store.Table(),
}

pub State is store.Tables

// Whether that batch of the recipe is closed and has cards.
pub fn State.can_be_repeated(self, recipe_id: Str, number: Int) -> Bool {
  claim result == any id: Text {
    @batches.row(id) is some(batch)
      and batch.recipe_id == recipe_id
      and batch.number == number
      and batch.closed_at is not none
      and @cards.count_under(id) > 0
  }

  @batches
    .all_with_key(it => it.number, (recipe_id, number))
    .keys()
    .any(id => @is_closed_with_cards(id))
}

fn State.is_closed_with_cards(self, batch_id: Str) -> Bool {
  @batches.get(batch_id)?.closed_at is not none and @cards.count_under(batch_id) > 0
}

pub const database = saved_state.Database<State>.new()

// Users sign in with an email address that they've shown is theirs. Their session is in a cookie.
pub const store_options: saved_state.Options = saved_state.Options {
  members: members.Options {
    token_transport: :cookie,
    names: :confirmed_emails,
    // So that a head cook who leaves can be removed by another.
    top_role: Role.head_cook.rank,
  },

  // Each change's reply is held in memory for a day. At the default of 100,000 for each account, a
  // couple of tasters could fill a small server.
  max_idempotency_keys_per_caller: 2_000,
}

pub State is saved_state.Stored {
  keeps_members = true
  keeps_jobs = true
  staff_role = Role.cook.rank  // The lowest rank for an export that takes `Staff`.

  // This runs after every change, whichever mutation, job or sign-up made it. If a rule is broken,
  // nothing is saved. `stet prove` shows that no change breaks one that has a `proved require`.
  // All that guards a table is in its section below.
  fn rules(before: State, after: State, edit tx: Tx) {
    // A new table won't compile until it's listed here.
    State { names: _, invitations: _, recipes: _, batches: _, cards: _ } = after

    name_rules(before, after, edit tx)
    role_rules(edit tx)
    invitation_rules(before, after, edit tx)
    recipe_rules(before, after, edit tx)
    batch_rules(before, after, edit tx)
    repeat_rules(before, after, edit tx)
    card_rules(before, after, edit tx)

    // This one is about two tables. It also has to stay here, since only a function with a `proved
    // require` of its own passes its helpers' on, for each change to prove.
    are_legible = user_names_are_legible(before, after) and recipe_names_are_legible(before, after)
    kept_legible = tx.keeps_rule("a new or changed name is legible", are_legible)
    proved require kept_legible
  }

  // These are proved too, and a release tests them on the rows that it starts with.
  fn invariants(before: State, after: State, edit checks: saved_state.Checks) {
    kept_has_recipe =
      checks.keeps_rule("every batch has a recipe", batches_have_recipes(before, after))
    proved require kept_has_recipe

    kept_own_number = checks.keeps_rule(
      "each batch of a recipe has a number of its own, from 1",
      batch_numbers_differ(before, after),
    )
    proved require kept_own_number

    kept_has_batch = checks.keeps_rule("every card has a batch", cards_have_batches(before, after))
    proved require kept_has_batch
  }
}

fn is_by_cook(tx: Tx) -> Bool { tx.role >= Role.cook.rank }

// ## People's names

fn name_rules(before: State, after: State, edit tx: Tx) {
  may_set = is_by_cook(tx) or after.names.all_changes(before.names, (id, _, _) => id == tx.user_id)
  kept_names = tx.keeps_rule("only a cook can set someone else's name", may_set)
  proved require kept_names
}

fn user_names_are_legible(before: State, after: State) -> Bool {
  after.names.all_new_values(before.names, name => name, name => is_legible(name))
}

// ## Roles and invitations

fn role_rules(edit tx: Tx) {
  // A cook can make someone a taster, by inviting them or letting them in.
  head_gives_roles = tx.role >= Role.head_cook.rank
    or tx.members.new_roles().all(given => is_by_cook(tx) and given.role == Role.taster.rank)
  tx.guard_rule("only a head cook can give any role but a taster's", head_gives_roles)
}

fn invitation_rules(before: State, after: State, edit tx: Tx) {
  State { invitations, .. } = after

  // Sending an invitation sets its role too.
  owned_by_chooser = tx.members.new_roles().all(given => {
    tx.members.get(given.id)?.invited != true or invitations.get(given.id)?.owner_id == tx.user_id
  })

  tx.guard_rule("an invitation belongs to whoever chose its role", owned_by_chooser)

  // Without its row, it would pass for an old one, which nothing ends.
  keeps_owner = invitations.all_changes(before.invitations, (id, _, invitation) => {
    match invitation {
      some(it) => is_by_cook(tx) and it.owner_id == tx.user_id
      none => tx.members.get(id)?.invited != true
    }
  })

  tx.guard_rule("an invitation keeps its owner until a cook takes it over", keeps_owner)

  // A change doesn't list whom it disabled, so this reads every invitation. It's skipped for a
  // taster, who can't change anyone's standing.
  all_stand = not is_by_cook(tx)
    or invitations.all().to_list().all(((id, invitation)) => invitation.stands(id, tx.members))
  tx.guard_rule("an invitation lasts only while its owner could send it", all_stand)
}

// ## Recipes
// `batches_have_recipes` also keeps one that has a batch from being deleted.

fn recipe_rules(before: State, after: State, edit tx: Tx) {
  State { recipes, .. } = after

  cooks_keep_recipes = recipes.all_changes(before.recipes, (_, _, _) => is_by_cook(tx))
  kept_recipes = tx.keeps_rule("only a cook can add, change or delete a recipe", cooks_keep_recipes)
  proved require kept_recipes

  is_unlike_others = recipes.all_new_values(
    before.recipes,
    recipe => name_as_read(recipe.name),
    name => recipes.count_by(it => it.name_as_read, name) <= 1,
  )

  kept_unlike =
    tx.keeps_rule("a recipe never takes a name that reads like another's", is_unlike_others)
  proved require kept_unlike

  // The dish decides what "too little texture" meant on the cards that are already in.
  same_dish = recipes.all_changes(before.recipes, (_, old_recipe, new_recipe) => {
    (some(was), some(now)) = (old_recipe, new_recipe) else return true
    now.dish == was.dish
  })

  kept_dish = tx.keeps_rule("a recipe's dish never changes", same_dish)
  proved require kept_dish
}

fn recipe_names_are_legible(before: State, after: State) -> Bool {
  after.recipes.all_new_values(before.recipes, recipe => recipe.name, name => is_legible(name))
}

// ## Batches
// `cards_have_batches` also keeps one that has a card from being deleted.

fn batch_rules(before: State, after: State, edit tx: Tx) {
  State { batches, .. } = after

  cooks_keep_batches = batches.all_changes(before.batches, (_, _, _) => is_by_cook(tx))
  kept_batches = tx.keeps_rule("only a cook can open, change or close a batch", cooks_keep_batches)
  proved require kept_batches

  same_batch = batches.all_changes(before.batches, (_, old_batch, new_batch) => {
    (some(was), some(now)) = (old_batch, new_batch) else return true
    now.recipe_id == was.recipe_id and now.number == was.number and now.opened_at == was.opened_at
  })

  kept_same_batch = tx.keeps_rule("a batch keeps its recipe, number and opening time", same_batch)
  proved require kept_same_batch

  closed_is_final = batches.all_old_rows(before.batches, batch => batch.closed_at is none)
  kept_closed =
    tx.keeps_rule("a closed batch is never reopened, changed or deleted", closed_is_final)
  proved require kept_closed
}

fn repeat_rules(before: State, after: State, edit tx: Tx) {
  State { batches, .. } = after

  fair_repeats = batches.all_new_values(
    before.batches,
    batch => (batch.recipe_id, batch.number, batch.plan),
    ((recipe_id, number, plan)) => {
      original = plan.repeat_of else return true
      plan.aim is none and original < number and after.can_be_repeated(recipe_id, original)
    },
  )

  kept_repeats =
    tx.keeps_rule("a repeat is of an earlier batch with results, and adjusts nothing", fair_repeats)
  proved require kept_repeats

  fair_togethers = batches.all_changes(before.batches, (id, _, new_batch) => {
    batch = new_batch else return true
    is_due = batch.plan.repeat_of is not none and after.is_closed_with_cards(id)
    if is_due {
      batch.together.has(id) and after.can_go_together(batch)
    } else {
      batch.together.is_empty()
    }
  })

  tx.guard_rule(
    "a closed repeat with cards counts its recipe's closed batches, once each",
    fair_togethers,
  )
}

fn State.can_go_together(self, repeat: Batch) -> Bool {
  Set.of(repeat.together).size == repeat.together.size
    and repeat.together.all(
      id => @is_closed_with_cards(id) and @batches.get(id)?.recipe_id == repeat.recipe_id
    )
}

fn batches_have_recipes(before: State, after: State) -> Bool {
  State { recipes, batches, .. } = after
  batches.all_new_values(before.batches, batch => batch.recipe_id, id => recipes.has(id))
    and recipes.all_changes(before.recipes, (id, _, _) => {
      recipes.has(id) or batches.count_by(it => it.recipe, id) == 0
    })
}

fn batch_numbers_differ(before: State, after: State) -> Bool {
  after.batches.all_new_values(
    before.batches,
    batch => (batch.recipe_id, batch.number),
    numbered => numbered.1 >= 1 and after.batches.count_by(it => it.number, numbered) <= 1,
  )
}

// ## Cards

fn card_rules(before: State, after: State, edit tx: Tx) {
  State { batches, cards, .. } = after

  only_own_cards = cards.all_changes(before.cards, ((_, taster_id), _, card) => {
    taster_id == tx.user_id
      and tx.role >= Role.taster.rank
      and (card?.owner else taster_id) == taster_id
  })

  kept_own_cards =
    tx.keeps_rule("only its taster can write, change or take back a card", only_own_cards)
  proved require kept_own_cards

  // That takes in the change that closes it, so the results are of the cards that the cook
  // counted.
  only_while_open = cards.all_changes(before.cards, ((batch_id, _), _, _) => {
    before.batches.get(batch_id) is some(batch)
      and batch.closed_at is none
      and batches.get(batch_id)?.closed_at is none
  })

  kept_while_open = tx.keeps_rule("a batch's cards only change while it's open", only_while_open)
  proved require kept_while_open
}

fn cards_have_batches(before: State, after: State) -> Bool {
  State { batches, cards, .. } = after
  cards.all_changes(before.cards, ((id, _), _, card) => card is none or batches.has(id))
    and batches.all_changes(before.batches, (id, _, _) => {
      batches.has(id) or cards.count_under(id) == 0
    })
}
