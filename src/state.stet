// What the server saves, and the rules that it follows. Rows are held in memory, and each change is
// synced to a log on disk before the reply is sent.
import unicode
import server/members
import server/saved_state
import server/store
import ../share/dishes { Dish }
import ../share/roles { Role }

// A form shows the message that follows each `where`.
pub type UserName = Text
  where not it.is_blank() and it.char_count() <= 100, "Enter a name of up to 100 characters."

pub type RecipeName = Text
  where not it.is_blank() and it.char_count() <= 80, "Enter a name of up to 80 characters."

pub data Recipe { name: RecipeName, dish: Dish }

pub data RecipeIndexes { name: store.Index<Text> }

pub RecipeIndexes is store.Indexes<Text, Recipe> {
  fn add_keys(edit self, _id: Text, recipe: Recipe) {
    @name.add_unique(unicode.name_key(recipe.name))
  }
}

pub type State {
  // By user id. Show these to others, and not email addresses.
  pub names: store.Table<Text, UserName> = store.Table(),
  pub recipes: store.Table<Text, Recipe, store.InMemory, RecipeIndexes> = store.Table(),
}

pub State is store.Tables

pub const database = saved_state.Database<State>.new()

// Users sign in with an email address that they've shown is theirs. Their session is in a cookie.
pub const store_options: saved_state.Options = saved_state.Options {
  members: members.Options {
    token_transport: :cookie,
    names: :confirmed_emails,
    // So that a head cook who leaves can be removed by another.
    top_role: Role.head_cook.rank,
  },
}

pub State is saved_state.Stored {
  keeps_members = true
  keeps_jobs = true
  staff_role = Role.cook.rank  // The lowest rank for an export that takes `Staff`.

  // This runs after every change, whichever mutation, job or sign-up made it. If a rule is broken,
  // nothing is saved. `stet prove` shows that no change breaks one that has a `proved require`.
  fn rules(before: State, after: State, edit tx: saved_state.Tx) {
    State { names, recipes } = after
    is_cook = tx.role >= Role.cook.rank

    only_own_name = names.all_changes(before.names, (member_id, _, _) => member_id == tx.user_id)
    tx.guard_rule("only a cook can set someone else's name", only_own_name or is_cook)

    cooks_keep_recipes = recipes.all_changes(before.recipes, (_, _, _) => is_cook)
    kept_recipes =
      tx.keeps_rule("only a cook can add, change or delete a recipe", cooks_keep_recipes)
    proved require kept_recipes
  }
}
