// The recipes that the kitchen is testing.
import calls { Edit, Seen }
import server/backend { Staff, Tx, User }
import ../share/dishes { Dish }
import ./access { ShownRecipe }
import ./naming { check_legible, name_as_read, RecipeName }
import ./state { Recipe, State }

export query list(user: User, db: State) -> List<ShownRecipe> {
  access.recipes(db, access.viewer(user))
}

// Returns the new recipe's id.
export mutation add(_: Staff, edit db: State, edit tx: Tx, name: RecipeName, dish: Dish) -> Text {
  id = tx.new_id()
  check_legible(:recipe, name, none)
  check_not_taken(db, id, name)
  db.recipes.insert(id, Recipe { name, dish })
  id
}

export mutation rename(
  cook: Staff,
  edit db: State,
  id: Text,
  name: Edit<RecipeName>,
) -> RecipeName {
  saved = access.recipe(db, access.cook(cook), id)
  new_name = name.over(saved.name)
  check_legible(:recipe, new_name, saved.name)
  check_not_taken(db, id, new_name)
  db.recipes.put(id, Recipe { name: new_name, dish: saved.dish })
  new_name
}

export mutation delete(cook: Staff, edit db: State, seen: Seen<ShownRecipe>) {
  id = seen.value.id
  seen.check_unchanged(access.recipe(db, access.cook(cook), id))
  if db.batches.count_by(it => it.recipe, id) > 0 {
    fail calls.invalid("This recipe has a batch, so it can't be deleted.")
  }

  db.recipes.remove(id)
}

// Refuses a name that reads like that of any recipe but this one.
fn check_not_taken(db: State, id: Str, name: Str) {
  wanted = name_as_read(name)
  is_its_own = db.recipes.get(id) is some(recipe) and name_as_read(recipe.name) == wanted
  if db.recipes.count_by(it => it.name_as_read, wanted) > Int(is_its_own) {
    fail calls.invalid("There's already a recipe with that name.", field: "name")
  }
}
