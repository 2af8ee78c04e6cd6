// The list of recipes, where a cook adds one.
import icons { Icon }
import widgets/dialog
import ../../share/dishes { Dish }
import ../../src/access { ShownRecipe }
import ../../src/account
import ../../src/recipes
import ./dish_mark { DishMark }
import ./layout { Field, Shell }

view RecipesScreen(edit is_adding: Bool = false) at "/recipes" in Shell {
  live me = await Server.account.me()
  live listed = await Server.recipes.list()

  <title>"Recipes"</title>
  <header>
    <hgroup><h1>"Recipes"</h1><p>"What the kitchen is working on, batch by batch."</p></hgroup>
    if @me.role.is_cook() {
      <button class="primary" on.click={@is_adding = true}>
        <Icon name={icons.plus}/>"New recipe"
      </button>
    }
  </header>
  if @listed.is_empty() {
    <div class="empty">
      <h2>"No recipes yet"</h2><p>"They'll be here once a cook adds them."</p>
    </div>
  }
  <ul class="tiles">
    for recipe in @listed { <RecipeTile recipe={recipe}/> }
  </ul>
  if @is_adding { <NewRecipeDialog on.close={@is_adding = false}/> }
}

view RecipeTile(recipe: ShownRecipe) {
  <li class="card tile">
    <div class="titled">
      <DishMark dish={recipe.dish}/><h2><a href="/recipes/{recipe.id}">{recipe.name}</a></h2>
    </div>
  </li>
}

view NewRecipeDialog(on.close) {
  <dialog.Dialog aria-label="New recipe" on.close={on.close()}>
    <form
      on.submit={
        _ = await Server.recipes.add(form)
        await on.close()
      }
    >
      <h2>"New recipe"</h2>
      <Field
        label="Name"
        name="name"
        placeholder="Zupa grzybowa"
        required
        autocomplete="off"
        autofocus
      />
      <fieldset name="dish">
        <legend>"What is it?"</legend>
        for dish in Dish.all {
          <label><input type="radio" name="dish" value={dish.name} required/>{dish.label}</label>
        }
        <small>"Tasters are asked how thick a soup is, and how crunchy pickles are."</small>
      </fieldset>
      <footer>
        <button class="primary">"Add recipe"</button>
        <button type="button" on.click={on.close()}>"Cancel"</button>
      </footer>
    </form>
  </dialog.Dialog>
}
