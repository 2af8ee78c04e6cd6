// The list of recipes, where a cook adds one.
import icons { Icon }
import locale
import router
import widgets/dialog
import ../../share/dishes { Dish }
import ../../src/account
import ../../src/history { RecipeSummary }
import ../../src/recipes
import ./dish_mark { DishMark }
import ./layout { Field, Shell }
import ./outcomes { Gist }

view RecipesScreen(edit is_adding: Bool = false) at "/recipes" in Shell {
  live me = await Server.account.me()
  live listed = await Server.history.of_every_recipe()

  <title>"Recipes"</title>
  <header>
    <hgroup><h1>"Recipes"</h1><p>"What the kitchen is working on, batch by batch."</p></hgroup>
    if @me.role.is_cook() {
      <button class="primary" on.click={@is_adding = true}>
        <Icon name={icons.plus}/>"New recipe"
      </button>
    }
  </header>
  if @listed.is_empty() {
    <div class="empty">
      <h2>"No recipes yet"</h2><p>"They'll be here once a cook adds them."</p>
    </div>
  }
  <ul class="tiles">
    for summary in by_name(@listed) key summary.recipe.id { <RecipeTile summary={summary}/> }
  </ul>
  if @is_adding and @me.role.is_cook() { <NewRecipeDialog on.close={@is_adding = false}/> }
}

fn by_name(take summaries: List<RecipeSummary>) -> List<RecipeSummary> {
  locale.sort_by(edit summaries, summary => summary.recipe.name)
  summaries
}

view RecipeTile(summary: RecipeSummary) {
  live recipe = summary.recipe

  <li class="card tile">
    <div class="titled">
      <DishMark dish={@recipe.dish}/>
      <div>
        <h2><a href="/recipes/{@recipe.id}">{@recipe.name}</a></h2>
        <p class="muted">{summary.batch_count.with_noun("batch", "batches")}</p>
      </div>
    </div>
    if summary.latest is some(latest) {
      <Gist outcome={latest}/>
    } else {
      <p class="muted">"No results yet"</p>
    }
  </li>
}

view NewRecipeDialog(on.close) {
  <dialog.Dialog aria-label="New recipe" on.close={on.close()}>
    <form
      on.submit={
        id = await Server.recipes.add(form)
        router.replace("/recipes/{id}")
      }
    >
      <h2>"New recipe"</h2>
      <Field
        label="Name"
        name="name"
        placeholder="Zupa grzybowa"
        required
        autocomplete="off"
        autofocus
      />
      <fieldset name="dish">
        <legend>"What is it?"</legend>
        for dish in Dish.all {
          <label><input type="radio" name="dish" value={dish.name} required/>{dish.label}</label>
        }
        <small>"Tasters are asked how thick a soup is, and how crunchy pickles are."</small>
      </fieldset>
      <footer>
        <button class="primary">"Add recipe"</button>
        <button type="button" on.click={on.close()}>"Cancel"</button>
      </footer>
    </form>
  </dialog.Dialog>
}
