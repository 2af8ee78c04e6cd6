// A cook's ways to put a recipe right: renaming it, or deleting one that was never made.
import calls
import editing { Draft }
import icons { Icon }
import router
import widgets/dialog
import widgets/menus
import ../../src/access { ShownRecipe }
import ../../src/recipes
import ./layout { Field }

pub view RecipeMenu(recipe: ShownRecipe, may_delete: Bool) {
  live decision = calls.deciding_on(recipe)
  var is_renaming = false

  action delete() {
    skip if running

    if await dialog.confirm("Delete {recipe.name}?", accept: "Delete", is_destructive: true) {
      await Server.recipes.delete(@decision.seen)
      router.replace("/recipes")
    }
  }

  <menus.Menu class="ghost icon" aria-label="More">
    view label() { <Icon name={icons.ellipsis}/> }
    <menus.MenuItem on.click={@is_renaming = true}>"Rename"</menus.MenuItem>
    if may_delete {
      <menus.MenuItem on.click={delete()}>"Delete this recipe"</menus.MenuItem>
    }
  </menus.Menu>
  if @is_renaming {
    <RenameDialog recipe={recipe} on.close={@is_renaming = false}/>
  }
}

view RenameDialog(recipe: ShownRecipe, on.close) {
  var draft = Draft.of(recipe.name)

  <dialog.Dialog aria-label="Rename this recipe" on.close={on.close()}>
    <form
      edits={edit @draft}
      key={recipe.id}
      on.submit={
        await Server.recipes.rename(recipe.id, form)
        await on.close()
      }
    >
      <h2>"Rename this recipe"</h2>
      <Field label="Name" value={edit @draft} required autocomplete="off" autofocus/>
      <footer>
        <button class="primary">"Save"</button>
        <button type="button" on.click={on.close()}>"Cancel"</button>
      </footer>
    </form>
  </dialog.Dialog>
}
