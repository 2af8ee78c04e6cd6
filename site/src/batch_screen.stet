// One batch.
import locale
import ../../src/batches
import ./card_form { OwnCard }
import ./cook_panel { CookPanel }
import ./dish_mark { DishMark }
import ./layout { Shell }

view BatchScreen(id: Text) at "/batches/{id}" in Shell {
  live page = await Server.batches.one(id)
  live batch = @page.batch

  <title>"{@batch.recipe.name}, batch {@batch.number}"</title>
  <header>
    <div class="titled">
      <DishMark dish={@batch.recipe.dish}/>
      <hgroup>
        <h1>"{@batch.recipe.name}, batch {@batch.number}"</h1>
        <p>"Open since {locale.moment_date(@batch.opened_at)}"</p>
      </hgroup>
    </div>
  </header>
  <div class="beside">
    <OwnCard batch={@batch} card={@page.own_card}/>
    if @batch.plan is some(plan) { <CookPanel batch={@batch} plan={plan}/> }
  </div>
}
