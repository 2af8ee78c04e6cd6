// One batch, which has the card while it's open, and then the results.
import locale
import ../../share/results { Results }
import ../../share/tasting { Card }
import ../../src/batches
import ./card_form { OwnCard }
import ./cook_panel { CookPanel }
import ./dish_mark { DishMark }
import ./layout { Shell }

view BatchScreen(id: Text) at "/batches/{id}" in Shell {
  live page = await Server.batches.one(id)
  live batch = @page.batch

  <title>"{@batch.recipe.name}, batch {@batch.number}"</title>
  <header>
    <div class="titled">
      <DishMark dish={@batch.recipe.dish}/>
      <hgroup>
        <h1>"{@batch.recipe.name}, batch {@batch.number}"</h1>
        <p>
          match @batch.closed_at {
            some(closed_at) => "Closed {locale.moment_date(closed_at)}"
            none => "Open since {locale.moment_date(@batch.opened_at)}"
          }
        </p>
      </hgroup>
    </div>
  </header>
  if @page.results is some(results) {
    <ClosedBatch results={results} own_card={@page.own_card}/>
  } else {
    <div class="beside">
      <OwnCard batch={@batch} card={@page.own_card}/>
      if @batch.plan is some(plan) { <CookPanel batch={@batch} plan={plan}/> }
    </div>
  }
}

view ClosedBatch(results: Results, own_card: Card?) {
  <p>"The average mark was {results.everyone.average()?.text() else "–"}."</p>
  if own_card is none {
    <p class="muted">"This batch was closed without a card from you."</p>
  }
}
