// One recipe, and how it has come on from batch to batch.
import icons { Icon }
import ../../src/account
import ../../src/history { Outcome }
import ./dish_mark { DishMark }
import ./layout { Shell }
import ./outcomes { BatchTable }
import ./progress_chart { Point, ProgressChart }
import ./recipe_menu { RecipeMenu }
import ./sureness { SurenessLabel }
import ./wording

view RecipeScreen(id: Text) at "/recipes/{id}" in Shell {
  live me = await Server.account.me()
  live past = await Server.history.of_recipe(id)
  live points = @past.outcomes.filter_map(point_for)

  <title>{@past.recipe.name}</title>
  <header>
    <div class="titled">
      <DishMark dish={@past.recipe.dish}/>
      <hgroup>
        <h1>{@past.recipe.name}</h1><p>{@past.outcomes.size.with_noun("batch", "batches")}</p>
      </hgroup>
    </div>
    if @me.role.is_cook() {
      <div class="row">
        <a class="button primary" href="/recipes/{id}/new-batch">
          <Icon name={icons.plus}/>"New batch"
        </a>
        <RecipeMenu recipe={@past.recipe} may_delete={@past.outcomes.is_empty()}/>
      </div>
    }
  </header>
  if @past.latest is some(latest) {
    <div class="beside level">
      <div class="card stack">
        <h2>"Average mark, batch by batch"</h2><ProgressChart points={@points}/>
      </div>
      <Standing latest={latest} points={@points}/>
    </div>
  }
  if @past.outcomes.is_empty() {
    <div class="empty">
      <h2>"No batches yet"</h2><p>"Each one will be listed here, with how it was liked."</p>
    </div>
  } else {
    <section>
      <h2>"Every batch"</h2><BatchTable outcomes={@past.outcomes} repeats={@past.repeats}/>
    </section>
  }
}

fn point_for(outcome: Outcome) -> Point? {
  Point { batch_number: outcome.batch.number, average: try outcome.average }
}

view Standing(latest: Outcome, points: List<Point>) {
  advice = latest.advice else return

  <aside class="card stack standing" aria-label="Where it stands">
    <div class="next-step">
      <p class="eyebrow">"After batch {latest.batch.number}"</p>
      if advice.try_first is some(first) {
        <h2 class="costly">{wording.adjustment(first.complaint, latest.batch.recipe.dish)}</h2>
        <p><SurenessLabel sureness={first.sureness}/></p>
      } else if advice.cost_unknown is some(complaint) {
        <h2 class="warning">{wording.cost_unknown(complaint, latest.batch.recipe.dish)}</h2>
      } else {
        <h2>"No adjustment to suggest"</h2>
      }
      if advice.batch_count > 1 {
        <p class="muted batch-count">{wording.counting(advice.batch_count)}</p>
      }
      <a href="/batches/{advice.batch_id}">"See why"</a>
    </div>
    if points.max_by(point => (point.average.to_float(), point.batch_number)) is some(best) {
      <div class="best">
        <p class="eyebrow">"Best liked so far"</p>
        <h2>"Batch {best.batch_number}, at {best.average.text()}"</h2>
      </div>
    }
  </aside>
}
