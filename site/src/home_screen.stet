// The first screen, which has the batches that are being tasted, and the latest results.
import icons { Icon }
import widgets/menus
import widgets/relative_time { RelativeTime }
import ../../src/access { ShownBatch }
import ../../src/account
import ../../src/batches
import ../../src/history
import ../../src/people
import ../../src/recipes
import ./dish_mark { DishMark }
import ./layout { Shell }
import ./outcomes { OutcomeTile }

view HomeScreen() at "/" in Shell {
  live me = await Server.account.me()
  live open = await Server.batches.open_ones()
  live latest = await Server.history.latest()

  <title>"On the table"</title>
  <header>
    <hgroup><h1>"On the table"</h1><p>"The batches that are open for tasting."</p></hgroup>
    if @me.role.is_cook() { <NewBatchMenu/> }
  </header>
  if @me.role.is_cook() { <AtTheDoor/> }
  if @open.is_empty() {
    <div class="empty">
      <h2>"Nothing to taste just now"</h2>
      if @me.role.is_cook() {
        <p>"Open a batch, and your tasters will find their cards here."</p>
      } else {
        <p>"Your card will be here when the cook opens the next batch."</p>
      }
    </div>
  } else {
    <ul class="tiles" aria-label="Open batches">
      for batch in @open { <OpenTile batch={batch}/> }
    </ul>
  }
  if not @latest.is_empty() {
    <section>
      <h2>"Latest results"</h2>
      <ul class="tiles">
        for outcome in @latest key outcome.batch.id { <OutcomeTile outcome={outcome}/> }
      </ul>
    </section>
  }
}

view AtTheDoor() {
  live everyone = Server.people.list()
  live count =
    (@everyone else []).count(person => person.role is :newcomer and not person.is_disabled)

  if @count > 0 {
    <p class="alert">
      <span>
        "{@count.with_noun("person is", "people are")} waiting to be let in. "
        <a href="/people">"See who"</a>
      </span>
    </p>
  }
}

view NewBatchMenu() {
  live listed = Server.recipes.list()

  <menus.Menu class="primary">
    view label() { <Icon name={icons.plus}/> "New batch" }
    for recipe in @listed else [] {
      <menus.MenuLink href="/recipes/{recipe.id}/new-batch">{recipe.name}</menus.MenuLink>
    }
    <menus.MenuLink href="/recipes?is_adding=true">"Of a new recipe…"</menus.MenuLink>
  </menus.Menu>
}

view OpenTile(batch: ShownBatch) {
  <li class="card tile">
    <div class="titled">
      <DishMark dish={batch.recipe.dish}/>
      <div>
        <h2><a href="/batches/{batch.id}">"{batch.recipe.name}, batch {batch.number}"</a></h2>
        <p class="muted">"Opened " <RelativeTime at={batch.opened_at} is_past={true}/></p>
      </div>
    </div>
    <div class="row">
      if batch.has_own_card {
        <span class="badge success">"Your card is in"</span>
      } else {
        <span class="badge warning">"Waiting for your card"</span>
      }
      <small class="muted end card-count">
        "{batch.card_count.with_noun("card", "cards")} so far"
      </small>
    </div>
  </li>
}
