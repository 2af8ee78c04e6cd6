// One batch, which has the card while it's open, and then the results.
import drafts
import locale
import ../../share/results { Results }
import ../../src/access { ShownBatch }
import ../../src/account
import ../../src/batches { BatchPage }
import ./advice { Advice }
import ./card_fields { CardSummary }
import ./card_form { has_unsent_answers, OwnCard }
import ./cook_panel { CookPanel }
import ./dish_mark { DishMark }
import ./follow_up { FollowUp }
import ./layout { Shell }
import ./report { Evidence, Summary }
import ./series_lines { MadeAgain, NewerAdviceLink }
import ./wording { Unit }

view BatchScreen(id: Text) at "/batches/{id}" in Shell {
  live page = await Server.batches.one(id)
  live me = await Server.account.me()
  live batch = @page.batch
  var was_open = @page.results is none
  var was_filling_in = false

  // The form goes when the batch is closed, so this keeps what it last said.
  task watch_card {
    run while @page.results is none
    restart on has_unsent_answers()

    @was_filling_in = has_unsent_answers()
  }

  <title>"{@batch.recipe.name}, batch {@batch.number}"</title>
  <header class.closed-batch={@page.results is not none}>
    <div class="titled">
      <DishMark dish={@batch.recipe.dish}/>
      <hgroup>
        <h1>"{@batch.recipe.name}, batch {@batch.number}"</h1>
        <p>
          match @batch.closed_at {
            some(closed_at) => "Closed {locale.moment_date(closed_at)}"
            none => "Open since {locale.moment_date(@batch.opened_at)}"
          }
          " · "
          <a href="/recipes/{@batch.recipe.id}">"All batches"</a>
        </p>
        <MadeAgain repeats={@page.repeats}/>
      </hgroup>
    </div>
  </header>
  if @page.results is some(results) {
    // A half-filled card has just gone from the screen, so say why.
    if @page.own_card is none and (@was_filling_in or (@was_open and not @me.role.is_cook())) {
      <p class="alert warning personal" role="status">
        "The cook closed this batch before your card was in."
      </p>
    } else if @was_filling_in {
      <p class="alert warning personal" role="status">
        "The cook closed this batch while you were changing your card. The one that counts is at the foot of this page."
      </p>
    }
    <ClosedBatch page={@page} results={results} is_cook={@me.role.is_cook()}/>
  } else {
    <div class="beside">
      <OwnCard batch={@batch} card={@page.own_card}/>
      if @batch.plan is some(plan) { <CookPanel batch={@batch} plan={plan}/> }
    </div>
  }
}

view ClosedBatch(page: BatchPage, results: Results, is_cook: Bool) {
  if page.newer_advice is some(advice) { <NewerAdviceLink advice={advice}/> }
  if page.together is some(together) {
    <section class="together stack">
      <hgroup class="part">
        <h2>{wording.together(together.numbers)}</h2>
        <p>"They were made the same way, so their cards are added up."</p>
      </hgroup>
      <Part page={page} results={together.results} unit={:cards} leads={true} is_cook={is_cook}/>
    </section>
    <section class="part"><h2>"Batch {page.batch.number} on its own"</h2></section>
  }
  <Part
    page={page}
    results={results}
    unit={:tasters}
    leads={page.together is none}
    is_cook={is_cook}
  >
    <FollowUp batch={page.batch} results={results} earlier={page.earlier}/>
  </Part>
  <section class="personal">
    <h2>"Your card"</h2>
    if page.own_card is some(card) {
      <CardSummary card={card} dish={page.batch.recipe.dish}/>
    } else {
      <p class="muted">"This batch was closed without a card from you."</p>
      <drafts.UnsavedDrafts/>
    }
  </section>
}

// Lays out a Together's results, or the batch's own. The part that `leads` the page has the cook's
// buttons. `children` goes between the advice and the figures behind it.
view Part(
  page: BatchPage,
  results: Results,
  unit: Unit,
  leads: Bool,
  is_cook: Bool,
  children: view(),
) {
  live dish = page.batch.recipe.dish

  <Summary results={results}>
    <Advice
      results={results}
      dish={@dish}
      unit={unit}
      leads={leads}
      may_advise_tasting_again={may_advise_tasting_again(page, leads)}
    >
      if leads and is_cook and page.batch.card_count > 0 {
        <NextBatchLinks batch={page.batch} results={results}/>
      }
    </Advice>
  </Summary>
  children()
  <Evidence results={results} dish={@dish} unit={unit}/>
}

// There's no call to taste a batch again if its page links to a later one of its series, or if the
// Together above this part has a suggestion.
fn may_advise_tasting_again(page: BatchPage, leads: Bool) -> Bool {
  page.repeats.is_empty()
    and page.newer_advice is none
    and (leads or page.together?.results.suggestions.first() is none)
}

view NextBatchLinks(batch: ShownBatch, results: Results) {
  <div class="row">
    if results.suggestions.first() is some(first) {
      <a
        class="button primary"
        href="/recipes/{batch.recipe.id}/new-batch?aim={first.complaint.name}"
      >
        "Try it in a new batch"
      </a>
    }
    <a class="button" href="/recipes/{batch.recipe.id}/new-batch?repeat_of={batch.number}">
      "Make it again unchanged"
    </a>
  </div>
}
