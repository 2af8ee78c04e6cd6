// What a cook sees and does while a batch is open.
import calls { Seen }
import router
import widgets/dialog
import ../../share/penalty { fewest_complainers }
import ../../src/access { ShownBatch }
import ../../src/batches { Plan }
import ../../src/cards { Seat }
import ./plan_forms { PlanDialog }
import ./plan_text { PlanText }

pub view CookPanel(batch: ShownBatch, plan: Plan) {
  var is_editing = false

  <aside class="stack" aria-label="For the cook">
    <div class="card stack">
      <h2>
        if batch.card_count == 0 {
          "No cards yet"
        } else {
          "{batch.card_count.with_noun("card is", "cards are")} in"
        }
      </h2>
      <Roster batch_id={batch.id}/>
      <CloseButton batch={batch} plan={plan}/>
    </div>
    <div class="card stack">
      <div class="row">
        <h2>"What's different"</h2>
        <button
          class="ghost small end"
          aria-label="Edit what's different"
          on.click={@is_editing = true}
        >
          "Edit"
        </button>
      </div>
      <PlanText plan={plan} dish={batch.recipe.dish}/>
      <small class="muted">"Only cooks see this until the batch is closed."</small>
    </div>
    if batch.card_count == 0 { <DeleteButton batch={batch} plan={plan}/> }
  </aside>
  if @is_editing {
    <PlanDialog batch={batch} plan={plan} on.close={@is_editing = false}/>
  }
}

view Roster(batch_id: Str) {
  live seats = Server.cards.roster(batch_id)

  if @seats is some(seats) {
    <Names title="Handed in" class="handed-in" seats={seats.filter(seat => seat.has_card)}/>
    <Names
      title="Still to taste"
      class="waited-for"
      seats={seats.filter(seat => not seat.has_card)}
    />
  }
}

view Names(title: Str, seats: List<Seat>, ...ul) {
  if not seats.is_empty() {
    <div class="names">
      <small class="muted">{title}</small>
      <ul aria-label={title} ...>
        for seat in seats {
          <li>
            <bdi>{seat.name}</bdi>
            if seat.email is some(email) { " " <small>"({email})"</small> }
          </li>
        }
      </ul>
    </div>
  }
}

view CloseButton(batch: ShownBatch, plan: Plan) {
  // The batch may change behind the question, so this is given what it had at the press.
  action close(count: Int, plan_shown: Plan) {
    skip if running

    question = "Close batch {batch.number} with {count.with_noun("card", "cards")}?"
    if await dialog.confirm(
      question,
      detail: closing_warning(count),
      accept: "Close and see results",
    ) {
      // allow(unchecked-edit): These are what the cook was asked about, and the server compares them.
      await Server.batches.close(batch.id, Seen.of(count), Seen.of(plan_shown))
    }
  }

  <button on.click={close(batch.card_count, plan)}>"Close the batch"</button>
  <small class="muted">"Nobody sees any results until then, not even you."</small>
}

fn closing_warning(count: Int) -> Text {
  final = "Everyone will see the results, no more cards can come in, and it can't be reopened."
  if count > fewest_complainers { return final }
  "It takes at least {fewest_complainers + 1} cards to suggest an adjustment. {final}"
}

view DeleteButton(batch: ShownBatch, plan: Plan) {
  live decision = calls.deciding_on(plan)

  <button
    class="ghost"
    on.click={
      if await dialog.confirm(
        "Delete batch {batch.number}?",
        accept: "Delete",
        is_destructive: true,
      ) {
        await Server.batches.delete(batch.id, @decision.seen)
        router.replace("/")
      }
    }
  >
    "Delete this batch"
  </button>
}
