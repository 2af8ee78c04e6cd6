// The forms in which a cook says what's different about a batch.
import calls
import editing { Draft }
import router
import widgets/dialog
import ../../share/dishes { Dish }
import ../../share/tasting { Complaint }
import ../../src/access { ShownBatch }
import ../../src/batches { Plan }
import ./dish_mark { DishMark }
import ./layout { Shell }
import ./wording

// A link from a suggestion passes it as `aim`, and one from a batch to make again passes its
// number.
view NewBatchScreen(
  recipe_id: Text,
  aim: Complaint? = none,
  repeat_of: Int? = none,
) at "/recipes/{recipe_id}/new-batch" in Shell {
  live next = await Server.batches.next(recipe_id)
  live decision = calls.deciding_on(@next.number)
  var draft = Draft<Plan>.blank().preset((edit plan) => {
    plan.aim.set(aim)
    plan.repeat_of.set(repeat_of)
  })

  <title>"New batch of {@next.recipe.name}"</title>
  <header>
    <div class="titled">
      <DishMark dish={@next.recipe.dish}/>
      <hgroup><h1>"New batch"</h1><p>{@next.recipe.name}</p></hgroup>
    </div>
  </header>
  <form
    class="card slim"
    edits={edit @draft}
    key={recipe_id}
    on.submit={
      id = await Server.batches.open(recipe_id, @decision.seen, form)
      form.reset()
      router.replace("/batches/{id}")
    }
  >
    <PlanFields plan={edit @draft} dish={@next.recipe.dish} repeatable={@next.repeatable}/>
    <footer>
      <button class="primary">"Open batch {@next.number} for tasting"</button>
      <button type="button" on.click={router.return_to("/")}>"Cancel"</button>
    </footer>
  </form>
}

pub view PlanDialog(batch: ShownBatch, plan: Plan, on.close) {
  live next = Server.batches.next(batch.recipe.id)
  live repeatable = (@next?.repeatable else []).filter(number => number < batch.number)
  var draft = Draft.of(plan)

  <dialog.Dialog aria-label="What's different" on.close={on.close()}>
    <form
      edits={edit @draft}
      key={batch.id}
      on.submit={
        await Server.batches.change_plan(batch.id, form)
        await on.close()
      }
    >
      <h2>"What's different in batch {batch.number}"</h2>
      <PlanFields plan={edit @draft} dish={batch.recipe.dish} repeatable={@repeatable}/>
      <footer>
        <button class="primary">"Save"</button>
        <button type="button" on.click={on.close()}>"Cancel"</button>
      </footer>
    </form>
  </dialog.Dialog>
}

view PlanFields(edit plan: Draft<Plan>, dish: Dish, repeatable: List<Int>) {
  if not repeatable.is_empty() {
    <label>
      "Repeat of"
      <select value={edit @plan.repeat_of}>
        <option value="">"Not a repeat"</option>
        for number in repeatable key number { <option value={number}>"Batch {number}"</option> }
      </select>
    </label>
  }
  <label>
    "Adjustment you're trying"
    <select value={edit @plan.aim}>
      <option value="">"None in particular"</option>
      for complaint in Complaint.all key complaint {
        <option value={complaint.name}>{wording.adjustment(complaint, dish)}</option>
      }
    </select>
  </label>
  <label>
    "Kitchen note"
    <textarea
      rows="3"
      value={edit @plan.note}
      placeholder="Quantities, timings, what you changed"
    ></textarea>
  </label>
  <p class="muted">
    "Tasters won't see any of this until you close the batch, so they can't be swayed."
  </p>
}
