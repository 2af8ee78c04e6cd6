// What's different about a batch, as a cook reads it at any time, and a taster after the close.
import ../../share/dishes { Dish }
import ../../src/batches { Plan }
import ./wording

pub fn says_nothing(plan: Plan) -> Bool {
  plan.aim is none and plan.repeat_of is none and plan.note.is_blank()
}

pub view PlanText(plan: Plan, dish: Dish) {
  if plan.aim is some(aim) {
    <p><strong>"Trying: {wording.adjustment(aim, dish)}"</strong></p>
  }
  if plan.repeat_of is some(number) { <p><strong>{wording.repeat_of(number)}</strong></p> }
  if not plan.note.is_blank() { <p class="written">{plan.note}</p> }
  if says_nothing(plan) { <p class="muted">"Nothing was noted."</p> }
}
