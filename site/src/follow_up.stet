// What was different about a closed batch, and how it did beside the one before.
import ../../share/dishes { Dish }
import ../../share/luck { Luck, Sureness }
import ../../share/results { Results }
import ../../share/tasting { Complaint }
import ../../src/access { ShownBatch }
import ../../src/batches { EarlierBatch }
import ./plan_text { PlanText, says_nothing }
import ./sureness { SurenessLabel }
import ./wording

pub view FollowUp(batch: ShownBatch, results: Results, earlier: EarlierBatch?) {
  plan = batch.plan else return

  if earlier is none and says_nothing(plan) { return }

  <div class="columns">
    <section><h2>"What was different"</h2><PlanText plan={plan} dish={batch.recipe.dish}/></section>
    if earlier is some(before) {
      <section>
        <h2>"Beside " <a href="/batches/{before.id}">"batch {before.number}"</a></h2>
        <dl class="stats comparison">
          <AverageChange before={before.results} after={results}/>
          if plan.aim is some(aim) {
            <ComplaintChange
              complaint={aim}
              before={before.results}
              after={results}
              dish={batch.recipe.dish}
            />
          }
        </dl>
      </section>
    }
  </div>
}

view AverageChange(before: Results, after: Results) {
  (some(was), some(now)) = (before.everyone.average(), after.everyone.average()) else return

  <div>
    <dt>"Average mark"</dt>
    <dd>"{was.text()} → {now.text()}"</dd>
    if was.is_below(now) {
      <dd class="success">"Up {now.minus(was).text()}"</dd>
    } else if now.is_below(was) {
      <dd class="danger">"Down {was.minus(now).text()}"</dd>
    } else {
      <dd>"No change"</dd>
    }
  </div>
}

view ComplaintChange(complaint: Complaint, before: Results, after: Results, dish: Dish) {
  <div>
    <dt>"Said “{wording.complaint(complaint, dish).lower_ascii()}”"</dt>
    <dd>"{share(before, complaint)} → {share(after, complaint)}"</dd>
    if after.finding(complaint).verdict is :suggested {
      was_suggested = before.finding(complaint).verdict is :suggested
      <dd class="danger">
        if was_suggested { "It's still worth fixing" } else { "It's worth fixing" }
      </dd>
      <dd><SurenessLabel sureness={Sureness.of(Luck.of(after.finding(complaint)))}/></dd>
    }
  </div>
}

fn share(results: Results, complaint: Complaint) -> Text {
  "{results.finding(complaint).complainers.count()} of {results.everyone.count()}"
}
