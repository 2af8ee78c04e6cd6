// A closed batch's results.
import ../../share/dishes { Dish }
import ../../share/results { Results }
import ../../share/tasting { Aspect, highest_mark }
import ./cost_table { CostTable }
import ./figures { figure }
import ./mark_plots { AspectPlot, Histogram }
import ./wording { Unit }

// Sets `children`, which is the advice, beside the average mark.
pub view Summary(results: Results, children: view()) {
  <div class="beside level">
    children()
    if results.everyone.count() > 0 { <Liking results={results}/> }
  </div>
}

pub view Evidence(results: Results, dish: Dish, unit: Unit = :tasters) {
  if results.everyone.count() > 0 {
    <section>
      <hgroup>
        <h2>"What each complaint cost"</h2>
        <p>
          "The drop is how much lower its {unit.many} marked the {unit.batch}. The cost is that drop, times their share of the cards."
        </p>
      </hgroup>
      <CostTable results={results} dish={dish} unit={unit}/>
    </section>
    <section>
      <hgroup>
        <h2>"Where the marks fell"</h2>
        <p>
          "Each dot is a {unit.one}'s overall mark, and each line is an average. A shaded drop is worth fixing."
        </p>
      </hgroup>
      <div class="plots">
        for aspect in Aspect.all key aspect {
          <AspectPlot results={results} aspect={aspect} dish={dish} unit={unit}/>
        }
      </div>
    </section>
  }
  if not results.comments.is_empty() {
    <section>
      <h2>"In their own words"</h2>
      <ul class="comments">
        for i, comment in results.comments key i { <li class="written">"“{comment}”"</li> }
      </ul>
    </section>
  }
}

view Liking(results: Results) {
  <aside class="card stack liking" aria-label="Average mark">
    <div>
      <p class="eyebrow">"Average mark"</p>
      <p class="average"><b>{figure(results.everyone.average())}</b> " out of {highest_mark}"</p>
      <p class="muted">"From {results.everyone.count().with_noun("card", "cards")}"</p>
    </div>
    <Histogram group={results.everyone}/>
  </aside>
}
