// The top of a batch's results, which says what to try first and why.
import icons { Icon }
import ../../share/dishes { Dish }
import ../../share/luck { Luck, most_cards_checked, Sureness }
import ../../share/penalty { fewest_complainers, Finding }
import ../../share/results { is_tie, Results }
import ../../share/tasting { Aspect, Complaint }
import ./figures { figure }
import ./sureness { SurenessLabel }
import ./wording { Unit }

// Advice that `leads` its page is the one to act on. Any other is a repeat's own, below its
// Together. `children` goes under the first suggestion, for a button that acts on it.
pub view Advice(
  results: Results,
  dish: Dish,
  unit: Unit = :tasters,
  leads: Bool = true,
  may_advise_tasting_again: Bool = true,
  children: view(),
) {
  <div class="card advice stack" class.has-suggestion={not results.suggestions.is_empty()}>
    if results.suggestions.first() is some(first) {
      <hgroup>
        <p class="eyebrow">
          if leads { "Try this first" } else { "This batch alone suggests" }
        </p>
        <h2>{wording.adjustment(first.complaint, dish)}</h2>
      </hgroup>
      <Reason finding={first} card_count={results.everyone.count()} dish={dish} unit={unit}/>
      luck = Luck.of(first)
      <HowSure luck={luck}/>
      if may_advise_tasting_again and Sureness.of(luck) is :could_be_chance {
        <p class="taste-again"><b>"Taste it again before you change the recipe."</b></p>
      }
      <p class="tip">
        <Icon name={icons.lightbulb}/><span>{wording.tip(first.complaint, dish)}</span>
      </p>
    } else {
      <hgroup><p class="eyebrow">"The verdict"</p><h2>"No adjustment to suggest"</h2></hgroup>
      <p class="reason">{why_nothing(results, unit)}</p>
    }
    for caution in cautions(results, dish, unit) key caution {
      <p class="alert warning">{caution}</p>
    }
    children()
    if results.suggestions.size > 1 {
      <RunnersUp findings={results.suggestions[1..]} dish={dish}/>
    }
  </div>
}

view Reason(finding: Finding, card_count: Int, dish: Dish, unit: Unit) {
  <p class="reason">
    <b>"{finding.complainers.count()} of {card_count}"</b>
    " {unit.many} said {quoted(finding.complaint, dish)}. They marked it "
    <b>{figure(finding.complainers.average())}</b>
    " on average, against "
    <b>{figure(finding.satisfied.average())}</b>
    " from the {finding.satisfied.count()} {unit.who} said “just right”. That cost the {unit.batch} "
    <b>{figure(finding.cost)}</b>
    " points."
  </p>
}

view HowSure(luck: Luck?) {
  <p class="luck">
    <SurenessLabel sureness={Sureness.of(luck)}/>
    " "
    <span>
      match luck {
        some(it) => "By luck alone, the chance of a drop at least this large is {it.text()}."
        none => "Luck isn't worked out when over {most_cards_checked} cards are compared."
      }
    </span>
  </p>
}

view RunnersUp(findings: [Finding], dish: Dish) {
  <div class="runners-up">
    <p class="eyebrow">"After that"</p>
    <ol start="2">
      for finding in findings {
        <li>
          <p class="runner-up">
            {wording.adjustment(finding.complaint, dish)}
            <span class="muted">", worth {figure(finding.cost)} points"</span>
          </p>
          <HowSure luck={Luck.of(finding)}/>
        </li>
      }
    </ol>
  </div>
}

fn why_nothing(results: Results, unit: Unit) -> Text {
  if results.everyone.count() == 0 {
    return "The batch was closed before anyone handed in a card."
  }

  if results.findings.all(finding => finding.verdict is :not_made) {
    return "Every {unit.one} found everything just right."
  }

  "A suggestion takes {unit.needed_for_suggestion()}. No complaint here had both."
}

// What a cook should know before acting on the figures.
fn cautions(results: Results, dish: Dish, unit: Unit) -> List<Text> {
  [tie(results, dish), thin_comparison(results, unit)].filter_map(note => note)
    + Aspect.all.filter_map(aspect => split(results, aspect, dish, unit))
    + results.findings.filter_map(finding => unmeasured(finding, dish, unit))
}

fn tie(results: Results, dish: Dish) -> Text? {
  [first, second, ..] = results.suggestions else return none
  if not is_tie(first, second) { return none }
  "It's a tie: {quoted(second.complaint, dish)} cost just as much."
}

fn thin_comparison(results: Results, unit: Unit) -> Text? {
  count = (try results.suggestions.first()).satisfied.count()
  if count >= fewest_complainers { return none }
  "Only {unit.count(count)} said “just right”, so the comparison rests on little."
}

fn split(results: Results, aspect: Aspect, dish: Dish, unit: Unit) -> Text? {
  (less, more) = aspect.complaints()
  if [less, more].any(side => results.finding(side).verdict is not :suggested) { return none }
  "The {unit.many} are split: {quoted(less, dish)} and {quoted(more, dish)} both cost marks, so pleasing one side may lose the other."
}

fn unmeasured(finding: Finding, dish: Dish, unit: Unit) -> Text? {
  if finding.verdict is not :nobody_satisfied { return none }
  "{finding.complainers.count()} {unit.many} said {quoted(finding.complaint, dish)} and nobody said “just right”, so its cost can't be measured. It may well matter."
}

fn quoted(complaint: Complaint, dish: Dish) -> Text {
  "“{wording.complaint(complaint, dish).lower_ascii()}”"
}
