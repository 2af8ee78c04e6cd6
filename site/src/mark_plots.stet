// Drawings of the marks that a batch got.
import ../../share/dishes { Dish }
import ../../share/fraction { Fraction }
import ../../share/penalty { Finding, Group }
import ../../share/results { Results }
import ../../share/tasting { Answer, Aspect, highest_mark, lowest_mark }
import ./figures { figure }
import ./wording { Unit }

// How many tasters gave each mark.
pub view Histogram(group: Group) {
  live tallest = max(1, group.marks.map(mark => times_given(group, mark)).max() else 0)

  <div class="histogram" role="img" aria-label={describe(group)}>
    for mark in lowest_mark..=highest_mark {
      count = times_given(group, mark)
      <div class="column">
        <div class="shaft">
          <span class="fill" style.height="{100 * count / @tallest}%">
            if count > 0 { <i>{count}</i> }
          </span>
        </div>
        <small>{mark}</small>
      </div>
    }
  </div>
}

// A row of dots for each answer to one question, with a dot for each taster at the mark they gave.
pub view AspectPlot(results: Results, aspect: Aspect, dish: Dish, unit: Unit) {
  live too_little = results.finding(aspect.complaints().0)
  live too_much = results.finding(aspect.complaints().1)

  <div class="card plot plot-{aspect.name}">
    <h3>{wording.aspect(aspect, dish)}</h3>
    <Strip
      answer={:too_little}
      group={@too_little.complainers}
      gap={costly_gap(@too_little)}
      unit={unit}
    />
    <Strip answer={:just_right} group={@too_little.satisfied} gap={none} unit={unit}/>
    <Strip
      answer={:too_much}
      group={@too_much.complainers}
      gap={costly_gap(@too_much)}
      unit={unit}
    />
    <div class="strip axis" aria-hidden="true">
      <span></span>
      <div class="lane">
        for mark in lowest_mark..=highest_mark { <small>{mark}</small> }
      </div>
      <small>"Avg."</small>
    </div>
  </div>
}

view Strip(answer: Answer, group: Group, gap: (Fraction, Fraction)?, unit: Unit) {
  <div class="strip {answer.name}">
    <span class="answer">
      {wording.answer(answer)} <small>{unit.count(group.count())}</small>
    </span>
    <div class="lane" role="img" aria-label={describe(group)}>
      if gap is some((low, high)) {
        <span
          class="gap"
          style.left="{position(low)}%"
          style.width="{position(high) - position(low)}%"
        ></span>
      }
      if group.average() is some(average) {
        <span class="tick" style.left="{position(average)}%"></span>
      }
      for mark in lowest_mark..=highest_mark {
        <div class="cell">
          for dot in 0..times_given(group, mark) { <span class="dot"></span> }
        </div>
      }
    </div>
    <span class="number">{figure(group.average())}</span>
  </div>
}

// The complainers' average and the satisfied tasters', if that difference led to a suggestion.
fn costly_gap(finding: Finding) -> (Fraction, Fraction)? {
  if finding.verdict is not :suggested { return none }
  (try finding.complainers.average(), try finding.satisfied.average())
}

fn times_given(group: Group, mark: Int) -> Int { group.marks.count(given => given == mark) }

// How far along a lane a mark is, in percent. Each whole mark is in the middle of its cell.
fn position(mark: Fraction) -> F64 {
  ((mark.to_float() - 0.5) * 100.0 / F64(highest_mark)).round()
}

fn describe(group: Group) -> Text {
  if group.count() == 0 {
    "No marks"
  } else {
    "Marks: {group.marks.map(mark => "{mark}").join(", ")}"
  }
}
