// Batches in brief, as tiles or as a table.
import fields
import locale
import extra/data_table
import ../../src/access { ShownBatch }
import ../../src/history { Outcome }
import ../../src/series { BatchLink }
import ./dish_mark { DishMark }
import ./figures { figure }
import ./series_lines { MadeAgain }
import ./sureness { SurenessLabel }
import ./wording

pub view OutcomeTile(outcome: Outcome) {
  live batch = outcome.batch

  <li class="card tile">
    <div class="titled">
      <DishMark dish={@batch.recipe.dish}/>
      <div>
        <h3><a href="/batches/{@batch.id}">"{@batch.recipe.name}, batch {@batch.number}"</a></h3>
        if @batch.closed_at is some(closed_at) {
          <p class="muted">"Closed {locale.moment_date(closed_at)}"</p>
        }
      </div>
    </div>
    <Gist outcome={outcome}/>
  </li>
}

pub view Gist(outcome: Outcome) {
  <div class="row">
    <NextStep outcome={outcome}/>
    if outcome.average is some(average) {
      <span class="end score"><b>{average.text()}</b> " out of 9"</span>
    }
  </div>
}

view NextStep(outcome: Outcome) {
  dish = outcome.batch.recipe.dish

  <span class="labeled">
    if outcome.advice?.try_first is some(first) {
      <span class="badge suggested">{wording.adjustment(first.complaint, dish)}</span>
      " "
      <SurenessLabel sureness={first.sureness}/>
    } else if outcome.advice?.cost_unknown is some(complaint) {
      <span class="badge warning">{wording.cost_unknown(complaint, dish)}</span>
    } else if outcome.batch.closed_at is none {
      <span class="badge warning">"Still being tasted"</span>
    } else {
      <span class="badge">"Nothing to suggest"</span>
    }
    if outcome.advice is some(advice) and advice.batch_count > 1 {
      " " <small class="muted batch-count">{wording.counting(advice.batch_count)}</small>
    }
  </span>
}

// What the table can be sorted by. `position` is the batch's place among the outcomes.
data BatchRow { position: Int, number: Int, opened: Moment, cards: Int, average: F64? }

BatchRow is fields.Fields

pub view BatchTable(outcomes: List<Outcome>, repeats: Map<Int, List<BatchLink>>) {
  live rows = List.filled_by(outcomes.size, position => row_for(position, outcomes[position]))
  live columns = [
    data_table.column("number", "Batch"),
    data_table.column("opened", "Opened"),
    data_table.column("tried", "Tried", has_data: false),
    data_table.column("cards", "Cards"),
    data_table.column("average", "Average mark"),
    data_table.column("next", "To try next", has_data: false),
  ]
  live table = data_table.table(@rows, row => "{row.number}", @columns, default_sort: "-number")

  <data_table.Table table={@table} label="Batches">
    view cell(row, field) {
      outcome = outcomes.get(row.position) else return
      batch = outcome.batch
      match field {
        "number" => <a class="row-link" href="/batches/{batch.id}">"Batch {batch.number}"</a>
        "opened" => "{locale.moment_date(batch.opened_at)}"
        "tried" => "{tried(batch)}"
        "cards" => "{batch.card_count}"
        "average" => "{figure(outcome.average)}"
        else => <div>
          <NextStep outcome={outcome}/>
          <MadeAgain repeats={repeats.get(batch.number) else []}/>
        </div>
      }
    }
  </data_table.Table>
  if @table.page_count > 1 { <data_table.Footer table={@table}/> }
}

fn tried(batch: ShownBatch) -> Text {
  if batch.plan?.repeat_of is some(number) { return wording.repeat_of(number) }
  wording.adjustment(batch.plan?.aim else return "–", batch.recipe.dish)
}

fn row_for(position: Int, outcome: Outcome) -> BatchRow {
  BatchRow {
    position,
    number: outcome.batch.number,
    opened: outcome.batch.opened_at,
    cards: outcome.batch.card_count,
    average: outcome.average?.to_float(),
  }
}
