// A taster's own record: which way their palate leans, and each card beside the table's average.
import fields
import extra/data_table
import ../../share/tasting { Answer, Aspect, Card }
import ../../src/history { OwnCard }
import ./figures { figure }
import ./layout { Shell }
import ./wording

view MyCardsScreen() at "/my-cards" in Shell {
  live handed_in = await Server.history.own_cards()
  live cards = @handed_in.map(own => own.card)

  <title>"My cards"</title>
  <header>
    <hgroup><h1>"My cards"</h1><p>"Only you can see this page."</p></hgroup>
  </header>
  if @cards.is_empty() {
    <div class="empty">
      <h2>"No cards yet"</h2>
      <p>"Once you've tasted a batch, you'll see here how your palate compares."</p>
    </div>
  } else {
    <div class="card stack">
      <h2>"Your palate, over {@cards.size.with_noun("card", "cards")}"</h2>
      <div class="leanings">
        for aspect in Aspect.all key aspect { <Leaning aspect={aspect} cards={@cards}/> }
      </div>
    </div>
    <section><h2>"Every card"</h2><CardTable handed_in={@handed_in}/></section>
  }
}

view Leaning(aspect: Aspect, cards: List<Card>) {
  live counts = Answer.all
    .map(answer => (answer, cards.count(card => card.answer(aspect) == answer)))
    .filter(((_, count)) => count > 0)

  <div class="leaning">
    <h3>{aspect.name}</h3>
    <div class="bar" aria-hidden="true">
      for (answer, count) in @counts key answer {
        <span class={answer.name} style.width="{100 * count / cards.size}%"></span>
      }
    </div>
    <p>
      for (answer, count) in @counts key answer {
        <span class={answer.name}>"{wording.answer(answer)} × {count}"</span>
      }
    </p>
  </div>
}

// `average` is what the column is sorted by, and `average_text` is what it shows.
data CardRow {
  batch_id: Text,
  batch: Text,
  complaints: Text,
  mark: Int,
  average: F64?,
  average_text: Text,
}

CardRow is fields.Fields

view CardTable(handed_in: List<OwnCard>) {
  live rows = handed_in.map(row_for)
  live columns = [
    data_table.column("batch", "Batch"),
    data_table.column("complaints", "What you said", sortable: false, cell_class: "wrap"),
    data_table.column("mark", "Your mark"),
    data_table.column("average", "Everyone's average"),
  ]
  live table = data_table.table(@rows, row => row.batch_id, @columns)

  <data_table.Table table={@table} label="Your cards">
    view cell(row, field) {
      match field {
        "batch" => <a class="row-link" href="/batches/{row.batch_id}">{row.batch}</a>
        "average" => "{row.average_text}"
        else => "{@table.cell_text(row, field)}"
      }
    }
  </data_table.Table>
  if @table.page_count > 1 { <data_table.Footer table={@table}/> }
}

fn row_for(own: OwnCard) -> CardRow {
  (batch, average) = (own.batch, own.average)
  made =
    own.card.complaints().map(complaint => Text(wording.complaint(complaint, batch.recipe.dish)))
  CardRow {
    batch_id: batch.id,
    batch: "{batch.recipe.name}, batch {batch.number}",
    complaints: if made.is_empty() { "All just right" } else { made.join(" · ") },
    mark: own.card.mark,
    average: average?.to_float(),
    average_text: if batch.closed_at is none { "Still open" } else { figure(average) },
  }
}
