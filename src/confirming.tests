// What happens if a batch changes while a cook is being asked to confirm its close.
import calls { Edit, Seen }
import tasks
import test_tabs { BrowserTab, css }
import server/scenarios { TestClient, wait }
import ../share/results { card }
import ./batches { Plan }
import ./cards
import ./kitchen { aiming_at, marked, no_plan, repeat_of, Table }
import ./main { play }
import ./people { invited }
import ./screens { luck_said }

with scenarios, test_tabs

const plan_changed = "Another cook has just changed what's different about this batch, so it's still open. Look again before you close it."
const cards_changed = "A card has just come in or been taken back, so the batch is still open. Look again before you close it."

const less_sour = aiming_at(:too_much_sourness)

// Batch 1 was too sour, and batch 2 tries making it less so. Returns the kitchen, another cook,
// batch 2's id, and the tab in which the head cook is being asked to confirm closing it.
fn about_to_close() -> (Table, TestClient, Text, BrowserTab) {
  table = Table()
  _ = table.taste(marked([3, 4, 4, 7, 7, 8], [0, 1, 2]))
  id = table.serve(marked([7, 7, 8, 8, 8, 9], []), plan: less_sour)
  (halina, tab) = (invited("Halina", :cook).0, table.page(id))
  tab.click("Close the batch")
  (table, halina, id, tab)
}

fn change_plan(cook: TestClient, id: Str, plan: Plan) {
  was = cook.send(Server.batches.one(id)).batch.plan else panic("a cook sees the plan")
  _ = cook.send(Server.batches.change_plan(id, Edit.of(was, plan)))
}

fn confirm(tab: BrowserTab) {
  wait(10s)
  tab.click("Close and see results")
}

test "a batch stays open if it's made a repeat while the cook is being asked" {
  play(() => {
    (table, halina, id, tab) = about_to_close()
    change_plan(halina, id, repeat_of(1))
    confirm(tab)
    expect tab.is_visible(plan_changed) and tab.is_visible("6 cards are in")
    expect table.cook.send(Server.batches.one(id)).results is none

    is_put_back = each(false, true)
    if is_put_back {
      tab.click("Edit what's different")
      tab.type("Repeat of", "Not a repeat")
      tab.type("Adjustment you're trying", "Make it less sour")
      tab.click("Save")
    }

    tab.click("Close the batch")
    confirm(tab)
    if is_put_back {
      expect tab.is_visible("7.83 out of 9") and tab.count(css(".together")) == 0
      expect tab.texts(css(".advice h2")) == ["No adjustment to suggest"]
    } else {
      expect tab.texts(css(".together .advice h2")) == ["Make it less sour"]
      expect tab.texts(css(".together .reason"))[0].ends_with("cost the batches 1.00 points.")
      expect tab.texts(css(".luck")) == [luck_said("Strong evidence", "0.5%")]
    }
  })
}

type Sequel = nothing | note_put_back | card_taken_back

test "a changed note stops a close unless it's changed back, and a changed count is said first" {
  play(() => {
    (table, halina, id, tab) = about_to_close()
    change_plan(halina, id, Plan { ..less_sour, note: "Half the vinegar" })
    wait(10s)
    sequel: Sequel = each(:nothing, :note_put_back, :card_taken_back)
    match sequel {
      :nothing => {}
      :note_put_back => change_plan(halina, id, less_sour)
      :card_taken_back => table.panel[5].send(Server.cards.take_back(id, Seen.of(card(9))))
    }

    confirm(tab)
    expect tab.is_visible(plan_changed) == (sequel is :nothing)
    expect tab.is_visible(cards_changed) == (sequel is :card_taken_back)
    expect (table.cook.send(Server.batches.one(id)).results is not none)
      == (sequel is :note_put_back)
  })
}

// Each of these differs from another in just its adjustment, its repeat or its note.
fn plans() -> List<Plan> {
  [less_sour, no_plan, repeat_of(1), Plan { ..less_sour, note: " " }]
}

// The claim on `close` takes the page's word for what the cook was asked about. This doesn't.
test "whatever happens behind the question, a batch only closes as it was when the cook was asked" {
  set_time_limit(5m)
  play(() => {
    table = Table(taster_count: 1)
    _ = table.taste([card(5)])
    (asked, later) = (plans()[each(0..4)], plans()[each(0..4)])
    id = table.serve([], plan: asked)
    tab = table.page(id)
    tab.click("Close the batch")

    change_plan(invited("Halina", :cook).0, id, later)
    has_new_card = each(false, true)
    if has_new_card { table.panel[0].send(Server.cards.hand_in(id, card(7))) }
    confirm(tab)
    expect (table.cook.send(Server.batches.one(id)).results is not none)
      == (later == asked and not has_new_card)
  })
}

test "when a batch is closed and made a repeat at once, just one of those happens" {
  play(() => {
    (table, (halina, _)) = (Table(taster_count: 1), invited("Halina", :cook))
    _ = table.taste([card(5)])
    id = table.serve([])
    simulate(only: [], () => {
      replies = tasks.map_index(2, i => {
        if i == 0 {
          return table.cook.post_call(Server.batches.close(id, Seen.of(0), Seen.of(no_plan)))
        }

        halina.post_call(Server.batches.change_plan(id, Edit.of(no_plan, repeat_of(1))))
      })

      batch = table.cook.send(Server.batches.one(id)).batch
      is_open = batch.closed_at is none
      expect replies.map(reply => reply.status()) == if is_open { [400, 200] } else { [200, 400] }
      expect batch.plan == if is_open { repeat_of(1) } else { no_plan }
    })
  })
}
