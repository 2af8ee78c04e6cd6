// Runs generated actions on the server and on plain lists, and compares all that a person is then
// sent. The model follows NOTES.md, and shares only the proved sums in share/ with the server.
import calls { Edit, Seen }
import server/scenarios { TestClient, kill, start, wait }
import ../share/luck { Luck, Sureness }
import ../share/results { card, Results }
import ../share/tasting { Card, Complaint, Mark, SignedCard }
import ./access
import ./batches { Plan }
import ./cards
import ./history { Advice, Outcome, Suggestion }
import ./kitchen { add_pickles, no_plan, open_batch, repeat_of, Table }
import ./main { play }
import ./together { Together }

// These are small, so that actions often meet on one batch. Person 0 is the cook.
type Person = Int where 0 <= it < 5
type RecipeAt = Int where 0 <= it < 2
type BatchAt = Int where 0 <= it < 4
type Number = Int where 1 <= it <= 3

type Action =
  | open(RecipeAt)
  | change_plan(BatchAt, Plan)
  | repeat(BatchAt, Number)
  | remake(Number, Card)
  | hand_in(BatchAt, Person, Card)
  | everyone_tastes(BatchAt, Mark)
  | everyone_agrees(BatchAt, Card)
  | revise(BatchAt, Person, Card)
  | take_back(BatchAt, Person)
  | close(BatchAt)
  | delete(BatchAt)
  | crash

type Actions = List<Action> where it.size <= 24

data ModelBatch {
  id: Text,
  recipe: RecipeAt,
  number: Int,
  plan: Plan = no_plan,
  cards: List<Card?> = List.filled(5, none),  // by person
  is_closed: Bool = false,
}

// `batches` is in the order that they were opened, and `closed_ids` in the order of closing.
data Kitchen {
  people: List<TestClient>,
  recipe_ids: List<Text>,
  batches: List<ModelBatch> = [],
  closed_ids: List<Text> = [],
}

test "the server agrees with plain lists" (actions: Actions) with scenarios {
  set_time_limit(5m)
  run_on_both(actions)
}

// A quick run of the test above has few inputs, so these three take every kind of action.
test "the server agrees with plain lists over a busy day" with scenarios {
  run_on_both([
    :delete(3),
    :open(0),
    :open(0),
    :open(1),
    :open(0),
    :open(0),
    :change_plan(1, Plan { aim: :too_much_salt, note: "Less stock" }),
    :everyone_tastes(0, 2),
    :everyone_tastes(1, 9),
    :hand_in(3, 1, card(4, comment: "Flat")),
    :revise(0, 1, card(1, dill: :too_much)),
    :revise(2, 1, card(3)),
    :take_back(1, 4),
    :delete(3),
    :close(1),
    :crash,
    :revise(1, 2, card(1)),
    :close(3),
    :hand_in(3, 2, card(8)),
  ])
}

test "the server agrees with plain lists when nobody is satisfied" with scenarios {
  run_on_both([
    :hand_in(0, 1, card(6, salt: :too_little, dill: :too_much)),
    :everyone_agrees(0, card(2, salt: :too_much, dill: :too_much)),
    :everyone_agrees(2, card(2, sourness: :too_much)),
    :close(0),
  ])
}

test "the server agrees with plain lists over two series that close out of order" with scenarios {
  sour = card(2, sourness: :too_much)
  run_on_both([
    :repeat(1, 1),
    :remake(1, sour),
    :repeat(1, 1),
    :repeat(2, 1),
    :remake(3, sour),
    :repeat(1, 3),
    :hand_in(1, 3, sour),
    :hand_in(1, 1, sour),
    :remake(2, card(3, sourness: :too_much, dill: :too_much)),
    :remake(1, card(9)),
    :crash,
  ])
}

// The cook has opened four batches before the first action.
fn run_on_both(actions: [Action]) {
  play(() => {
    table = Table(taster_count: 4)
    recipe_ids = [table.recipe_id, add_pickles(table.cook)]
    var model = Kitchen { people: [table.cook] + table.panel, recipe_ids }
    for recipe in [0, 0, 1, 0] { model.act(:open(recipe)) }
    for action in actions { model.act(action) }
    for person in 0..5 { model.compare(person) }

    // This reveals what the cards really hold. The batches aren't closed in the order of opening.
    for at in [2, 0, 3, 1] { model.close(at) }
    for at in reverse 4..model.batches.size { model.close(at) }
    model.compare(1)
  })
}

// Asks the server, expects it to accept just what the rules allow, and keeps the model in step.
fn Kitchen.act(edit self, action: Action) {
  cook = copy @people[0]
  match action {
    :open(recipe) => {
      number = (@batches.filter(it => it.recipe == recipe).last()?.number else 0) + 1
      @batches.push(ModelBatch { id: open_batch(cook, @recipe_ids[recipe]), recipe, number })
    }
    :change_plan(at, plan) => @change_plan(at, plan)
    :repeat(at, number) => @change_plan(at, repeat_of(number))
    :remake(number, filled_in) => {
      // Single actions seldom add up to a series. This one repeats a batch of the soup.
      original = @batches.find_where(it => it.recipe == 0 and it.number == number) else return
      @hand_in(original, 4, card(8))
      @close(original)
      @act(:open(0))
      at = @batches.size - 1
      @change_plan(at, repeat_of(number))
      for person in [number, number + 1] { @hand_in(at, person, filled_in) }
    }
    :hand_in(at, person, filled_in) => @hand_in(at, person, filled_in)
    :everyone_tastes(at, mark) => for person in 0..5 {
      // Single cards seldom add up to a suggestion.
      filled_in = if person < 3 { card(mark, salt: :too_much, dill: :too_much) } else { card(7) }
      @act(:hand_in(at, person, filled_in))
    }
    :everyone_agrees(at, filled_in) => for person in 0..5 { @act(:hand_in(at, person, filled_in)) }
    :revise(at, person, filled_in) => {
      batch = copy (@batches.get(at) else return)
      change = Edit.of(batch.cards[person] else card(5), filled_in)
      reply = @people[person].post_call(Server.cards.revise(batch.id, change))
      if is_accepted(reply, not batch.is_closed and batch.cards[person] is not none) {
        @batches[at].cards[person] = filled_in
      }
    }
    :take_back(at, person) => {
      batch = copy (@batches.get(at) else return)
      seen = Seen.of(batch.cards[person] else card(5))
      reply = @people[person].post_call(Server.cards.take_back(batch.id, seen))
      if is_accepted(reply, not batch.is_closed) { @batches[at].cards[person] = none }
    }
    :close(at) => @close(at)
    :delete(at) => {
      batch = copy (@batches.get(at) else return)
      reply = cook.post_call(Server.batches.delete(batch.id, Seen.of(batch.plan)))
      if is_accepted(reply, not batch.is_closed and batch.handed_in().is_empty()) {
        _ = @batches.remove(at)
      }
    }
    :crash => {
      kill()
      start([])
    }
  }
}

fn Kitchen.change_plan(edit self, at: Int, plan: Plan) {
  batch = copy (@batches.get(at) else return)
  reply = @people[0].post_call(Server.batches.change_plan(batch.id, Edit.of(batch.plan, plan)))
  if is_accepted(reply, not batch.is_closed and @is_fair(batch, plan)) { @batches[at].plan = plan }
}

fn Kitchen.hand_in(edit self, at: Int, person: Person, filled_in: Card) {
  batch = copy (@batches.get(at) else return)
  reply = @people[person].post_call(Server.cards.hand_in(batch.id, filled_in))
  if is_accepted(reply, not batch.is_closed and batch.cards[person] is none) {
    @batches[at].cards[person] = filled_in
  }
}

fn Kitchen.close(edit self, at: Int) {
  batch = copy (@batches.get(at) else return)
  closing = Server.batches.close(batch.id, Seen.of(batch.handed_in().size), Seen.of(batch.plan))
  reply = @people[0].post_call(closing)
  if is_accepted(reply, not batch.is_closed) {
    @batches[at].is_closed = true
    @closed_ids.push(batch.id)
  }
}

fn is_accepted(reply: scenarios.Reply, is_allowed: Bool) -> Bool {
  expect reply.status() == if is_allowed { 200 } else { 400 }
  is_allowed
}

fn ModelBatch.handed_in(self) -> List<Card> { @cards.filter_map(it => it) }

fn ModelBatch.results(self) -> Results? {
  if @is_closed { Results.of(@handed_in()) } else { none }
}

fn Kitchen.is_fair(self, batch: ModelBatch, plan: Plan) -> Bool {
  number = plan.repeat_of else return true
  plan.aim is none
    and number < batch.number
    and @tasted_batches(batch.recipe).any(it => it.number == number)
}

// The number of the batch that its series began with.
fn Kitchen.origin(self, batch: ModelBatch) -> Int {
  number = batch.plan.repeat_of else return batch.number
  @origin(
    @batches.first_where(it => it.recipe == batch.recipe and it.number == number)
      else panic("it's closed")
  )
}

// The closed batches of its series that have cards.
fn Kitchen.series(self, batch: ModelBatch) -> List<ModelBatch> {
  @tasted_batches(batch.recipe).filter(it => @origin(it) == @origin(batch))
}

// The batches that its Together counts, if it has one.
fn Kitchen.counted_with(self, batch: ModelBatch) -> List<ModelBatch>? {
  if batch.plan.repeat_of is none or batch.handed_in().is_empty() { return none }
  closed_by_then = @closed_ids[..(try @closed_ids.find(batch.id)) + 1]
  @series(batch).filter(it => closed_by_then.has(it.id))
}

// The id and number of each batch that this person is told it was made again as.
fn Kitchen.repeats(self, person: Person, batch: ModelBatch) -> List<(Text, Int)> {
  @batches
    .filter(it => it.recipe == batch.recipe and it.plan.repeat_of == batch.number)
    .filter(it => if it.is_closed { not it.handed_in().is_empty() } else { person == 0 })
    .map(it => (it.id, it.number))
}

// The id of the last in its series to close, if that's another, and the whole series' numbers.
fn Kitchen.newer_advice(self, batch: ModelBatch) -> (Text, List<Int>)? {
  tasted = @series(batch)
  if not tasted.has(batch) { return none }
  last_id = try @closed_ids.last_where(id => ids(tasted).has(id))
  if last_id == batch.id { none } else { (last_id, tasted.map(it => it.number)) }
}

fn signed_cards(counted: [ModelBatch]) -> List<SignedCard> {
  var signed = List<SignedCard>()
  for batch in counted {
    for person, handed_in in batch.cards {
      if handed_in is some(it) { signed.push(SignedCard { taster_id: "{person}", card: it }) }
    }
  }

  signed
}

// What a list says of these batches together, or of just one.
fn Kitchen.advice(self, counted: [ModelBatch]) -> Advice {
  signed = signed_cards(counted)
  results = if counted.size == 1 {
    Results.of(counted[0].handed_in())
  } else {
    Results.together(signed)
  }

  first = results.suggestions.first()
  Advice {
    try_first: first.map(it => Suggestion {
      complaint: it.complaint,
      sureness: Sureness.of(Luck.of(it)),
    }),
    cost_unknown: if first is none { cost_unknown(signed) } else { none },
    batch_id: @closed_ids.last_where(id => ids(counted).has(id)) else panic("they're closed"),
    batch_count: counted.size,
  }
}

fn cost_unknown(signed: [SignedCard]) -> Complaint? {
  var named: Complaint? = none, most = 0
  for complaint in Complaint.all {
    made = signed.filter(it => it.card.answer(complaint.aspect) == complaint.answer)
    is_unknown = Set.of(made.map(it => it.taster_id)).size >= 3
      and not signed.any(it => it.card.answer(complaint.aspect) is :just_right)
    if is_unknown and made.size > most { (named, most) = (complaint, made.size) }
  }

  named
}

fn Kitchen.tasted_batches(self, recipe: RecipeAt) -> List<ModelBatch> {
  @batches.filter(it => it.recipe == recipe and it.is_closed and not it.handed_in().is_empty())
}

fn Kitchen.compare(self, person: Person) {
  client = @people[person]
  for batch in @batches {
    page = client.send(Server.batches.one(batch.id))
    expect @compare_batch(person, page.batch) == batch.id
    expect page.own_card == batch.cards[person] and page.results == batch.results()
    expect page.together == @counted_with(batch).map(counted => Together {
      numbers: counted.map(it => it.number),
      results: Results.together(signed_cards(counted)),
    })

    expect page.repeats.map(it => (it.id, it.number)) == @repeats(person, batch)
    expect page.newer_advice.map(it => (it.batch_id, it.numbers)) == @newer_advice(batch)

    tasted = @tasted_batches(batch.recipe)
    earlier = tasted.find(batch).map(at => tasted[..at].last()) else none
    expect page.earlier.map(it => (it.id, it.number, some(it.results)))
      == earlier.map(it => (it.id, it.number, it.results()))
  }

  expect client.send(Server.batches.open_ones()).map(it => @compare_batch(person, it))
    == ids(@batches.filter(it => not it.is_closed).reversed())
  expect client.send(Server.history.latest()).map(it => @compare_outcome(person, it))
    == @closed_ids.reversed()[..min(6, @closed_ids.size)]
  expect client.send(Server.history.own_cards())
      .map(it => (@compare_batch(person, it.batch), it.card, it.average))
    == @batches.reversed()
      .filter_map(it => it.cards[person].map(own => (it.id, own, it.results()?.everyone.average())))

  summaries = client.send(Server.history.of_every_recipe())
  for recipe, id in @recipe_ids {
    expected = ids(@batches.filter(it => it.recipe == recipe))
    past = client.send(Server.history.of_recipe(id))
    expect past.outcomes.map(it => @compare_outcome(person, it)) == expected
    for batch in @batches.filter(it => it.recipe == recipe) {
      expect (past.repeats.get(batch.number) else []).map(it => (it.id, it.number))
        == @repeats(person, batch)
    }

    summary = summaries.first_where(it => it.recipe.id == id) else panic("it isn't listed")
    expect summary.batch_count == expected.size and summary.latest == past.latest
    expect summary.latest.map(it => @compare_outcome(person, it, is_of_whole_series: true))
      == ids(@tasted_batches(recipe)).last()
  }
}

fn ids(listed: [ModelBatch]) -> List<Text> { listed.map(it => it.id) }

fn Kitchen.batch(self, id: Str) -> ModelBatch {
  @batches.first_where(it => it.id == id) else panic("the server has a batch that it shouldn't")
}

// This and the next return the batch's id, so that a whole list can be compared.
fn Kitchen.compare_batch(self, person: Person, shown: access.ShownBatch) -> Text {
  batch = @batch(shown.id)
  expect shown.recipe.id == @recipe_ids[batch.recipe] and shown.number == batch.number
  expect shown.plan == if batch.is_closed or person == 0 { some(batch.plan) } else { none }
  expect (shown.closed_at is not none) == batch.is_closed
  expect shown.card_count == batch.handed_in().size
  expect shown.has_own_card == (batch.cards[person] is not none)
  batch.id
}

fn Kitchen.compare_outcome(
  self,
  person: Person,
  outcome: Outcome,
  is_of_whole_series: Bool = false,
) -> Text {
  batch = @batch(outcome.batch.id)
  counted = if is_of_whole_series { @series(batch) } else { @counted_with(batch) else [copy batch] }
  expect outcome.average == batch.results()?.everyone.average()
  expect outcome.advice == if batch.is_closed { some(@advice(counted)) } else { none }
  @compare_batch(person, outcome.batch)
}
