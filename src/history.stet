// How the batches have turned out, for the lists that look back over them.
import server/backend { User }
import ../share/fraction { Fraction }
import ../share/luck { Luck, Sureness }
import ../share/results { Results }
import ../share/tasting { Card, Complaint }
import ./access { ShownBatch, ShownRecipe, Viewer }
import ./series { BatchLink }
import ./state { State }
import ./together { Together }

pub data Suggestion { complaint: Complaint, sureness: Sureness }

// What a list says to do next, from the cards of that many batches. The page of `batch_id` says
// why.
pub data Advice {
  try_first: Suggestion?,
  cost_unknown: Complaint?,
  batch_id: Text,
  batch_count: Int,
}

fn Advice.of(results: Results, batch_id: Str, batch_count: Int) -> Advice {
  Advice {
    try_first: results.suggestions.first().map(first => Suggestion {
      complaint: first.complaint,
      sureness: Sureness.of(Luck.of(first)),
    }),
    cost_unknown: results.cost_unknown(),
    batch_id,
    batch_count,
  }
}

// A batch with the gist of its results, which are none while it's open.
pub data Outcome { batch: ShownBatch, average: Fraction?, advice: Advice? }

// The advice is from the batch's Together if it has one, and otherwise from its own results.
fn outcome(db: State, viewer: Viewer, batch: ShownBatch) -> Outcome {
  results = access.results(db, viewer, batch.id)
  advice = advice_together(db, viewer, batch) else results.map(own => Advice.of(own, batch.id, 1))
  Outcome { batch, average: results?.everyone.average(), advice }
}

fn advice_together(db: State, viewer: Viewer, batch: ShownBatch) -> Advice? {
  together = try Together.of(db, viewer, batch.id)
  Advice.of(together.results, batch.id, together.numbers.size)
}

fn average_of(db: State, viewer: Viewer, batch: ShownBatch) -> Fraction? {
  access.results(db, viewer, batch.id)?.everyone.average()
}

// Where a recipe stands, given its batches in order. That's the highest that's closed with cards,
// with the advice of its whole series.
fn standing(db: State, viewer: Viewer, batches: [ShownBatch]) -> Outcome? {
  batch = try batches.last_where(it => it.is_closed_with_cards())
  last = series.last_closed(db, series.of(batch, batches))
  if last.id == batch.id { return outcome(db, viewer, batch) }
  Outcome {
    batch,
    average: average_of(db, viewer, batch),
    advice: advice_together(db, viewer, last),
  }
}

const latest_count = 6

// The batches that were closed last, of any recipe.
export query latest(user: User, db: State) -> List<Outcome> {
  viewer = access.viewer(user)
  access.last_closed_batches(db, viewer, latest_count).map(batch => outcome(db, viewer, batch))
}

// `latest` is where the recipe stands.
pub data RecipeSummary { recipe: ShownRecipe, batch_count: Int, latest: Outcome? }

export query of_every_recipe(user: User, db: State) -> List<RecipeSummary> {
  viewer = access.viewer(user)
  access.recipes(db, viewer).map(recipe => {
    batches = access.batches_of(db, viewer, recipe.id)
    RecipeSummary { recipe, batch_count: batches.size, latest: standing(db, viewer, batches) }
  })
}

// The outcomes are in order, from batch 1, and `latest` is where the recipe stands. `repeats` is
// by the number of the batch that was made again.
pub data RecipeHistory {
  recipe: ShownRecipe,
  outcomes: List<Outcome>,
  latest: Outcome?,
  repeats: Map<Int, List<BatchLink>>,
}

export query of_recipe(user: User, db: State, id: Text) -> RecipeHistory {
  claim if succeeds {
    every number: Int {
      series.are_repeats_of(db, user, id, number, result.repeats.get(number) else [])
    }
  }

  claim if succeeds {
    every number: Int {
      series.are_all_repeats_of(db, user, id, number, result.repeats.get(number) else [])
    }
  }

  viewer = access.viewer(user)
  batches = access.batches_of(db, viewer, id)
  RecipeHistory {
    recipe: access.recipe(db, viewer, id),
    outcomes: batches.map(batch => outcome(db, viewer, batch)),
    latest: standing(db, viewer, batches),
    repeats: series.repeats_among(batches),
  }
}

pub data OwnCard { card: Card, batch: ShownBatch, average: Fraction? }

export query own_cards(user: User, db: State) -> List<OwnCard> {
  viewer = access.viewer(user)
  access.batches_tasted(db, viewer).map(batch => OwnCard {
    card: access.own_card(db, viewer, batch.id) else panic("a card is saved under its taster"),
    average: average_of(db, viewer, batch),
    batch,
  })
}
