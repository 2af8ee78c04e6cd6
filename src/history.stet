// How the batches have turned out, for the lists that look back over them.
import server/backend { User }
import ../share/fraction { Fraction }
import ../share/tasting { Card, Complaint }
import ./access { ShownBatch, ShownRecipe, Viewer }
import ./state { State }

// A batch with the gist of its results, which are none while it's open.
pub data Outcome {
  batch: ShownBatch,
  average: Fraction?,
  try_first: Complaint?,
  cost_unknown: Complaint?,
}

fn outcome(db: State, viewer: Viewer, batch: ShownBatch) -> Outcome {
  results = access.results(db, viewer, batch.id)
  Outcome {
    batch,
    average: results?.everyone.average(),
    try_first: results?.suggestions.first()?.complaint,
    cost_unknown: results?.cost_unknown(),
  }
}

const latest_count = 6

// The batches that were closed last, of any recipe.
export query latest(user: User, db: State) -> List<Outcome> {
  viewer = access.viewer(user)
  access.last_closed_batches(db, viewer, latest_count).map(batch => outcome(db, viewer, batch))
}

// `latest` is the highest-numbered batch that has any results.
pub data RecipeSummary { recipe: ShownRecipe, batch_count: Int, latest: Outcome? }

export query of_every_recipe(user: User, db: State) -> List<RecipeSummary> {
  viewer = access.viewer(user)
  access.recipes(db, viewer).map(recipe => {
    batches = access.batches_of(db, viewer, recipe.id)
    latest =
      batches.last_where(batch => batch.has_results()).map(batch => outcome(db, viewer, batch))
    RecipeSummary { recipe, batch_count: batches.size, latest }
  })
}

// The outcomes are in order, from batch 1.
pub data RecipeHistory { recipe: ShownRecipe, outcomes: List<Outcome> }

export query of_recipe(user: User, db: State, id: Text) -> RecipeHistory {
  viewer = access.viewer(user)
  RecipeHistory {
    recipe: access.recipe(db, viewer, id),
    outcomes: access.batches_of(db, viewer, id).map(batch => outcome(db, viewer, batch)),
  }
}

pub data OwnCard { card: Card, outcome: Outcome }

export query own_cards(user: User, db: State) -> List<OwnCard> {
  viewer = access.viewer(user)
  access.batches_tasted(db, viewer).map(batch => OwnCard {
    card: access.own_card(db, viewer, batch.id) else panic("a card is saved under its taster"),
    outcome: outcome(db, viewer, batch),
  })
}
