// How the batches have turned out, for the lists that look back over them.
import server/backend { User }
import ../share/fraction { Fraction }
import ../share/luck { Luck, Sureness }
import ../share/results { Results }
import ../share/tasting { Card, Complaint }
import ./access { ShownBatch, ShownRecipe, Viewer }
import ./state { State }

pub data Suggestion { complaint: Complaint, sureness: Sureness }

// What a list says to do next.
pub data Advice { try_first: Suggestion?, cost_unknown: Complaint? }

fn Advice.of(results: Results) -> Advice {
  Advice {
    try_first: results.suggestions.first().map(first => Suggestion {
      complaint: first.complaint,
      sureness: Sureness.of(Luck.of(first)),
    }),
    cost_unknown: results.cost_unknown(),
  }
}

// A batch with the gist of its results, which are none while it's open.
pub data Outcome { batch: ShownBatch, average: Fraction?, advice: Advice? }

fn outcome(db: State, viewer: Viewer, batch: ShownBatch) -> Outcome {
  results = access.results(db, viewer, batch.id)
  Outcome {
    batch,
    average: results?.everyone.average(),
    advice: results.map(found => Advice.of(found)),
  }
}

const latest_count = 6

// The batches that were closed last, of any recipe.
export query latest(user: User, db: State) -> List<Outcome> {
  viewer = access.viewer(user)
  access.last_closed_batches(db, viewer, latest_count).map(batch => outcome(db, viewer, batch))
}

// `latest` is the highest-numbered batch that has any results.
pub data RecipeSummary { recipe: ShownRecipe, batch_count: Int, latest: Outcome? }

export query of_every_recipe(user: User, db: State) -> List<RecipeSummary> {
  viewer = access.viewer(user)
  access.recipes(db, viewer).map(recipe => {
    batches = access.batches_of(db, viewer, recipe.id)
    latest =
      batches.last_where(batch => batch.has_results()).map(batch => outcome(db, viewer, batch))
    RecipeSummary { recipe, batch_count: batches.size, latest }
  })
}

// The outcomes are in order, from batch 1.
pub data RecipeHistory { recipe: ShownRecipe, outcomes: List<Outcome> }

export query of_recipe(user: User, db: State, id: Text) -> RecipeHistory {
  viewer = access.viewer(user)
  RecipeHistory {
    recipe: access.recipe(db, viewer, id),
    outcomes: access.batches_of(db, viewer, id).map(batch => outcome(db, viewer, batch)),
  }
}

pub data OwnCard { card: Card, batch: ShownBatch, average: Fraction? }

export query own_cards(user: User, db: State) -> List<OwnCard> {
  viewer = access.viewer(user)
  access.batches_tasted(db, viewer).map(batch => OwnCard {
    card: access.own_card(db, viewer, batch.id) else panic("a card is saved under its taster"),
    average: access.results(db, viewer, batch.id)?.everyone.average(),
    batch,
  })
}
