// A batch, its repeats and their repeats form a series.
import server/backend { User }
import ../share/roles { Role }
import ./access { ShownBatch }
import ./state { Batch, State }

// The batches that this one's Together counts if it's closed now, in order. There are none unless
// it's a repeat with cards.
pub fn counted_at_close(db: State, id: Str, closing: Batch) -> List<Text> {
  if closing.plan.repeat_of is none or db.cards.count_under(id) == 0 { return [] }
  siblings = db.batches.all_with_key(it => it.recipe, closing.recipe_id).to_list()
  tasted = siblings
    .filter(((other_id, _)) => other_id == id or db.has_results(other_id))
    .sorted_by(((_, batch)) => batch.number)

  origins = origins_of(tasted.map(((_, batch)) => batch))
  tasted
    .filter(((_, batch)) => origins.get(batch.number) == origins.get(closing.number))
    .map(((other_id, _)) => other_id)
}

// For each batch's number, gives that of the first in its series. They have to be in order.
fn origins_of(batches: [Batch]) -> Map<Int, Int> {
  var origins = Map<Int, Int>()
  for batch in batches {
    origins[batch.number] = match batch.plan.repeat_of {
      none => batch.number
      some(original) =>
        origins.get(original) else panic("a repeat is of an earlier batch with results")
    }
  }

  origins
}

// Of the batches with results in this one's series, returns the id of the last to be closed. Its
// Together counts them all, unless there's just the one.
pub fn last_closed(db: State, recipe_id: Str, id: Str) -> Text {
  siblings = db.batches.all_with_key(it => it.recipe, recipe_id).to_list()
  counting_it = siblings.filter(((_, batch)) => batch.together.has(Text(id)))
  (last_id, _) = counting_it.max_by(((_, batch)) => batch.together.size) else return id
  last_id
}

// The batch whose Together counts the whole series, and the numbers of the batches in that.
pub data NewerAdvice { batch_id: Text, numbers: List<Int> }

// This is none for a batch without results, and for the last of its series to close. `siblings`
// are all of its recipe's batches.
pub fn newer_advice(db: State, batch: ShownBatch, siblings: [ShownBatch]) -> NewerAdvice? {
  if not batch.has_results() { return none }
  last_id = last_closed(db, batch.recipe.id, batch.id)
  if last_id == batch.id { return none }
  last = db.batches.get(last_id) else panic("a closed batch is never deleted")
  numbers = last.together.map(
    id => db.batches.get(id)?.number else panic("a closed batch is never deleted")
  )
  if siblings.any(it => is_parted_from_original(it, numbers)) {
    panic("the last batch to close counts its whole series")
  }

  NewerAdvice { batch_id: last_id, numbers }
}

// Whether it's a repeat with results, and the numbers have just one of it and the batch it repeats.
fn is_parted_from_original(batch: ShownBatch, numbers: [Int]) -> Bool {
  original = batch.plan?.repeat_of else return false
  batch.has_results() and numbers.has(batch.number) != numbers.has(original)
}

pub data BatchLink { key id: Text, number: Int }

// For the number of each of a recipe's batches that was made again, gives its own repeats. This
// reads the plans as the viewer is shown them, so a taster learns of a repeat only at its close.
pub fn repeats_among(batches: [ShownBatch]) -> Map<Int, List<BatchLink>> {
  claim every number: Int {
    (result.get(number) else [])
      == batches
        .filter(it => it.plan?.repeat_of == number and (it.closed_at is none or it.card_count > 0))
        .map(it => BatchLink { id: it.id, number: it.number })
  }

  claim if every j in 0..batches.size {
    every i in 0..j { batches[i].number <= batches[j].number }
  } {
    every number: Int { are_lowest_first(result.get(number) else []) }
  }

  var repeats = Map<Int, List<BatchLink>>()
  for batch in batches {
    original = batch.plan?.repeat_of else continue
    if batch.closed_at is none or batch.card_count > 0 {
      repeats.get_or_insert(original, []).push(BatchLink { id: batch.id, number: batch.number })
    }
  }

  repeats
}

// What a reply may say that a batch was made again as. Each link is to a saved batch that repeats
// it, and gives away no open repeat to a taster.
pub spec fn are_repeats_of(
  db: State,
  user: User,
  recipe_id: Str,
  number: Int,
  links: [BatchLink],
) -> Bool {
  every link in links {
    db.batches.row(link.id) is some(repeat)
      and repeat.recipe_id == recipe_id
      and repeat.number == link.number
      and repeat.plan.repeat_of == number
      and if repeat.closed_at is none {
        user.role >= Role.cook.rank
      } else {
        db.cards.count_under(link.id) > 0
      }
  }
}

// None that this user should be told of is left out, and the lowest comes first.
pub spec fn are_all_repeats_of(
  db: State,
  user: User,
  recipe_id: Str,
  number: Int,
  links: [BatchLink],
) -> Bool {
  are_lowest_first(links) and every id: Text {
    if db.batches.row(id) is some(repeat)
        and repeat.recipe_id == recipe_id
        and repeat.plan.repeat_of == number
        and (if repeat.closed_at is none {
          user.role >= Role.cook.rank
        } else {
          db.cards.count_under(id) > 0
        }) {
      any link in links { link.id == id }
    }
  }
}

spec fn are_lowest_first(links: [BatchLink]) -> Bool {
  every j in 0..links.size {
    every i in 0..j { links[i].number <= links[j].number }
  }
}

// The newer advice is another batch's Together, which counts this one. Of each repeat with results
// and the batch that it repeats, it counts both or neither, so it leaves out none of the series.
pub spec fn counts_whole_series(db: State, id: Text, advice: NewerAdvice) -> Bool {
  (some(batch), some(last)) =
    (db.batches.row(id), db.batches.row(advice.batch_id)) else return false
  advice.batch_id != id
    and last.recipe_id == batch.recipe_id
    and last.together.has(id)
    and advice.numbers == last.together.map(counted => db.batches.row(counted)?.number else 0)
    and every other_id: Text {
      if db.batches.row(other_id) is some(other)
          and other.recipe_id == batch.recipe_id
          and other.closed_at is not none
          and db.cards.count_under(other_id) > 0
          and other.plan.repeat_of is some(original) {
        advice.numbers.has(other.number) == advice.numbers.has(original)
      }
    }
}
