// A batch, its repeats and their repeats form a series. Wherever this file takes `siblings`,
// they're all of one recipe's batches in order, as `access.batches_of` gives them.
import server/backend { User }
import ../share/roles { Role }
import ./access { ShownBatch }
import ./state { State }

// This batch, and the others of its series that are closed with cards, in order.
pub fn of(batch: ShownBatch, siblings: [ShownBatch]) -> List<ShownBatch> {
  // `batches.one` needs these to prove its newer advice.
  claim every member in result { siblings.has(member) }
  claim result.any(it => it.id == batch.id) == siblings.any(it => it.id == batch.id)

  origins = origins_of(siblings)
  origin = origins.get(batch.number)
  siblings.filter(it => {
    it.id == batch.id or (it.is_closed_with_cards() and origins.get(it.number) == origin)
  })
}

// For each batch's number, gives that of the first in its series.
fn origins_of(siblings: [ShownBatch]) -> Map<Int, Int> {
  var origins = Map<Int, Int>()
  for batch in siblings {
    origins[batch.number] = match batch.plan?.repeat_of {
      none => batch.number
      some(original) => origins.get(original) else panic("a repeat is of an earlier batch")
    }
  }

  origins
}

// Of a series' batches that are closed with cards, this is the one whose Together counts them all,
// unless there's just the one.
pub fn last_closed(db: State, members: [ShownBatch]) -> ShownBatch {
  claim members.has(result)
  claim members.size == 1 or db.batches.row(result.id)?.together == members.map(it => it.id)

  if members is [only] { return only }
  ids = members.map(it => it.id)
  members.last_where(it => db.batches.get(it.id)?.together == ids)
    else panic("the last batch to close counts its whole series")
}

// The batch whose Together counts the whole series, and the numbers of the batches in that.
pub data NewerAdvice { batch_id: Text, numbers: List<Int> }

// For a batch that's closed with cards. It's none for the last of its series to close.
pub fn newer_advice(db: State, batch: ShownBatch, siblings: [ShownBatch]) -> NewerAdvice? {
  members = of(batch, siblings)
  last = last_closed(db, members)
  if last.id == batch.id { return none }
  numbers = members.map(it => it.number)
  if siblings.any(it => is_parted_from_original(it, numbers)) {
    panic("a repeat is in the same series as the batch that it repeats")
  }

  NewerAdvice { batch_id: last.id, numbers }
}

// Whether it's a closed repeat with cards, and the numbers have just one of it and its original.
fn is_parted_from_original(batch: ShownBatch, numbers: [Int]) -> Bool {
  original = batch.plan?.repeat_of else return false
  batch.is_closed_with_cards() and numbers.has(batch.number) != numbers.has(original)
}

pub data BatchLink { key id: Text, number: Int }

// For the number of each of a recipe's batches that was made again, gives its own repeats. This
// reads the plans as the viewer is shown them, so a taster learns of a repeat only at its close.
pub fn repeats_among(siblings: [ShownBatch]) -> Map<Int, List<BatchLink>> {
  claim every number: Int {
    (result.get(number) else [])
      == siblings
        .filter(it => it.plan?.repeat_of == number and (it.closed_at is none or it.card_count > 0))
        .map(it => BatchLink { id: it.id, number: it.number })
  }

  claim if every j in 0..siblings.size {
    every i in 0..j { siblings[i].number <= siblings[j].number }
  } {
    every number: Int { are_lowest_first(result.get(number) else []) }
  }

  var repeats = Map<Int, List<BatchLink>>()
  for batch in siblings {
    original = batch.plan?.repeat_of else continue
    if batch.closed_at is none or batch.card_count > 0 {
      repeats.get_or_insert(original, []).push(BatchLink { id: batch.id, number: batch.number })
    }
  }

  repeats
}

// What a reply may say that a batch was made again as. Each link is to a saved batch that repeats
// it, and gives away no open repeat to a taster.
pub spec fn are_repeats_of(
  db: State,
  user: User,
  recipe_id: Str,
  number: Int,
  links: [BatchLink],
) -> Bool {
  every link in links {
    db.batches.row(link.id) is some(repeat)
      and repeat.recipe_id == recipe_id
      and repeat.number == link.number
      and repeat.plan.repeat_of == number
      and if repeat.closed_at is none {
        user.role >= Role.cook.rank
      } else {
        db.cards.count_under(link.id) > 0
      }
  }
}

// None that this user should be told of is left out, and the lowest comes first.
pub spec fn are_all_repeats_of(
  db: State,
  user: User,
  recipe_id: Str,
  number: Int,
  links: [BatchLink],
) -> Bool {
  are_lowest_first(links) and every id: Text {
    if db.batches.row(id) is some(repeat)
        and repeat.recipe_id == recipe_id
        and repeat.plan.repeat_of == number
        and (if repeat.closed_at is none {
          user.role >= Role.cook.rank
        } else {
          db.cards.count_under(id) > 0
        }) {
      any link in links { link.id == id }
    }
  }
}

spec fn are_lowest_first(links: [BatchLink]) -> Bool {
  every j in 0..links.size {
    every i in 0..j { links[i].number <= links[j].number }
  }
}

// The newer advice is another batch's Together, which counts this one. Of each closed repeat with
// cards and the batch that it repeats, it counts both or neither, so it leaves out none of the
// series.
pub spec fn counts_whole_series(db: State, id: Text, advice: NewerAdvice) -> Bool {
  (some(batch), some(last)) =
    (db.batches.row(id), db.batches.row(advice.batch_id)) else return false
  advice.batch_id != id
    and last.recipe_id == batch.recipe_id
    and last.together.has(id)
    and advice.numbers == last.together.map(counted => db.batches.row(counted)?.number else 0)
    and every other_id: Text {
      if db.batches.row(other_id) is some(other)
          and other.recipe_id == batch.recipe_id
          and other.closed_at is not none
          and db.cards.count_under(other_id) > 0
          and other.plan.repeat_of is some(original) {
        advice.numbers.has(other.number) == advice.numbers.has(original)
      }
    }
}
