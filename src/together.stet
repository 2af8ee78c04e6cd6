// The cards of several batches of a series, added up.
import ../share/results { Results }
import ./access { Viewer }
import ./card_rows
import ./state { State }

// A closed repeat's results, added up with those of the batches that have these numbers. Its own is
// one of them.
pub data Together { numbers: List<Int>, results: Results }

pub fn Together.of(db: State, _asker: Viewer, batch_id: Str) -> Together? {
  spec counted_ids = db.batches.row(batch_id)?.together else []
  claim (result is none) == counted_ids.is_empty()
  claim every id in counted_ids { db.batches.row(id)?.closed_at is not none }

  // It has every card of the batches that it names, and no other. A rule lets none be named twice.
  claim if result is some(found) {
    identical(found.numbers, counted_ids.map(id => db.batches.row(id)?.number else 0))
      and identical(
        found.results,
        Results.together(counted_ids.flat_map(id => access.signed_cards_of(db, id))),
      )
  }

  ids = (try db.batches.get(batch_id)).together
  if ids.is_empty() { return none }
  counted = ids.map(id => db.batches.get(id) else panic("a closed batch is never deleted"))
  if counted.any(batch => batch.closed_at is none) { panic("only closed batches are counted") }
  Together {
    numbers: counted.map(batch => batch.number),
    results: Results.together(ids.flat_map(id => access.signed_cards(db, id))),
  }
}

// Nothing that happens after a repeat's close changes its Together, so long as closed batches and
// their cards stay as they are, which `State.rules` sees to.
pub proof fn together_never_changes(before: State, after: State, asker: Viewer, batch_id: Text) {
  require before.batches.row(batch_id)?.closed_at is not none
  require every id: Text {
    before.batches.row(id)?.closed_at is none
      or (identical(before.batches.row(id), after.batches.row(id))
        and identical(card_rows.rows_of(before, id), card_rows.rows_of(after, id)))
  }

  claim if Together.of(before, asker, batch_id) returns was
      and Together.of(after, asker, batch_id) returns now {
    identical(was, now)
  }
}
