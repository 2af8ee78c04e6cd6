// The two walks over the saved cards, each proved to find just the rows that it should. Neither
// looks inside a card.
import server/private_rows { Private }
import ./state { SavedCard, State }

// A batch's id, and a taster's.
pub type CardKey = (Text, Text)

pub spec fn rows_of(db: State, batch_id: Str) -> [(CardKey, Private<SavedCard>)] {
  db.cards.entries().filter(((key, _)) => key.0 == batch_id)
}

pub fn of_batch(db: State, batch_id: Str) -> List<(CardKey, Private<SavedCard>)> {
  claim identical(result, rows_of(db, batch_id))

  rows = db.cards.all().under(batch_id).to_list()

  // Both lists have the same rows, in the order of their keys.
  spec wanted = rows_of(db, batch_id)
  prove every (key, stored) in rows {
    key.0 == batch_id and identical(db.cards.row(key), some(stored))
  }

  prove every i in 1..rows.size { rows[i - 1].0 < rows[i].0 }
  prove every (key, stored) in wanted {
    key.0 == batch_id and identical(db.cards.row(key), some(stored))
  }

  prove every row in wanted { rows.has(row) }
  prove db.cards.entries().strictly_sorted((a, b) => a.0 < b.0)
  prove wanted.strictly_sorted((a, b) => a.0 < b.0)
  proof same_members_sorted(rows, wanted, (a, b) => a.0 < b.0)
  rows
}

pub spec fn keys_of(db: State, taster_id: Str) -> [CardKey] {
  db.cards.entries().filter(((_, stored)) => stored.owner == taster_id).map(((key, _)) => key)
}

pub fn of_taster(db: State, taster_id: Str) -> List<CardKey> {
  claim identical(result, keys_of(db, taster_id))

  keys = db.cards.all_with_key(it => it.taster, taster_id).keys()

  // Both lists have the same keys, in order.
  spec wanted = keys_of(db, taster_id)
  prove every key in keys { db.cards.row(key)?.owner == taster_id }
  prove every key in wanted { keys.has(key) }
  prove every key in keys { wanted.has(key) }
  prove db.cards.entries()
    .filter(((_, stored)) => stored.owner == taster_id)
    .strictly_sorted((a, b) => a.0 < b.0)
  proof same_members_sorted(keys, wanted, (a, b) => a < b)
  keys
}
