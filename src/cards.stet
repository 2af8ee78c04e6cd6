// A taster's own card for a batch, and the cook's list of who has handed one in.
import calls { Edit, Seen }
import server/backend { Staff, User }
import server/members { Member }
import server/private_rows { Private }
import ../share/roles { Role }
import ../share/tasting { Card }
import ./access
import ./account
import ./naming { name_as_read }
import ./state { database, SavedCard, State }

spec fn may_fill_in(user: User, db: State, batch_id: Str) -> Bool {
  user.role >= Role.taster.rank
    and db.batches.row(batch_id) is some(batch)
    and batch.closed_at is none
}

// The user's card for this batch is now `card`, and nothing else has changed.
spec fn saves_just(before: State, after: State, user: User, batch_id: Str, card: Card?) -> Bool {
  key = (Text(batch_id), Text(user.id))
  identical(after.cards.row(key).map(access.card_in), card)
    and after.cards.differs_only_at(before.cards, key)
    and identical(after, State { ..before, cards: after.cards })
}

export mutation hand_in(user: User, edit db: State, batch_id: Text, card: Card) {
  claim succeeds
    == (may_fill_in(user, old db, batch_id) and not (old db).cards.has((batch_id, user.id)))
  claim if succeeds { saves_just(old db, db, user, batch_id, card) }

  taster = access.viewer(user)
  if access.own_card_to_change(db, taster, batch_id) is not none {
    fail calls.invalid("You've already handed in a card for this batch.")
  }

  db.cards.insert((batch_id, taster.id), Private(taster.id, SavedCard { card }))
}

export mutation revise(user: User, edit db: State, batch_id: Text, change: Edit<Card>) -> Card {
  claim if succeeds { saves_just(old db, db, user, batch_id, result) }
  claim if succeeds and (old db).cards.row((batch_id, user.id)) is some(was) {
    change.over(access.card_in(was)) returns typed and typed == result
  }

  taster = access.viewer(user)
  saved = access.own_card_to_change(db, taster, batch_id)
    else fail calls.invalid("You've taken that card back, so there's nothing to change.")

  card = change.over(saved)
  db.cards.put((batch_id, taster.id), Private(taster.id, SavedCard { card }))
  card
}

export mutation take_back(user: User, edit db: State, batch_id: Text, seen: Seen<Card>) {
  claim if succeeds and (old db).cards.row((batch_id, user.id))?.owner == user.id {
    saves_just(old db, db, user, batch_id, none)
  }

  claim if (old db).cards.row((batch_id, user.id))?.owner != user.id { identical(db, old db) }

  taster = access.viewer(user)
  saved = access.own_card_to_change(db, taster, batch_id) else return
  seen.check_unchanged(saved)
  db.cards.remove((batch_id, taster.id))
}

// `email` is none unless it's needed to tell two people on the list apart.
pub data Seat { key id: Text, name: Text, email: Text?, has_card: Bool }

// Everyone who has handed in a card for this batch, or still could. It says nothing of what's on
// it.
export query roster(cook: Staff, batch_id: Text) -> List<Seat> {
  seats(cook, database.state(), batch_id, database.members().list().items)
}

// This is apart from the query so that privacy.stet can call it.
pub fn seats(cook: Staff, db: State, batch_id: Str, everyone: [Member]) -> List<Seat> {
  _ = access.batch(db, access.cook(cook), batch_id)
  candidates = everyone.map(member => {
    has_card = db.cards.has((batch_id, member.id))
    may_taste =
      roles.with_rank(member.role) is not :newcomer and not member.disabled and not member.invited
    name = account.name_of(db, member.id)
    (Seat { id: member.id, name, email: member.name, has_card }, may_taste)
  })

  listed =
    candidates.filter(((seat, may_taste)) => seat.has_card or may_taste).map(((seat, _)) => seat)
  without_needless_emails(listed)
}

fn without_needless_emails(listed: [Seat]) -> List<Seat> {
  claim result.size == listed.size
  claim every i, seat in listed {
    alike = listed.count(other => name_as_read(other.name) == name_as_read(seat.name))
    result[i] == Seat { ..seat, email: if alike > 1 { seat.email } else { none } }
  }

  var counts = Map<Text, Int>()
  for at, seat in listed {
    invariant every name: Text {
      (counts.get(name) else 0) == listed[..at].count(other => name_as_read(other.name) == name)
    }

    counts.get_or_insert(name_as_read(seat.name), 0) += 1
  }

  listed.map(seat => {
    has_namesake = (counts.get(name_as_read(seat.name)) else 0) > 1
    Seat { ..seat, email: if has_namesake { seat.email } else { none } }
  })
}
