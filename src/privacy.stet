// Proves that what's on someone else's card makes no difference to a reply while its batch is open.
// Nothing calls this code. It takes two steps:
// 1. Writing something else on such a card leaves a kitchen that looks alike to the user.
// 2. In two kitchens that look alike to them, each call below gets the same reply or refusal.
import calls { Edit, Seen }
import server/backend { Staff, Tx, User }
import server/members { Member }
import server/private_rows { Private }
import ../share/tasting { Card }
import ./access { Viewer }
import ./batches { Plan }
import ./card_rows { keys_of, rows_of }
import ./cards
import ./history
import ./state { SavedCard, State }
import ./together { Together }

// The two agree on all but what's written on other people's cards for open batches.
spec fn look_alike(a: State, b: State, user_id: Str) -> Bool {
  State { names, recipes: saved_recipes, batches: saved_batches, cards: saved_cards, invitations } =
    a
  identical(names, b.names)
    and identical(invitations, b.invitations)
    and identical(saved_recipes, b.recipes)
    and identical(saved_batches, b.batches)
    and identical(keys_of(a, user_id), keys_of(b, user_id))
    and every key: (Text, Text) { (saved_cards.row(key) is none) == (b.cards.row(key) is none) }
    and every id: Text {
      saved_cards.count_in(:under(id)) == b.cards.count_in(:under(id))
        and identical(saved_cards.row((id, user_id)), b.cards.row((id, user_id)))
        and (saved_batches.row(id)?.closed_at is none or identical(rows_of(a, id), rows_of(b, id)))
    }
}

// This does nothing if the user may see that card, or there's none.
pub fn rewrite_hidden_card(
  edit db: State,
  user_id: Str,
  batch_id: Str,
  taster_id: Str,
  card: Card,
) {
  claim look_alike(old db, db, user_id)

  // Without this, `look_alike` could ask for identical kitchens, and the proofs would say nothing.
  claim if taster_id != user_id
      and db.batches.row(batch_id)?.closed_at is none
      and (old db).cards.row((batch_id, taster_id)) is not none {
    identical(db.cards.row((batch_id, taster_id)).map(access.card_in), some(card))
  }

  stored = db.cards.get((batch_id, taster_id)) else return
  if taster_id == user_id or db.batches.get(batch_id)?.closed_at is not none { return }
  spec was = db
  db.cards.put((batch_id, taster_id), Private(stored.owner, SavedCard { card }))
  prove every id: Text {
    was.cards.count_in(:under(id)) == db.cards.count_in(:under(id))
  }

  prove every id: Text {
    id == batch_id or identical(rows_of(was, id), rows_of(db, id))
  }

  prove identical(keys_of(was, user_id), keys_of(db, user_id))
}

// ## The calls
// These are the exports that read the cards' table. Add any new one that does.

pub fn open_batches_agree(a: State, b: State, user: User) -> ProofOnly<Bool> fails nothing {
  proved require look_alike(a, b, user.id)
  claim result

  proof same_open_batches(a, b, user.id)
  agree(a, b, db => batches.open_ones(user, db))
}

pub fn batch_pages_agree(a: State, b: State, user: User, id: Text) -> ProofOnly<Bool>
    fails nothing {
  proved require look_alike(a, b, user.id)
  claim result

  proof same_batches(a, b, user.id)
  proof same_results(a, b, user.id)
  proof same_togethers(a, b, user.id)
  agree(a, b, db => batches.one(user, db, id))
}

pub fn latest_results_agree(a: State, b: State, user: User) -> ProofOnly<Bool> fails nothing {
  proved require look_alike(a, b, user.id)
  claim result

  proof same_batches(a, b, user.id)
  proof same_results(a, b, user.id)
  proof same_togethers(a, b, user.id)
  proof same_closed_batches(a, b, user.id)
  agree(a, b, db => history.latest(user, db))
}

pub fn recipe_lists_agree(a: State, b: State, user: User) -> ProofOnly<Bool> fails nothing {
  proved require look_alike(a, b, user.id)
  claim result

  proof same_batches(a, b, user.id)
  proof same_results(a, b, user.id)
  proof same_togethers(a, b, user.id)
  agree(a, b, db => history.of_every_recipe(user, db))
}

pub fn recipe_pages_agree(a: State, b: State, user: User, id: Text) -> ProofOnly<Bool>
    fails nothing {
  proved require look_alike(a, b, user.id)
  claim result

  proof same_batches(a, b, user.id)
  proof same_results(a, b, user.id)
  proof same_togethers(a, b, user.id)
  agree(a, b, db => history.of_recipe(user, db, id))
}

pub fn own_cards_agree(a: State, b: State, user: User) -> ProofOnly<Bool> fails nothing {
  proved require look_alike(a, b, user.id)
  claim result

  proof same_batches_tasted(a, b, user.id)
  agree(a, b, db => history.own_cards(user, db))
}

pub fn rosters_agree(
  a: State,
  b: State,
  cook: Staff,
  id: Text,
  everyone: [Member],
) -> ProofOnly<Bool> fails nothing {
  proved require look_alike(a, b, cook.id)
  claim result

  agree(a, b, db => cards.seats(cook, db, id, everyone))
}

pub type CardChange = hand_in(Card) | revise(Edit<Card>) | take_back(Seen<Card>)

pub fn card_changes_agree(
  a: State,
  b: State,
  user: User,
  id: Text,
  change: CardChange,
) -> ProofOnly<Bool> fails nothing {
  proved require look_alike(a, b, user.id)
  claim result

  match change {
    :hand_in(card) => agree(a, b, db => cards.hand_in(user, edit db, id, card))
    :revise(card) => agree(a, b, db => cards.revise(user, edit db, id, card))
    :take_back(seen) => agree(a, b, db => cards.take_back(user, edit db, id, seen))
  }
}

// This compares the reply to a close, and not the results that it then reveals.
pub type CooksCall =
  | next_batch
  | change_plan(Edit<Plan>)
  | close(Seen<Int>, Seen<Plan>)
  | delete(Seen<Plan>)

pub fn cooks_calls_agree(
  a: State,
  b: State,
  cook: Staff,
  edit tx: Tx,
  id: Text,
  call: CooksCall,
) -> ProofOnly<Bool> fails nothing {
  proved require look_alike(a, b, cook.id)
  claim result

  match call {
    :next_batch => agree(a, b, db => batches.next(cook, db, id))
    :change_plan(plan) => agree(a, b, db => batches.change_plan(cook, edit db, id, plan))
    :close(count, plan) => agree(a, b, db => batches.close(cook, edit db, edit tx, id, count, plan))
    :delete(seen) => agree(a, b, db => batches.delete(cook, edit db, id, seen))
  }
}

type Outcome<T, E> = replied(T) | refused(E)

// Makes the call on a copy of each kitchen.
fn agree<T, E>(a: State, b: State, call: fn(edit State) -> T fails E) -> ProofOnly<Bool>
    fails nothing {
  (first, second) = (outcome(copy a, call), outcome(copy b, call))
  proof_only(identical(first, second))
}

fn outcome<T, E>(take db: State, call: fn(edit State) -> T fails E) -> Outcome<T, E> {
  // allow(lost-edit): Only the reply is compared, so the copy is thrown away.
  :replied(call(edit db) catch refusal { return :refused(refusal) })
}

// ## Lemmas
// The functions in access.stet, and `Together.of`, give the user the same in both kitchens.

proof fn same_open_batches(a: State, b: State, user_id: Str) {
  require look_alike(a, b, user_id)
  claim every viewer: Viewer {
    if viewer.id == user_id
        and access.open_batches(a, viewer) returns x
        and access.open_batches(b, viewer) returns y {
      identical(x, y)
    }
  }
}

proof fn same_closed_batches(a: State, b: State, user_id: Str) {
  require look_alike(a, b, user_id)
  claim every viewer: Viewer, count: Int {
    if viewer.id == user_id
        and access.last_closed_batches(a, viewer, count) returns x
        and access.last_closed_batches(b, viewer, count) returns y {
      identical(x, y)
    }
  }
}

proof fn same_batches_tasted(a: State, b: State, user_id: Str) {
  require look_alike(a, b, user_id)
  claim every viewer: Viewer {
    if viewer.id == user_id
        and access.batches_tasted(a, viewer) returns x
        and access.batches_tasted(b, viewer) returns y {
      identical(x, y)
    }
  }
}

proof fn same_batches(a: State, b: State, user_id: Str) {
  require look_alike(a, b, user_id)
  claim every viewer: Viewer, id: Text {
    if viewer.id == user_id
        and access.batches_of(a, viewer, id) returns x
        and access.batches_of(b, viewer, id) returns y {
      identical(x, y)
    }
  } by {
    if viewer.id == user_id { lists_batches_alike(a, b, viewer, id) }
  }
}

// All that `batches_of` takes from the cards is how many there are, and which are the viewer's.
// The prover doesn't find that by itself, so `same_batches` has to be told.
proof fn lists_batches_alike(a: State, b: State, viewer: Viewer, recipe_id: Text) {
  require identical(a.batches, b.batches) and identical(a.recipes, b.recipes)
  require every id: Text {
    a.cards.count_in(:under(id)) == b.cards.count_in(:under(id))
      and identical(a.cards.row((id, viewer.id)), b.cards.row((id, viewer.id)))
  }

  claim if access.batches_of(a, viewer, recipe_id) returns x
      and access.batches_of(b, viewer, recipe_id) returns y {
    identical(x, y)
  }
}

proof fn same_results(a: State, b: State, user_id: Str) {
  require look_alike(a, b, user_id)
  claim every viewer: Viewer, id: Text {
    if viewer.id == user_id
        and access.results(a, viewer, id) returns x
        and access.results(b, viewer, id) returns y {
      identical(x, y)
    }
  }
}

proof fn same_togethers(a: State, b: State, user_id: Str) {
  require look_alike(a, b, user_id)
  claim every viewer: Viewer, id: Text {
    if viewer.id == user_id
        and Together.of(a, viewer, id) returns x
        and Together.of(b, viewer, id) returns y {
      identical(x, y)
    }
  }
}
