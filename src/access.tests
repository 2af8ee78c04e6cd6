import calls { Edit, Seen }
import server/access_test { Customer }
import server/request_search
import server/scenarios { TestClient, anonymous }
import server/two_worlds
import ../share/results { card }
import ./account { signed_in }
import ./batches { Plan }
import ./kitchen { close_batch, no_plan, open_batch, repeat_of, serve_ola, Table }
import ./main { play }
import ./people { invited, send_invitation }
import ./recipes
import ./cards

// This fails if a user can see or change what's another's, or use what's only for staff. It finds
// each export by itself. What the whole kitchen is meant to share is listed here.
test "each route keeps users apart" with scenarios {
  set_time_limit(5m)
  access_test.run(play, set_up_users, [
    :shared("/_calls/account/join"),
    :shared("/_calls/reset/*"),
    :shared_reply("/_calls/recipes/list"),
    :shared("/_calls/batches/one /_calls/batches/open_ones"),
    :shared("/_calls/history/latest /_calls/history/of_recipe /_calls/history/of_every_recipe"),
    :shared_input("/_calls/cards/*", "batch_id"),
  ])
}

// The test above lets a `:shared` route send anything. Each of the next eight plays a scene twice,
// changing only a secret, and fails if any route then sends an outsider something different.
test "only a cook can tell what a member's email address is" with scenarios {
  set_time_limit(5m)
  two_worlds.run(play, worlds => {
    (admin, (bo, _)) = (signed_in("admin"), invited("bo"))
    _ = worlds.secretly_either(
      owner: admin,
      outsiders: [bo, anonymous()],
      () => admin.post_call(Server.people.invite("Ann", "ann@example.com", :taster)),
      () => admin.post_call(Server.people.invite("Ann", "amy@example.com", :taster)),
    )
  })
}

test "nobody else can tell what's on a card while its batch is open" with scenarios {
  set_time_limit(5m)

  // Closing is left out, since that's meant to reveal the results.
  two_worlds.run(play, except: ["POST /_calls/batches/close"], worlds => {
    (cook, ola, id) = serve_ola()
    (jan, _) = invited("Jan")
    jan.send(Server.cards.hand_in(id, card(5)))
    _ = worlds.secretly_either(
      owner: ola,
      outsiders: [cook, jan, anonymous()],
      () => ola.post_call(Server.cards.hand_in(id, card(9))),
      () => ola.post_call(Server.cards.hand_in(id, card(1, salt: :too_much, comment: "Brine"))),
    )
  })
}

test "nobody else can tell whose card was whose once the batch is closed" with scenarios {
  set_time_limit(5m)
  two_worlds.run(play, worlds => {
    (cook, ola, id) = serve_ola()
    (jan, _) = invited("Jan")
    (kind, harsh) = (card(9, comment: "Lovely"), card(1, salt: :too_much, comment: "Brine"))
    _ = worlds.secretly_either(
      owner: ola,
      outsiders: [copy cook],
      () => {
        jan.send(Server.cards.hand_in(id, kind))
        ola.post_call(Server.cards.hand_in(id, harsh))
      },
      () => {
        jan.send(Server.cards.hand_in(id, harsh))
        ola.post_call(Server.cards.hand_in(id, kind))
      },
    )

    close_batch(cook, id)
    delete_a_spare_batch(cook)
  })
}

test "nobody else can tell which mark a comment came with" with scenarios {
  set_time_limit(5m)
  two_worlds.run(play, worlds => {
    (cook, ola, id) = serve_ola()
    (jan, _) = invited("Jan")
    _ = worlds.secretly_either(
      owner: ola,
      outsiders: [copy cook],
      () => {
        jan.send(Server.cards.hand_in(id, card(9, comment: "Crisp")))
        ola.post_call(Server.cards.hand_in(id, card(1, salt: :too_much, comment: "Sharp")))
      },
      () => {
        jan.send(Server.cards.hand_in(id, card(9, comment: "Sharp")))
        ola.post_call(Server.cards.hand_in(id, card(1, salt: :too_much, comment: "Crisp")))
      },
    )

    close_batch(cook, id)
    delete_a_spare_batch(cook)
  })
}

// Until this call has worked once, two_worlds can't make up its arguments.
fn delete_a_spare_batch(cook: TestClient) {
  recipe_id = copy cook.send(Server.recipes.list())[0].id
  cook.send(Server.batches.delete(open_batch(cook, recipe_id), Seen.of(no_plan)))
}

test "a taster can't tell what's different about an open batch" with scenarios {
  set_time_limit(5m)
  two_worlds.run(play, worlds => {
    (cook, ola, id) = serve_ola()
    change = Edit.of(no_plan, Plan { aim: :too_much_sourness, note: "Half the vinegar" })
    _ = worlds.secretly(
      owner: cook,
      outsiders: [ola],
      () => cook.post_call(Server.batches.change_plan(id, change)),
    )

    ola.send(Server.cards.hand_in(id, card(5)))
    _ = ola.send(Server.cards.revise(id, Edit.of(card(5), card(6))))
  })
}

test "a taster can't tell that an open batch is a repeat" with scenarios {
  set_time_limit(5m)
  two_worlds.run(play, worlds => {
    table = Table(taster_count: 1)
    (cook, ola, soup) = (table.cook, table.panel[0], table.recipe_id)
    _ = table.taste([card(7)])
    delete_a_spare_batch(cook)
    _ = worlds.secretly_either(
      owner: cook,
      outsiders: [ola],
      () => cook.post_call(Server.batches.open(soup, Seen.of(2), no_plan)),
      () => cook.post_call(Server.batches.open(soup, Seen.of(2), repeat_of(1))),
    )

    id = copy ola.send(Server.batches.open_ones())[0].id
    ola.send(Server.cards.hand_in(id, card(5)))
    _ = ola.send(Server.cards.revise(id, Edit.of(card(5), card(6))))
  })
}

test "nobody else can tell what's on a card for an open repeat" with scenarios {
  set_time_limit(5m)
  two_worlds.run(play, except: ["POST /_calls/batches/close"], worlds => {
    (table, (jan, _)) = (Table(taster_count: 1), invited("Jan"))
    _ = table.taste([card(7)])
    id = table.serve([card(5)], plan: repeat_of(1))
    _ = worlds.secretly_either(
      owner: jan,
      outsiders: [copy table.cook, copy table.panel[0]],
      () => jan.post_call(Server.cards.hand_in(id, card(9))),
      () => jan.post_call(Server.cards.hand_in(id, card(1, salt: :too_much))),
    )

    // Another of its series closes meanwhile.
    _ = table.taste([card(6)], plan: repeat_of(1))
    delete_a_spare_batch(table.cook)
  })
}

test "nobody else can tell which cards of a series came from the same person" with scenarios {
  set_time_limit(5m)
  two_worlds.run(play, worlds => {
    table = Table(taster_count: 4)
    (sour, content) = (card(2, sourness: :too_much), card(8))
    _ = table.taste([sour, sour, sour, content])

    // Three people have said "too sour" in one world, and four in the other.
    id = table.serve([], plan: repeat_of(1))
    _ = worlds.secretly_either(
      owner: table.panel[0],
      outsiders: [copy table.cook],
      () => {
        table.panel[3].send(Server.cards.hand_in(id, content))
        table.panel[0].post_call(Server.cards.hand_in(id, sour))
      },
      () => {
        table.panel[3].send(Server.cards.hand_in(id, sour))
        table.panel[0].post_call(Server.cards.hand_in(id, content))
      },
    )

    close_batch(table.cook, id)
    delete_a_spare_batch(table.cook)
  })
}

test "no request breaks a rule or panics" (seed: request_search.Seed) with scenarios {
  set_time_limit(5m)
  request_search.run(play, seed, set_up_users, requests: 300)
}

const only_for_cooks: List<Text> = [
  "/_calls/people/*",
  "/_calls/cards/roster",
  "/_calls/recipes/* except /_calls/recipes/list",
  "/_calls/batches/* except /_calls/batches/one /_calls/batches/open_ones",
]

// List what a lower role may use after `except`, so that a route that's added later is refused too.
const only_for_head_cooks = """
  /_calls/people/* except /_calls/people/list /_calls/people/invite /_calls/people/withdraw
  /_calls/people/set_disabled /_calls/people/let_in
  """

const not_for_newcomers = """
  /_calls/* except /_calls/account/* /_calls/reset/* /_calls/session /_calls/sign_out
  """

// This is called for each of two users, on one server. If the test can't make an export work, it
// prints a line to add here, and a release waits for that.
fn set_up_users(name: Str) -> Customer {
  ((taster, _), (cook, _)) = (invited(name), invited("cook-{name}", :cook))
  ((newcomer, _), (signed_out, _)) = (invited("new-{name}", :newcomer), invited("old-{name}"))
  admin = signed_in("admin")
  expect signed_out.post("/_calls/sign_out", "").status() == 204
  (leaver, leaver_id) = invited("left-{name}", :cook)
  manage_people(name, admin)
  cook_and_taste(name, cook, taster)
  Customer {
    people: [taster],
    staff: [copy admin, copy cook],
    staff_only: only_for_cooks,
    refused: [
      (signed_out, "/_calls/account/me"),
      (newcomer, not_for_newcomers),
      (cook, only_for_head_cooks),
    ],
    leavers: [(leaver, admin.new_call(Server.people.set_disabled(leaver_id, true)))],
  }
}

// Changes accounts in each way that a head cook can, and leaves an invitation to withdraw.
fn manage_people(name: Str, admin: TestClient) {
  admin.send(Server.people.withdraw(send_invitation(admin, "gone-{name}").0))
  (id, _) = send_invitation(admin, "asked-{name}")
  for role in [Role.cook, :taster] { _ = admin.send(Server.people.set_role(id, role)) }
  for is_disabled in [true, false] { _ = admin.send(Server.people.set_disabled(id, is_disabled)) }
}

// Passes through each state of a recipe, a batch and a card, so that the tests can reach them all.
fn cook_and_taste(name: Str, cook: TestClient, taster: TestClient) {
  spare_id = cook.send(Server.recipes.add("Pickles of {name}", :pickles))
  _ = cook.send(Server.recipes.rename(spare_id, Edit.of("Pickles of {name}", "Jar of {name}")))
  cook.send(Server.batches.delete(open_batch(cook, spare_id), Seen.of(no_plan)))
  cook.send(Server.recipes.delete(Seen.of(cook.send(Server.batches.next(spare_id)).recipe)))

  recipe_id = cook.send(Server.recipes.add("Soup of {name}", :soup))
  table = Table { cook, panel: [taster], recipe_id }
  _ = table.taste([card(7)])
  _ = table.taste([card(6)], plan: repeat_of(1))
  id = table.serve([])
  _ = cook.send(Server.batches.change_plan(id, Edit.of(no_plan, repeat_of(1))))
  _ = cook.send(Server.batches.change_plan(id, Edit.of(repeat_of(1), no_plan)))
  taster.send(Server.cards.hand_in(id, card(4)))
  taster.send(Server.cards.take_back(id, Seen.of(card(4))))
  taster.send(Server.cards.hand_in(id, card(2)))
  _ = taster.send(Server.cards.revise(id, Edit.of(card(2), card(3))))
  grumble = card(
    5,
    salt: :too_much,
    sourness: :too_much,
    dill: :too_much,
    texture: :too_much,
    comment: "Said by {name}",
  )
  _ = taster.send(Server.cards.revise(id, Edit.of(card(3), grumble)))
}
