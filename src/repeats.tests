// Making a batch again unchanged.
import calls { Edit, Seen }
import server/scenarios
import ../share/results { card }
import ./account { signed_in }
import ./batches { Plan }
import ./cards
import ./history
import ./kitchen { add_soup, no_plan, open_batch, repeat_of, taste_batch, tasters }
import ./main { play }
import ./recipes

with scenarios

test "a repeat that breaks a rule is refused, and changes nothing" {
  play(() => {
    (cook, panel) = (signed_in("admin"), tasters(1))
    (soup, pickles) = (add_soup(cook), cook.send(Server.recipes.add("Dill pickles", :pickles)))

    // The soup's batches 1 and 3 have results, 2 and 5 are open, and 4 got no cards.
    _ = taste_batch(cook, soup, panel, [card(5)])
    second = open_batch(cook, soup)
    panel[0].send(Server.cards.hand_in(second, card(5)))
    third = taste_batch(cook, soup, panel, [card(5)])
    _ = taste_batch(cook, soup, panel, [])
    fifth = open_batch(cook, soup)

    // The pickles' own batch 1 is still open.
    _ = open_batch(cook, pickles)
    before = [soup, pickles].map(id => cook.send(Server.history.of_recipe(id)))

    expect panel[0].send(Server.batches.open(soup, Seen.of(6), repeat_of(1))) fails e
      and e.kind is :forbidden
    adjusted = Plan { ..repeat_of(1), aim: :too_much_salt }
    for plan in [2, 4, 5, 6, 0, -1].map(repeat_of) + [adjusted] {
      expect cook.send(Server.batches.open(soup, Seen.of(6), plan)) fails e and e.kind is :invalid
      expect cook.send(Server.batches.change_plan(fifth, Edit.of(no_plan, plan))) fails e
        and e.kind is :invalid
    }

    expect cook.send(Server.batches.open(pickles, Seen.of(2), repeat_of(1))) fails e
      and e.kind is :invalid
    expect cook.send(Server.batches.change_plan(second, Edit.of(no_plan, repeat_of(3)))) fails e
      and e.message.contains("an earlier batch")
    expect cook.send(Server.batches.change_plan(third, Edit.of(no_plan, repeat_of(1)))) fails e
      and e.message.contains("already been closed")
    expect [soup, pickles].map(id => cook.send(Server.history.of_recipe(id))) == before

    noted = Plan { ..repeat_of(3), note: "Same pot" }
    expect cook.send(Server.batches.change_plan(fifth, Edit.of(no_plan, noted))) == noted
  })
}
