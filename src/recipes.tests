import test_tabs { css }
import server/scenarios { anonymous }
import ./account { signed_in }
import ./history { improved_soup }
import ./kitchen { add_pickles, add_soup, open_batch }
import ./main { play }
import ./people { invited }

test "a cook adds recipes, and each needs a name of its own" with scenarios, test_tabs {
  play(() => {
    tab = signed_in("admin").open_tab("/recipes")
    expect tab.is_visible("No recipes yet")
    for name in ["Ogórki kiszone", "OGÓRKI KISZONE "] {
      tab.click("Recipes")
      tab.click("New recipe")
      tab.type("Name", name)
      tab.click("Pickles")
      tab.click("Add recipe")
    }

    expect tab.is_visible("There's already a recipe with that name.")
    tab.click("Cancel")
    expect tab.texts(css(".tile h2")) == ["Ogórki kiszone"]
  })
}

test "a taster sees the recipes but can't add one, and a visitor sees none"
    with scenarios, test_tabs {
  play(() => {
    (ola, _) = invited("Ola")
    _ = signed_in("admin").send(Server.recipes.add("Mushroom soup", :soup))
    tab = ola.open_tab("/recipes")
    expect tab.is_visible("Mushroom soup") and not tab.is_visible("New recipe")
    expect ola.send(Server.recipes.add("Żurek", :soup)) fails e and e.kind is :forbidden
    expect anonymous().send(Server.recipes.list()) fails e and e.kind is :signed_out
  })
}

test "the recipes are in order of name, each with its latest result" with scenarios, test_tabs {
  play(() => {
    table = improved_soup()
    _ = add_pickles(table.cook)
    tab = table.panel[0].open_tab("/recipes")
    expect tab.texts(css(".tile h2")) == ["Dill pickles", "Mushroom soup"]
    expect tab.texts(css(".tile p")) == ["0 batches", "No results yet", "4 batches"]
    expect tab.is_visible("Make it thicker") and tab.is_visible("7.00 out of 9")
  })
}

test "a cook renames a recipe, but not to another's name, and deletes it"
    with scenarios, test_tabs {
  play(() => {
    cook = signed_in("admin")
    _ = cook.send(Server.recipes.add("Żurek", :soup))
    tab = cook.open_tab("/recipes/{add_soup(cook)}")
    tab.click("More")
    tab.click("Rename")
    tab.type("Name", "żurek")
    tab.click("Save")
    expect tab.is_visible("There's already a recipe with that name.")
    tab.type("Name", "Mushroom Soup")
    tab.click("Save")
    expect tab.texts(css("h1")) == ["Mushroom Soup"]

    tab.click("More")
    tab.click("Delete this recipe")
    tab.click("Delete")
    expect tab.texts(css(".tile h2")) == ["Żurek"]
  })
}

test "a recipe that has a batch can't be deleted, and a taster can't change one" with scenarios {
  play(() => {
    (cook, (ola, _)) = (signed_in("admin"), invited("Ola"))
    soup = add_soup(cook)
    deleting = Server.recipes.delete(Seen.of(cook.send(Server.recipes.list())[0]))
    expect ola.send(deleting) fails e and e.kind is :forbidden
    expect ola.send(Server.recipes.rename(soup, Edit.of("Mushroom soup", "Slop"))) fails e
      and e.kind is :forbidden
    _ = open_batch(cook, soup)
    expect cook.send(deleting) fails e and e.message.contains("has a batch")
  })
}

test "a recipe that's renamed is still the same dish" with scenarios {
  play(() => {
    (cook, dish) = (signed_in("admin"), each(Dish.soup, Dish.pickles))
    id = cook.send(Server.recipes.add("Babcia's", dish))
    _ = cook.send(Server.recipes.rename(id, Edit.of("Babcia's", "Halina's")))
    expect cook.send(Server.recipes.list()) == [ShownRecipe { id, name: "Halina's", dish }]
  })
}

test "a cook whose screen is out of date can't rename or delete a recipe" with scenarios {
  play(() => {
    cook = signed_in("admin")
    (id, seen) = (add_soup(cook), Seen.of(cook.send(Server.recipes.list())[0]))
    _ = cook.send(Server.recipes.rename(id, Edit.of("Mushroom soup", "Żurek")))
    expect cook.send(Server.recipes.rename(id, Edit.of("Mushroom soup", "Barszcz"))) fails e
      and e.kind is :invalid
    expect cook.send(Server.recipes.delete(seen)) fails e and e.kind is :invalid
    expect cook.send(Server.recipes.list()).map(recipe => recipe.name) == ["Żurek"]
  })
}

test "a taster who follows a cook's link to add a recipe just gets the list"
    with scenarios, test_tabs {
  play(() => {
    tab = invited("Ola").0.open_tab("/recipes?is_adding=true")
    expect tab.is_visible("No recipes yet") and not tab.is_visible("Add recipe")
  })
}
