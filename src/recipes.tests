import test_tabs { css }
import server/scenarios { anonymous }
import ./account { signed_in }
import ./main { play }
import ./people { invited }

test "a cook adds recipes, and each needs a name of its own" with scenarios, test_tabs {
  play(() => {
    tab = signed_in("admin").open_tab("/recipes")
    expect tab.is_visible("No recipes yet")
    for name in ["Ogórki kiszone", "OGÓRKI KISZONE "] {
      tab.click("New recipe")
      tab.type("Name", name)
      tab.click("Pickles")
      tab.click("Add recipe")
    }

    expect tab.is_visible("There's already a recipe with that name.")
    tab.click("Cancel")
    expect tab.texts(css(".tile h2")) == ["Ogórki kiszone"]
  })
}

test "a taster sees the recipes but can't add one, and a visitor sees none"
    with scenarios, test_tabs {
  play(() => {
    (ola, _) = invited("Ola")
    _ = signed_in("admin").send(Server.recipes.add("Mushroom soup", :soup))
    tab = ola.open_tab("/recipes")
    expect tab.is_visible("Mushroom soup") and not tab.is_visible("New recipe")
    expect ola.send(Server.recipes.add("Żurek", :soup)) fails e and e.kind is :forbidden
    expect anonymous().send(Server.recipes.list()) fails e and e.kind is :signed_out
  })
}
