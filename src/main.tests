// Scenes run the real main on a simulated network, disk and clock.
import test_tabs { css }
import server/scenarios
import ./account { signed_in }
import ./kitchen { serve_ola }
import ./recipes

// Put any settings that the server needs here, as in "LIMIT=5".
fn server_settings() -> List<Text> {
  [
    "ADMIN_EMAIL=admin@example.com",
    "ADMIN_PASSWORD=a-password",
    "SMTP={scenarios.mail_relay_address("smtp")}",
    "MAIL_FROM=app@example.com",
    "SITE_URL=https://app.example",
  ]
}

// Starts the server and runs a scene.
pub fn play(scene: fn()) {
  scenarios.run(main, settings: server_settings().map(it => it[..]), scene)
}

// The same, on the data that one of the functions in src/old_data.tests saves.
pub fn play_after<E>(save: concurrent fn() fails E, scene: fn()) {
  scenarios.run(
    () => {
      save() catch e { panic("the old data wasn't saved: {e}") }
      main()
    },
    settings: server_settings().map(it => it[..]),
    scene,
  )
}

test "each link in the bar opens its screen, and is marked as current" with scenarios, test_tabs {
  play(() => {
    tab = signed_in("admin").open_tab("/account")
    for (link, heading) in [
      ("Tasting", "On the table"), ("Recipes", "Recipes"), ("My cards", "My cards"),
      ("People", "People"),
    ] {
      tab.click(link)
      expect tab.texts(css("h1")) == [heading]
        and tab.texts(css("header nav [aria-current=page]")) == [link]
    }
  })
}

test "a taster has no form at any address, but for their card and their account"
    with scenarios, test_tabs {
  play(() => {
    (cook, ola, id) = serve_ola()
    recipe_id = copy cook.send(Server.recipes.list())[0].id
    tab = ola.open_tab("/")

    // Add each new screen here, with any query string that opens a form.
    for (address, forms) in [
      ("/", 0),
      ("/recipes", 0),
      ("/recipes?is_adding=true", 0),
      ("/recipes/{recipe_id}", 0),
      ("/recipes/{recipe_id}/new-batch?aim=too_much_salt", 0),
      ("/recipes/{recipe_id}/new-batch?repeat_of=1", 0),
      ("/batches/{id}", 1),
      ("/my-cards", 0),
      ("/people", 0),
      ("/how-it-works", 0),
      ("/account", 2),
    ] {
      tab.visit(address)
      expect (address, tab.count(css("form"))) == (address, forms)
    }
  })
}
