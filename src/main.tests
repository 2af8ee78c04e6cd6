// Scenes run the real main on a simulated network, disk and clock.
import test_tabs { css }
import server/scenarios
import ./account { signed_in }

// Starts the server and runs a scene. Put any settings that the server needs here, as in "LIMIT=5".
pub fn play(scene: fn()) {
  settings: [Str] = [
    "ADMIN_EMAIL=admin@example.com",
    "ADMIN_PASSWORD=a-password",
    "SMTP={scenarios.mail_relay_address("smtp")}",
    "MAIL_FROM=app@example.com",
    "SITE_URL=https://app.example",
  ]

  scenarios.run(main, settings: settings, scene)
}

test "each link in the bar opens its screen, and is marked as current" with scenarios, test_tabs {
  play(() => {
    tab = signed_in("admin").open_tab("/account")
    for (link, heading) in [
      ("Tasting", "On the table"), ("Recipes", "Recipes"), ("My cards", "My cards"),
      ("People", "People"),
    ] {
      tab.click(link)
      expect tab.texts(css("h1")) == [heading]
        and tab.texts(css("header nav [aria-current=page]")) == [link]
    }
  })
}
