// Scenes get their users from `signed_in`, and from `invited` in people.tests.
import test_tabs { BrowserTab, css, open_tab }
import server/scenarios {
  Checkpoint, Reply, TestClient, anonymous, as_user, becomes_true, checkpoint, consistently,
  last_as_reply,
}
import ./main { play }
import ./people { invited }

pub fn email_of(name: Str) -> Text { "{name.lower_ascii()}@example.com" }

// Returns the code in the newest mail to them, which starts with a link that ends in it.
pub fn mailed_code(name: Str, since: Checkpoint) -> Text {
  to_them: Text = "MAIL {email_of(name)}"
  expect becomes_true(20s, () => not since.outgoing_calls(to_them).is_empty())
  line = copy last_as_reply(since.outgoing_calls(to_them)).body.lines()[0]
  Text(line.cut('#').1 else line)
}

// `Server.FILE.NAME(…)` makes the call that the page would. A client's `send` sends it and returns
// the result, or fails as it would on the page. `post_call` returns the whole reply.
//
// The settings in `play` add an admin, who is `signed_in("admin")`.
pub fn signed_in(name: Str) -> TestClient {
  signing_in = Server.account.sign_in(email_of(name), "a-password")
  as_user(name).with_login(anonymous().post_call(signing_in))
}

pub fn sign_in_by_form(tab: BrowserTab, name: Str, password: Str) {
  tab.type("Email", email_of(name))
  tab.type("Password", password)
  tab.click("Sign in")
}

test "signing in takes the right password, which its owner can change" with scenarios, test_tabs {
  play(() => {
    (_, tab) = (invited("ann"), open_tab("/"))
    sign_in_by_form(tab, "ann", "a-wrong-one")
    expect tab.is_visible("Those details don't match an account.")
    sign_in_by_form(tab, "ann", "a-password")
    tab.visit("/account")
    tab.type("Current password", "a-password")
    tab.type("New password", "another-password")
    tab.click("Change password")
    expect tab.is_visible("Your password has been changed.")
  })
}

test "a visitor is told to ask the cook for an invitation" with scenarios, test_tabs {
  play(() => {
    tab = open_tab("/")
    expect tab.is_visible("New here? Ask the cook for an invitation.")
    expect tab.texts(css("button")) == ["Sign in"]
    expect tab.texts(css("a")) == ["See how it works", "Forgot your password?"]
  })
}

test "a request to join is refused, with no mail and no account" with scenarios {
  play(() => {
    since = checkpoint()
    code: Text? = each(none, "k7qm-2x9d-ht4b")
    expect anonymous().send(Server.account.join("Mal", email_of("Mal"), "a-password", code)) fails e
      and e.kind is :forbidden
      and e.message.contains("You need an invitation")
    expect consistently(20s, () => since.outgoing_calls("MAIL").is_empty())
    expect signed_in("admin").send(Server.people.list()).map(it => it.name) == ["Head cook"]
  })
}

test "someone changes the name that the kitchen knows them by" with scenarios, test_tabs {
  play(() => {
    cook = signed_in("admin")
    tab = cook.open_tab("/account")
    tab.type("Your name", "Pani Halina")
    tab.click("Change name")
    expect cook.send(Server.account.me()).name == "Pani Halina"
  })
}
