// Which names of recipes and people read alike, and which are refused.
import calls { Edit }
import test_tabs { BrowserTab, css }
import server/scenarios { TestClient }
import ./account { signed_in }
import ./cards
import ./kitchen { add_soup, serve_ola }
import ./main { play, play_after }
import ./old_data { save_old_names }
import ./people { invited }
import ./recipes

with scenarios

const taken = "There's already a recipe with that name."
const hidden = "That name has hidden characters. Type it again."
const no_recipe_name = "Enter a name of up to 80 characters."
const no_user_name = "Enter a name of up to 100 characters."

fn recipe_names(cook: TestClient) -> List<Text> {
  cook.send(Server.recipes.list()).map(recipe => recipe.name)
}

test "a recipe's name is refused if it reads like another's, shows nothing or hides something" {
  play(() => {
    cook = signed_in("admin")
    names: List<Text> = ["Żurek", "Bigos", "Sour rye", "Babcia's", "Fifth"]
    fifth = copy names.map(name => cook.send(Server.recipes.add(name, :soup)))[4]
    for (name, message) in [
      ("Żurek\u{2800}", taken),
      ("Bigos\u{fffc}", taken),
      ("Bigos\u{fff9}", taken),
      ("Bigos\u{1}", taken),
      ("Sour\u{2800}rye", taken),
      ("Babcia’s", taken),
      ("\u{202e}keruŻ", hidden),
      ("\u{202e}Żurek", hidden),
      ("\u{ad}", no_recipe_name),
      ("\u{2800}", no_recipe_name),
      ("\u{202e}", no_recipe_name),
    ] {
      expect cook.send(Server.recipes.add(name, :soup)) fails e and e.message == message
      expect cook.send(Server.recipes.rename(fifth, Edit.of("Fifth", Text(name)))) fails e
        and e.message == message
    }

    free: List<Text> = ["Zurek", "Борщ", "Ogórki ❤\u{fe0f}", "Żur\u{435}k"]
    for name in free { _ = cook.send(Server.recipes.add(name, :soup)) }
    expect recipe_names(cook) == names + free
  })
}

test "a name that only looks like another recipe's is taken too" {
  play(() => {
    cook = signed_in("admin")
    (_, other) = (add_soup(cook), cook.send(Server.recipes.add("Żurek", :soup)))
    name: Text = each(
      "Mushroom  soup",
      "Mushroom\u{a0}soup",
      "Mushroom\tsoup",
      "Mush\u{ad}room soup",
      "\u{200e} mushroom soup",
    )
    expect cook.send(Server.recipes.add(name, :soup)) fails e and e.message == taken
    expect cook.send(Server.recipes.rename(other, Edit.of("Żurek", name))) fails e
      and e.message == taken

    // These can be told apart.
    for free in ["Mushroomsoup", "Zurek"] { _ = cook.send(Server.recipes.add(free, :soup)) }
  })
}

test "of two recipes that an earlier release let read alike, one can only take a new name" {
  play_after(save_old_names, () => {
    cook = signed_in("admin")
    id = copy cook.send(Server.recipes.list())[1].id
    expect cook.send(Server.recipes.rename(id, Edit.of("Babcia’s", "Babcia's"))) fails e
      and e.message == taken
    _ = cook.send(Server.recipes.rename(id, Edit.of("Babcia’s", "Babcia's own")))
  })
}

test "someone may take a name that reads like another's, and the cook's list tells them apart" {
  play(() => {
    ((cook, _, id), (jan, _)) = (serve_ola(), invited("Jan"))
    _ = jan.send(Server.account.rename(Edit.of("Jan", "Ola\u{2800}")))
    expect cook.send(Server.cards.roster(id)).filter_map(seat => seat.email)
      == ["ola@example.com", "jan@example.com"]
  })
}

test "a person's name is refused if it shows nothing or hides something" {
  play(() => {
    (cook, (jan, _)) = (signed_in("admin"), invited("Jan"))
    for (name, message) in [("\u{202e}alO", hidden), ("\u{ad}", no_user_name)] {
      expect jan.send(Server.account.rename(Edit.of("Jan", Text(name)))) fails e
        and e.message == message
      expect cook.send(Server.people.invite(name, "ada@example.com", :taster)) fails e
        and e.message == message
    }

    expect cook.send(Server.people.list()).map(it => it.name) == ["Head cook", "Jan"]
  })
}

// `limit` is the most characters that its name may have.
data NameForm { address: Text, steps: List<Text>, field: Text, button: Text, limit: Int }

fn name_forms(recipe_id: Str) -> List<NameForm> {
  [
    ("/account", List<Text>(), "Your name", "Change name", 100),
    ("/people", ["Invite someone"], "Their name", "Send the invitation", 100),
    ("/recipes", ["New recipe", "Soup"], "Name", "Add recipe", 80),
    ("/recipes/{recipe_id}", ["More", "Rename"], "Name", "Save", 80),
  ].map(((address, steps, field, button, limit)) => NameForm {
    address,
    steps,
    field,
    button,
    limit,
  })
}

// Sends that name, and returns any errors that the form then shows.
fn NameForm.submit(self, tab: BrowserTab, name: Str) -> List<Text> {
  tab.visit(@address)
  for step in @steps { tab.click(step) }
  if @address == "/people" { tab.type("Their email", "ada@example.com") }
  tab.type(@field, name)
  tab.click(@button)
  tab.texts(css("form .field-error, form .form-error"))
}

test "each form says why a name is refused, and treats one that shows nothing as a blank one"
    with test_tabs {
  play(() => {
    cook = signed_in("admin")
    (forms, tab) = (name_forms(add_soup(cook)), cook.open_tab("/account"))
    for (name, is_blank) in [(" ", true), ("\u{2800}", true), ("\u{2067}Ola", false)] {
      for form in forms {
        blank = if form.limit == 80 { no_recipe_name } else { no_user_name }
        expect form.submit(tab, name) == [if is_blank { blank } else { hidden }]
      }
    }
  })
}

test "a name's limit is in characters, however many bytes they take" with test_tabs {
  play(() => {
    cook = signed_in("admin")
    (form, tab) = (copy name_forms(add_soup(cook))[each(0..4)], cook.open_tab("/account"))
    longest = "ż".repeat(form.limit)
    expect form.submit(tab, "{longest}ż") == ["Enter a name of up to {form.limit} characters."]
    expect form.submit(tab, longest) == []
    saved = recipe_names(cook) + cook.send(Server.people.list()).map(it => it.name)
    expect saved.count(name => name == longest) == 1
  })
}

type Look = nothing | space | apostrophe | itself

// From NOTES.md.
fn look_of(code: Int, char: Char) -> Look {
  if char.is_space() or code == 0x2800 { return :space }
  if code is 0x27 | 0x2018 | 0x2019 { return :apostrophe }
  if code is 0..=0x1f | 0x7f..=0x9f | 0xfff9..=0xfffc { return :nothing }
  if unicode.is_default_ignorable(char) { :nothing } else { :itself }
}

test "every character in a name reads as nothing, a space, an apostrophe or itself" {
  set_time_limit(2m)
  plain = ["xx", "x x", "x'x"].map(name_as_read)
  for code in 0..=0x10ffff {
    char = Char.of(code) else continue
    look = look_of(code, char)
    expect (code, plain.find(name_as_read("x{char}x")) else 3) == (code, Int(look))

    is_directional = code is 0x202a..=0x202e | 0x2066..=0x2069
    expect is_legible("x{char}x") == not is_directional
    expect is_legible("{char}") == (look is :apostrophe | :itself)
  }
}
