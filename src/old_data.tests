// Scenes on data from when anyone could join, nobody recorded who sent an invitation, and a name
// didn't have to be legible.
import calls { Edit }
import test_tabs { css }
import server/members
import server/password_reset
import server/rules
import server/saved_state
import server/scenarios { Checkpoint }
import server/store
import ../share/roles { Role }
import ./account { email_of, mailed_code, signed_in }
import ./batches
import ./kitchen { close_batch, open_batch }
import ./main { play_after }
import ./naming { UserName }
import ./people { accept, id_of }
import ./recipes
import ./screens { fill_in }
import ./state { Recipe, store_options }

// As much of that release's State as these scenes need.
type OldState {
  names: store.Table<Text, UserName> = store.Table(),
  recipes: store.Table<Text, Recipe> = store.Table(),
}

OldState is store.Tables

OldState is saved_state.Stored {
  keeps_members = true
  keeps_jobs = true

  fn rules(_before: OldState, _after: OldState, edit _tx: saved_state.Tx) {}
}

const old_database = saved_state.Database<OldState>.new()

// Halina is a head cook, Mal and Zofia are newcomers, and Ada and Bartek are invited as cooks.
pub fn save_old_data() {
  with saved_state.Store = old_database.open(store_options) {
    password = members.hash_password("a-password", old_database)
    old_database.change(rules.no_caller(), (db, tx) => {
      allowed = members.allowed_by_app()
      for (name, role) in [("Halina", Role.head_cook), ("Mal", :newcomer), ("Zofia", :newcomer)] {
        id = members.add_account(edit tx, email_of(name), password, old_database).id
        members.confirm_address(edit tx, id, email_of(name), allowed, old_database)
        members.set_role(edit tx, id, role.rank, allowed, old_database)
        db.names.put(id, name)
      }

      for name in ["Ada", "Bartek"] {
        id = password_reset.invite(edit tx, email_of(name), allowed, old_database).id
        members.set_role(edit tx, id, Role.cook.rank, allowed, old_database)
        db.names.put(id, name)
      }
    })
  }
}

test "a newcomer who was already waiting sees nothing, and can be let in or disabled"
    with scenarios {
  play_after(save_old_data, () => {
    (halina, mal, zofia) = (signed_in("Halina"), signed_in("Mal"), signed_in("Zofia"))
    expect zofia.send(Server.recipes.list()) fails e and e.kind is :forbidden
    halina.send(Server.people.let_in(id_of(halina, "Zofia")))
    expect zofia.send(Server.recipes.list()) == []

    expect mal.send(Server.recipes.list()) fails e and e.kind is :forbidden
    _ = halina.send(Server.people.set_disabled(id_of(halina, "Mal"), true))
    expect mal.send(Server.account.me()) fails e and e.kind is :signed_out
  })
}

test "an old invitation stays as it is, until someone chooses its role" with scenarios {
  play_after(save_old_data, () => {
    (admin, halina) = (signed_in("admin"), signed_in("Halina"))
    _ = halina.send(Server.people.set_role(id_of(halina, "Bartek"), :taster))
    expect admin.send(Server.people.set_disabled(id_of(admin, "Halina"), true)) == 1
    expect admin.send(Server.people.list()).filter(it => it.is_invited).map(it => it.name)
      == ["Ada"]
    accept(mailed_code("Ada", Checkpoint {}))  // It was mailed as the server started.
    expect signed_in("Ada").send(Server.account.me()).role is :cook
  })
}

const old_recipe_names: List<Text> = ["Babcia's", "Babcia’s", "\u{ad}", "\u{202e}keruŻ"]
const backwards_ola = "\u{202e}alO"

// Ola is a taster and Ada is invited as one, and both have the same backwards name.
pub fn save_old_names() {
  with saved_state.Store = old_database.open(store_options) {
    password = members.hash_password("a-password", old_database)
    old_database.change(rules.no_caller(), (db, tx) => {
      allowed = members.allowed_by_app()
      ola = members.add_account(edit tx, email_of("Ola"), password, old_database).id
      members.confirm_address(edit tx, ola, email_of("Ola"), allowed, old_database)
      ada = password_reset.invite(edit tx, email_of("Ada"), allowed, old_database).id
      for id in [ola, ada] {
        members.set_role(edit tx, id, Role.taster.rank, allowed, old_database)
        db.names.put(id, backwards_ola)
      }

      for name in old_recipe_names { db.recipes.put(tx.new_id(), Recipe { name, dish: :soup }) }
    })
  }
}

test "names that would now be refused stay as they are, and get in nobody's way"
    with scenarios, test_tabs {
  play_after(save_old_names, () => {
    (cook, ola) = (signed_in("admin"), signed_in("Ola"))
    saved = cook.send(Server.recipes.list())
    expect saved.map(recipe => recipe.name) == old_recipe_names
    expect ola.send(Server.account.me()).name == backwards_ola
    tab = ola.open_tab("/recipes")
    expect tab.count(css(".tile")) == 4

    // Saving one again doesn't change it.
    _ = ola.send(Server.account.rename(Edit.of(backwards_ola, backwards_ola)))
    cook.send(Server.people.invite(backwards_ola, email_of("Ada"), :taster))
    for it in saved[2..] {
      _ = cook.send(Server.recipes.rename(it.id, Edit.of(it.name, it.name)))
    }

    _ = cook.send(Server.recipes.add("Bigos", :soup))
    for i, recipe in saved {
      id = open_batch(cook, recipe.id)
      tab.visit("/batches/{id}")
      fill_in(tab)
      tab.click("Hand in my card")
      close_batch(cook, id)
      expect cook.send(Server.batches.one(id)).results?.everyone.marks == [4]
      _ = cook.send(Server.recipes.rename(recipe.id, Edit.of(recipe.name, "Soup {i + 1}")))
    }

    expect cook.send(Server.recipes.list()).map(recipe => recipe.name)
      == ["Soup 1", "Soup 2", "Soup 3", "Soup 4", "Bigos"]
  })
}
