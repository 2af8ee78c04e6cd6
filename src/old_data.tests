// Scenes on data from when anyone could join, and nobody recorded who sent an invitation.
import server/members
import server/password_reset
import server/rules
import server/saved_state
import server/scenarios { Checkpoint }
import server/store
import ../share/roles { Role }
import ./account { email_of, mailed_code, signed_in }
import ./main { play_on_old_data }
import ./people { accept, id_of }
import ./recipes
import ./state { store_options, UserName }

// As much of that release's State as these scenes need.
type OldState { names: store.Table<Text, UserName> = store.Table() }

OldState is store.Tables

OldState is saved_state.Stored {
  keeps_members = true
  keeps_jobs = true

  fn rules(_before: OldState, _after: OldState, edit _tx: saved_state.Tx) {}
}

const old_database = saved_state.Database<OldState>.new()

// Halina is a head cook, Mal and Zofia are newcomers, and Ada and Bartek are invited as cooks.
pub fn save_old_data() {
  with saved_state.Store = old_database.open(store_options) {
    password = members.hash_password("a-password", old_database)
    old_database.change(rules.no_caller(), (db, tx) => {
      allowed = members.allowed_by_app()
      for (name, role) in [("Halina", Role.head_cook), ("Mal", :newcomer), ("Zofia", :newcomer)] {
        id = members.add_account(edit tx, email_of(name), password, old_database).id
        members.confirm_address(edit tx, id, email_of(name), allowed, old_database)
        members.set_role(edit tx, id, role.rank, allowed, old_database)
        db.names.put(id, name)
      }

      for name in ["Ada", "Bartek"] {
        id = password_reset.invite(edit tx, email_of(name), allowed, old_database).id
        members.set_role(edit tx, id, Role.cook.rank, allowed, old_database)
        db.names.put(id, name)
      }
    })
  }
}

test "a newcomer who was already waiting sees nothing, and can be let in or disabled"
    with scenarios {
  play_on_old_data(() => {
    (halina, mal, zofia) = (signed_in("Halina"), signed_in("Mal"), signed_in("Zofia"))
    expect zofia.send(Server.recipes.list()) fails e and e.kind is :forbidden
    halina.send(Server.people.let_in(id_of(halina, "Zofia")))
    expect zofia.send(Server.recipes.list()) == []

    expect mal.send(Server.recipes.list()) fails e and e.kind is :forbidden
    _ = halina.send(Server.people.set_disabled(id_of(halina, "Mal"), true))
    expect mal.send(Server.account.me()) fails e and e.kind is :signed_out
  })
}

test "an old invitation stays as it is, until someone chooses its role" with scenarios {
  play_on_old_data(() => {
    (admin, halina) = (signed_in("admin"), signed_in("Halina"))
    _ = halina.send(Server.people.set_role(id_of(halina, "Bartek"), :taster))
    expect admin.send(Server.people.set_disabled(id_of(admin, "Halina"), true)) == 1
    expect admin.send(Server.people.list()).filter(it => it.is_invited).map(it => it.name)
      == ["Ada"]
    accept(mailed_code("Ada", Checkpoint {}))  // It was mailed as the server started.
    expect signed_in("Ada").send(Server.account.me()).role is :cook
  })
}
