// The cooks' list of accounts. For anyone else the query is refused, and they get the error page.
import avatar { Avatar }
import icons { Icon }
import extra/data_table
import widgets/dialog
import widgets/menus
import widgets/toasts
import ../../share/roles { Role }
import ../../src/account
import ../../src/people { Person }
import ./layout { Field, Shell }

view PeopleScreen() at "/people" in Shell {
  live everyone = await Server.people.list()
  live me = await Server.account.me()
  live gives_roles = @me.role is :head_cook
  live columns = [
    data_table.column("name", "Name"),
    data_table.column("email", "Email"),
    data_table.column("role", "Role"),
    data_table.actions_column("Actions", width: 140),
  ]
  live table = data_table.table(@everyone, person => person.id, @columns, default_sort: "role")
  var is_inviting = false

  <title>"People"</title>
  <header>
    <hgroup>
      <h1>"People"</h1>
      <p>"Invite your tasters, and each gets a link to choose a password."</p>
    </hgroup>
    <button class="primary" on.click={@is_inviting = true}>
      <Icon name={icons.mail}/>"Invite someone"
    </button>
  </header>
  <data_table.Table table={@table} label="People">
    view cell(person, field) {
      match field {
        "name" => <span class="person">
          <Avatar name={person.name} aria-hidden="true"/>{person.name}
        </span>
        "email" => "{person.email}"
        "role" => <Standing person={person}/>
        else => if person.may_change { <Actions person={person} gives_roles={@gives_roles}/> }
      }
    }
  </data_table.Table>
  if @table.page_count > 1 { <data_table.Footer table={@table}/> }
  if @is_inviting {
    <InviteDialog gives_roles={@gives_roles} on.close={@is_inviting = false}/>
  }
}

view Standing(person: Person) {
  <span class="labeled">
    <span>{person.role.label}</span>
    if person.is_disabled { " " <span class="badge danger">"Disabled"</span> }
    if person.is_invited { " " <span class="badge">"Invited"</span> }
  </span>
}

view Actions(person: Person, gives_roles: Bool) {
  <div class="row-actions">
    if person.role is :newcomer and not person.is_disabled {
      <button
        class="small"
        aria-label="Let {person.name} in"
        on.click={await Server.people.let_in(person.id)}
      >
        "Let in"
      </button>
    }
    <menus.Menu class="ghost icon small" aria-label="Change {person.email}">
      view label() { <Icon name={icons.ellipsis}/> }
      for role in offered_roles(gives_roles) if gives_roles and role != person.role key role {
        <menus.MenuItem on.click={report_ended(await Server.people.set_role(person.id, role))}>
          "Make {role.label.lower_ascii()}"
        </menus.MenuItem>
      }
      <menus.MenuItem
        on.click={report_ended(await Server.people.set_disabled(person.id, not person.is_disabled))}
      >
        if person.is_disabled { "Enable" } else { "Disable" }
      </menus.MenuItem>
      if person.is_invited {
        <menus.MenuItem on.click={await Server.people.withdraw(person.id)}>
          "Withdraw the invitation"
        </menus.MenuItem>
      }
    </menus.Menu>
  </div>
}

// The notice stays until it's dismissed, since those people have gone from the list.
fn report_ended(count: Int) {
  if count == 0 { return }
  advice = "Send {if count == 1 { "it" } else { "them" }} again if you need to."
  toasts.show(
    "{count.with_noun("invitation", "invitations")} ended. {advice}",
    kind: :warning,
    duration: 0s,
  )
}

fn offered_roles(gives_roles: Bool) -> List<Role> {
  if gives_roles { [:taster, :cook, :head_cook] } else { [:taster] }
}

view InviteDialog(gives_roles: Bool, on.close) {
  <dialog.Dialog aria-label="Invite someone" on.close={on.close()}>
    <form
      on.submit={
        await Server.people.invite(form)
        toasts.show("The invitation is on its way.", kind: :success)
        await on.close()
      }
    >
      <h2>"Invite someone"</h2>
      <Field label="Their name" name="name" required autocomplete="off" autofocus/>
      <Field label="Their email" name="email" type="email" required autocomplete="off"/>
      <label>
        "Their role"
        <select name="role">
          for role in offered_roles(gives_roles) key role {
            <option value={role}>{role.label}</option>
          }
        </select>
      </label>
      if gives_roles {
        <p class="muted">"A head cook can demote or disable any other, including you."</p>
      }
      <footer>
        <button class="primary">"Send the invitation"</button>
        <button type="button" on.click={on.close()}>"Cancel"</button>
      </footer>
    </form>
  </dialog.Dialog>
}
