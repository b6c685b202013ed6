// Payroll's list of accounts. For anyone else the query is refused, and they get the error page.
import icons { Icon }
import extra/data_table
import widgets/menus
import widgets/toasts
import ../../src/account
import ../../src/people { Person }
import ../../src/roles { Role }
import ./form_dialog { Buttons, FormDialog }
import ./layout { Field, Shell }

view PeopleScreen() at "/people" in Shell {
  live everyone = await Server.people.list()
  live me = await Server.account.me()
  live columns = [
    data_table.column("name", "Name", also_shows: ["email"]),
    data_table.column("role", "Role"),
    data_table.column("access", "Account"),
    data_table.actions_column("Actions"),
  ]
  live table = data_table.table(@everyone, person => person.id, @columns, default_sort: "name")
  var is_inviting = false

  <title>"People"</title>
  <main class="flow">
    <header>
      <hgroup><h1>"People"</h1><p>"Everyone who can sign in, or has been invited to."</p></hgroup>
      <button class="primary" on.click={@is_inviting = true}>
        <Icon name={icons.user_plus}/>"Invite someone"
      </button>
    </header>
    <data_table.Search table={@table} label="Search people"/>
    <data_table.Table table={@table} label="People">
      view cell(person, field) {
        match field {
          "name" => <div class="two-lines">
            <a href="/cases/{person.id}"><b>{person.name}</b></a><small>{person.email}</small>
          </div>
          "role" => "{person.role.label}"
          "access" => <span class="status {person.access.tone}">{person.access.label}</span>
          else => if person.may_change { <PersonMenu person={person} is_admin={@me.is_admin}/> }
        }
      }
    </data_table.Table>
    <data_table.Footer table={@table}/>
  </main>
  if @is_inviting {
    <InviteDialog is_admin={@me.is_admin} on.close={@is_inviting = false}/>
  }
}

view PersonMenu(person: Person, is_admin: Bool) {
  live is_disabled = person.access is :disabled
  var is_reinviting = false

  <menus.Menu class="ghost icon" aria-label="Change {person.email}">
    view label() { <Icon name={icons.ellipsis}/> }
    for role in Role.all.filter(it => is_admin and it != person.role) key role {
      <menus.MenuItem on.click={await Server.people.set_role(person.id, role)}>
        "Make {role.label.lower_ascii()}"
      </menus.MenuItem>
    }
    <menus.MenuItem on.click={await Server.people.set_disabled(person.id, not @is_disabled)}>
      if @is_disabled { "Enable account" } else { "Disable account" }
    </menus.MenuItem>
    if person.access is :invited {
      <menus.MenuItem on.click={@is_reinviting = true}>"Invite again"</menus.MenuItem>
      <menus.MenuItem on.click={await Server.people.withdraw(person.id)}>
        "Withdraw invitation"
      </menus.MenuItem>
    }
  </menus.Menu>
  if @is_reinviting {
    <ReinviteDialog person={person} on.close={@is_reinviting = false}/>
  }
}

view ReinviteDialog(person: Person, on.close) {
  <FormDialog title="Invite again" on.close={on.close()}>
    <p class="muted">
      "Put right anything that was mistyped. The link that was sent before stops working."
    </p>
    <form
      on.submit={
        // allow(unchecked-edit): the invitation is meant to go to just what's shown here.
        await Server.people.reinvite(person.id, form)
        toasts.show("The invitation is on its way.", kind: :success)
        await on.close()
      }
    >
      <Field label="Their name" name="name" value={person.name} required autocomplete="off"/>
      <Field
        label="Their email"
        name="email"
        type="email"
        value={person.email}
        required
        autocomplete="off"
      />
      <Buttons accept="Send" on.cancel={on.close()}/>
    </form>
  </FormDialog>
}

view InviteDialog(is_admin: Bool, on.close) {
  <FormDialog title="Invite someone" on.close={on.close()}>
    <form
      on.submit={
        _ = await Server.people.invite(form)
        toasts.show("The invitation is on its way.", kind: :success)
        await on.close()
      }
    >
      <Field label="Their name" name="name" required autocomplete="off"/>
      <Field label="Their email" name="email" type="email" required autocomplete="off"/>
      <label>
        "Their role"
        <select name="role">
          for role in Role.all.filter(it => is_admin or it is :employee) key role {
            <option value={role}>{role.label}</option>
          }
        </select>
      </label>
      if is_admin {
        <p class="muted">"An administrator can demote or disable any other, including you."</p>
      }
      <Buttons accept="Invite" on.cancel={on.close()}/>
    </form>
  </FormDialog>
}
