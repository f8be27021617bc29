// The master's list of accounts. For anyone else the query is refused, and they get the error page.
import avatar { Avatar }
import editing { Draft }
import icons { Icon }
import widgets/dialog
import widgets/menus { Menu, MenuItem }
import widgets/toasts
import ../../src/people { Person, Profile }
import ../../src/roles { Role }
import ./layout { Field, Shell }

view PeopleScreen() at "/people" in Shell {
  live everyone = await Server.people.list()
  var is_inviting = false

  <title>"People"</title>
  <header>
    <hgroup>
      <h1>"People"</h1><p>"The farms that age cheese here, and the cellar's staff."</p>
    </hgroup>
    <button class="primary" on.click={@is_inviting = true}>"Invite someone"</button>
  </header>
  <ul class="list">
    for person in @everyone.sorted_by(it => (-Int(it.role), it.name[..])) {
      <PersonRow person={person}/>
    }
  </ul>
  if @is_inviting { <InviteDialog on.close={@is_inviting = false}/> }
}

view InviteDialog(on.close) {
  <dialog.Dialog aria-label="Invitation" on.close={on.close()}>
    <h2>"Invitation"</h2>
    <form
      on.submit={
        await Server.people.invite(form)
        toasts.show("The invitation is on its way.", kind: :success)
        await on.close()
      }
    >
      <Field label="Name of the farm or person" name="name" required autocomplete="off"/>
      <Field label="Email" name="email" type="email" required autocomplete="off"/>
      <label>
        "Role"
        <select name="role">
          for role in Role.all key role { <option value={role}>{role.title}</option> }
        </select>
      </label>
      <p class="muted">"A cellar master can demote or disable any other, including you."</p>
      <footer>
        <button type="button" on.click={on.close()}>"Cancel"</button>
        <button class="primary">"Send invitation"</button>
      </footer>
    </form>
  </dialog.Dialog>
}

view PersonRow(person: Person) {
  var is_renaming = false

  <li tabindex="-1">
    <Avatar name={person.name}/>
    <div>{person.name}<small>"{person.role.title} · {person.email}"</small></div>
    if person.is_invited { <span class="badge warning">"Invited"</span> }
    if person.is_disabled { <span class="badge danger">"Disabled"</span> }
    <Menu class="ghost icon" aria-label="Manage {person.email}">
      view label() { <Icon name={icons.ellipsis}/> }
      <MenuItem on.click={@is_renaming = true}>"Rename"</MenuItem>
      if person.may_change { <AccessItems person={person}/> }
    </Menu>
    if @is_renaming {
      <RenameDialog person={person} on.close={@is_renaming = false}/>
    }
  </li>
}

view AccessItems(person: Person) {
  for role in Role.all.filter(it => it != person.role) key role {
    <MenuItem on.click={await Server.people.set_role(person.id, role)}>
      "Make {role.title.lower_ascii()}"
    </MenuItem>
  }
  <MenuItem on.click={await Server.people.set_disabled(person.id, not person.is_disabled)}>
    if person.is_disabled { "Enable account" } else { "Disable account" }
  </MenuItem>
  if person.is_invited {
    <MenuItem on.click={await Server.people.withdraw(person.id)}>"Withdraw invitation"</MenuItem>
  }
}

view RenameDialog(person: Person, on.close) {
  var draft = Draft.of(Profile { name: person.name })

  <dialog.Dialog aria-label="Rename {person.email}" on.close={on.close()}>
    <form
      edits={edit @draft}
      key={person.id}
      on.submit={
        await Server.people.rename(person.id, form)
        await on.close()
      }
    >
      <Field label="New name" value={edit @draft.name} required autofocus/>
      <footer>
        <button type="button" on.click={on.close()}>"Cancel"</button>
        <button class="primary">"Save"</button>
      </footer>
    </form>
  </dialog.Dialog>
}
