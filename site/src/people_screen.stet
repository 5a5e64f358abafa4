// The desk's list of accounts. For anyone else the query is refused, and they get the error page.
import avatar { Avatar }
import icons { Icon }
import widgets/menus
import widgets/toasts
import ../../src/account
import ../../src/looms { ListedLoom }
import ../../src/people { Person }
import ../../src/roles { Role }
import ./layout { Field, Shell }
import ./words { role_title }

view PeopleScreen() at "/people" in Shell {
  live everyone = await Server.people.list()
  live all_looms = await Server.looms.list()
  live me = await Server.account.me()
  live is_owner = @me.role is :owner

  <title>"People"</title>
  <header>
    <hgroup>
      <h1>"People"</h1><p>"A weaver can log rows only on the loom that they're given here."</p>
    </hgroup>
  </header>
  <div class="columns">
    <section class="wide">
      <h2>"In the workshop"</h2>
      <ul class="list people">
        for person in @everyone {
          <PersonRow person={person} all_looms={@all_looms} is_owner={@is_owner}/>
        }
      </ul>
    </section>
    <section><h2>"Invite someone"</h2><InviteForm is_owner={@is_owner}/></section>
  </div>
}

view InviteForm(is_owner: Bool) {
  <form
    on.submit={
      await Server.people.invite(form)
      form.reset()
      toasts.show("We've emailed them a link to choose a password.", kind: :success)
    }
  >
    <Field label="Their name" name="name" required autocomplete="off"/>
    <Field label="Their email" name="email" type="email" required autocomplete="off"/>
    <label>
      "Their role"
      <select name="role">
        for role in Role.all.filter(it => is_owner or it is :weaver) key role {
          <option value={role}>{role_title(role)}</option>
        }
      </select>
    </label>
    if is_owner {
      <small class="hint">"An owner can demote or disable any other owner, including you."</small>
    }
    <footer><button class="primary">"Invite"</button></footer>
  </form>
}

view PersonRow(person: Person, all_looms: [ListedLoom], is_owner: Bool) {
  <li tabindex="-1">
    <Avatar name={person.name}/>
    <div>
      <strong>{person.name}</strong><small>"{role_title(person.role)} · {person.email}"</small>
    </div>
    if person.is_invited { <span class="badge">"Invited"</span> }
    if person.is_disabled {
      <span class="badge danger">"Disabled"</span>
    } else {
      <LoomPicker person={person} all_looms={all_looms}/>
    }
    if person.may_change {
      <PersonMenu person={person} is_owner={is_owner}/>
    } else {
      <span class="no-menu"></span>
    }
  </li>
}

// This shows the choice at once, and goes back if it can't be saved.
view LoomPicker(person: Person, all_looms: [ListedLoom]) {
  live saving = Server.people.set_loom.pending_for(person.id)
  live chosen: Text = (if @saving is some(call) { call.loom_id } else { person.loom_id }) else ""

  <select
    aria-label="{person.name}'s loom"
    value={@chosen}
    on.change={Server.people.set_loom(person.id, if value.is_empty() { none } else { value })}
  >
    <option value="">"No loom"</option>
    for loom in all_looms { <option value={loom.id}>{loom.details.name}</option> }
  </select>
}

view PersonMenu(person: Person, is_owner: Bool) {
  <menus.Menu class="ghost icon" aria-label="Change {person.name}">
    view label() { <Icon name={icons.ellipsis}/> }
    for role in Role.all.filter(it => is_owner and it != person.role) key role {
      <menus.MenuItem on.click={Server.people.set_role(person.id, role)}>
        "Make {role_title(role).lower_ascii()}"
      </menus.MenuItem>
    }
    <menus.MenuItem on.click={Server.people.set_disabled(person.id, not person.is_disabled)}>
      if person.is_disabled { "Enable" } else { "Disable" }
    </menus.MenuItem>
    if person.is_invited {
      <menus.MenuItem on.click={Server.people.withdraw(person.id)}>
        "Withdraw the invitation"
      </menus.MenuItem>
    }
  </menus.Menu>
}
