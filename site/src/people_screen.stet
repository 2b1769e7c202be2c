// The director's list of accounts. For anyone else the query is refused, and they get the error
// page.
import avatar { Avatar }
import icons { Icon }
import widgets/menus
import ../../src/people { Person }
import ../../src/roles { Role }
import ./forms { Field, FormButtons, FormDialog }
import ./layout { Shell }

view PeopleScreen() at "/people" in Shell {
  live everyone = await Server.people.list()

  <title>"People"</title>
  <header>
    <hgroup>
      <h1>"People"</h1>
      <p>"Those who work here. Anyone who joins by themselves waits to be let in."</p>
    </hgroup>
  </header>
  <div class="two-columns">
    <ul class="list">
      for person in @everyone { <PersonRow person={person}/> }
    </ul>
    <InvitationForm/>
  </div>
}

view InvitationForm() {
  <form
    class="card"
    on.submit={
      await Server.people.invite(form)
      form.reset()
    }
  >
    <h2>"Invite someone"</h2>
    <Field label="Their name" name="name" required autocomplete="off"/>
    <Field label="Their email" name="email" type="email" required autocomplete="off"/>
    <label>
      "Their role"
      <select name="role">
        for role in Role.all.filter(it => it is not :waiting) key role {
          <option value={role}>{role.name}</option>
        }
      </select>
    </label>
    <p class="muted">"A director can demote or disable any other director, including you."</p>
    <button class="primary">"Invite"</button>
  </form>
}

view PersonRow(person: Person) {
  <li tabindex="-1">
    <Avatar name={person.name}/>
    <div><strong>{person.name}</strong><small>{person.email}</small></div>
    if person.needs_name { <CorrectNameButton person={person}/> }
    if person.is_invited { <span class="badge">"invited"</span> }
    if person.is_disabled { <span class="badge danger">"disabled"</span> }
    if person.role is :waiting {
      <button
        class="small"
        aria-label="Let in {person.email}"
        on.click={await Server.people.set_role(person.id, :staff)}
      >
        "Let in"
      </button>
    } else {
      <span class="badge primary">{person.role.name}</span>
    }
    if person.may_change { <PersonMenu person={person}/> }
  </li>
}

view CorrectNameButton(person: Person) {
  var is_correcting = false

  <button
    class="small"
    aria-label="Correct the name of {person.email}"
    on.click={@is_correcting = true}
  >
    "Correct the name"
  </button>
  if @is_correcting {
    <FormDialog
      title="Correct the name of {person.email}"
      hint="What they've already recorded keeps the name that it has."
      on.close={@is_correcting = false}
    >
      <form on.submit={await Server.people.correct_name(person.id, form)}>
        <Field label="Name" name="name" required autocomplete="off"/>
        <FormButtons accept="Save" on.dismiss={@is_correcting = false}/>
      </form>
    </FormDialog>
  }
}

view PersonMenu(person: Person) {
  <menus.Menu class="ghost icon small" aria-label="More for {person.email}">
    view label() { <Icon name={icons.ellipsis}/> }
    for role in Role.all.filter(it => it is not :waiting and it != person.role) key role {
      <menus.MenuItem on.click={await Server.people.set_role(person.id, role)}>
        "Make {role.name}"
      </menus.MenuItem>
    }
    <menus.MenuItem on.click={await Server.people.set_disabled(person.id, not person.is_disabled)}>
      if person.is_disabled { "Enable" } else { "Disable" }
    </menus.MenuItem>
    if person.is_invited {
      <menus.MenuItem on.click={await Server.people.withdraw(person.id)}>
        "Withdraw the invitation"
      </menus.MenuItem>
    }
  </menus.Menu>
}
