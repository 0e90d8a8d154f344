// The admins' list of accounts. For anyone else the query is refused, and they get the error page.
import avatar { Avatar }
import widgets/menus
import widgets/toasts
import ../../src/people { Person }
import ../../src/roles { Role }
import ./layout { Field, Shell }

view PeopleScreen() at "/people" in Shell {
  live everyone = await Server.people.list()

  <title>"People"</title>
  <header>
    <hgroup>
      <h1>"People"</h1>
      <p>"Everyone here can see the whole fleet. Their role says what they can change."</p>
    </hgroup>
  </header>
  <div class="columns">
    <section class="wide">
      <h2>"The team"</h2>
      <ul class="list people">
        for person in @everyone { <PersonRow person={person}/> }
      </ul>
    </section>
    <section><h2>"Invite someone"</h2><InviteForm/></section>
  </div>
}

table duties(role: Role) -> Str {
  :viewer   => "Only reads."
  :operator => "Records what was sent and what was reported."
  :engineer => "Says what is wanted, and adds buoys and settings."
  :admin    => "Does both jobs, and manages people. They can demote or disable you too."
}

view InviteForm() {
  var role = Role.viewer

  <form
    on.submit={
      await Server.people.invite(form)
      toasts.show("The invitation is on its way.", kind: :success)
      form.reset()
    }
  >
    <Field label="Their name" name="name" required autocomplete="off"/>
    <Field label="Their email" name="email" type="email" required autocomplete="off"/>
    <label>
      "Their role"
      <select name="role" aria-label="Their role" value={edit @role}>
        for choice in Role.all key choice { <option value={choice}>{choice.name}</option> }
      </select>
      <small>{duties(@role)}</small>
    </label>
    <button class="primary">"Invite"</button>
  </form>
}

view PersonRow(person: Person) {
  <li tabindex="-1">
    <Avatar name={person.name}/>
    <div>{person.name} <small>{person.email}</small></div>
    if person.is_invited { <span class="badge warning">"invited"</span> }
    if person.is_disabled { <span class="badge danger">"disabled"</span> }
    <span class="badge">{person.role.name}</span>
    if person.may_change {
      <PersonMenu person={person}/>
    } else {
      <span class="muted last-column">"You"</span>
    }
  </li>
}

view PersonMenu(person: Person) {
  <menus.Menu class="ghost small last-column" aria-label="Change {person.email}">
    view label() { "Change" }
    for role in Role.all.filter(it => it != person.role) key role {
      <menus.MenuItem on.click={await Server.people.set_role(person.id, role)}>
        "Make {role.name}"
      </menus.MenuItem>
    }
    <menus.MenuItem on.click={await Server.people.set_disabled(person.id, not person.is_disabled)}>
      if person.is_disabled { "Enable" } else { "Disable" }
    </menus.MenuItem>
    if person.is_invited {
      <menus.MenuItem on.click={await Server.people.withdraw(person.id)}>
        "Withdraw the invitation"
      </menus.MenuItem>
    }
  </menus.Menu>
}
