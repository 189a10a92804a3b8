// The list of accounts, for coordinators and admins. Anyone else gets the error page.
import unicode
import ../../src/account
import ../../src/people { Person }
import ../../src/roles { Role }
import ./layout { Field, Shell }
import ./saving

view PeopleScreen() at "/people" in Shell {
  live everyone = await Server.people.list()
  live is_admin = await Server.account.is_admin()

  <title>"People"</title>
  <h1>"People"</h1>
  <ul class="list">
    for person in @everyone { <PersonRow person={person} is_admin={@is_admin}/> }
  </ul>
  <h2>"Invite someone"</h2>
  <form
    class="card"
    on.submit={
      await invite(form)
      form.reset()
    }
  >
    <Field label="Their name" name="name" required autocomplete="off"/>
    <Field label="Their email" name="email" type="email" required autocomplete="off"/>
    <label>
      "Their role"
      <select name="role">
        for role in Role.all.filter(it => @is_admin or it is :gardener) key role {
          <option value={role}>{role.name}</option>
        }
      </select>
    </label>
    if @is_admin {
      <p class="muted">"An admin can demote or disable any other admin, including you."</p>
    }
    <button class="primary">"Invite"</button>
  </form>
}

fn invite(name: account.UserName, email: Text, role: Role) {
  await saving.add(
    () => await Server.people.invite(name, email, role),
    _ => await is_listed(it => {
      unicode.name_key(it.email) == unicode.name_key(email) and it.name == name and it.role == role
    }),
  )
}

fn is_listed(is_wanted: fn(Person) -> Bool) -> Bool { (await Server.people.list()).any(is_wanted) }

view PersonRow(person: Person, is_admin: Bool) {
  fn set_role(role: Role) {
    await saving.press(
      () => await Server.people.set_role(person.id, role),
      () => await is_listed(it => it.id == person.id and it.role == role),
    )
  }

  fn set_disabled(is_disabled: Bool) {
    await saving.press(
      () => await Server.people.set_disabled(person.id, is_disabled),
      () => await is_listed(it => it.id == person.id and it.is_disabled == is_disabled),
    )
  }

  <li tabindex="-1">
    <div>
      "{person.name} ({person.email})"
      <small>
        {person.role.name}
        if person.is_invited { ", invited" }
        if person.is_disabled { ", disabled" }
      </small>
    </div>
    if person.may_change {
      for role in Role.all.filter(it => is_admin and it != person.role) key role {
        <button aria-label="Make {person.email} {role.name}" on.click={await set_role(role)}>
          "Make {role.name}"
        </button>
      }
      if is_admin {
        verb = if person.is_disabled { "Enable" } else { "Disable" }
        <button
          aria-label="{verb} {person.email}"
          on.click={await set_disabled(not person.is_disabled)}
        >
          {verb}
        </button>
      }
      if person.is_invited {
        <button
          aria-label="Delete {person.email}"
          on.click={await Server.people.withdraw(person.id)}
        >
          "Delete"
        </button>
      }
    }
  </li>
}
