// The staff's list of accounts. For anyone else the query is refused, and they get the error page.
import widgets/dialog
import ../../src/account
import ../../src/people { Person }
import ../../src/roles { Role }
import ./layout { Field, NarrowShell }

view PeopleScreen() at "/people" in NarrowShell {
  live everyone = await Server.people.list()
  live is_admin = await Server.account.is_admin()
  live anyone_may_join = await Server.account.anyone_may_join()

  <title>"People"</title>
  <h1>"People"</h1>
  <ul class="list">
    for person in @everyone { <PersonRow person={person} is_admin={@is_admin}/> }
  </ul>
  if @is_admin { <JoiningChoice anyone_may_join={@anyone_may_join}/> }
  <h2>"Invite someone"</h2>
  <form
    class="card"
    on.submit={
      await Server.people.invite(form)
      form.reset()
    }
  >
    <Field label="Their name" name="name" required autocomplete="off"/>
    <Field label="Their email" name="email" type="email" required autocomplete="off"/>
    <label>
      "Their role"
      <select name="role">
        for role in Role.all.filter(it => @is_admin or it is :member) key role {
          <option value={role}>{role.name}</option>
        }
      </select>
    </label>
    if @is_admin {
      <p class="muted">"An admin can demote or disable any other admin, including you."</p>
    }
    <button class="primary">"Invite"</button>
  </form>
}

view JoiningChoice(anyone_may_join: Bool) {
  <h2>"Who can join"</h2>
  <div class="segmented" role="group" aria-label="Who can join">
    <button aria-pressed={anyone_may_join} on.click={await Server.people.set_anyone_may_join(true)}>
      "Anyone can join"
    </button>
    <button
      aria-pressed={not anyone_may_join}
      on.click={await Server.people.set_anyone_may_join(false)}
    >
      "By invitation only"
    </button>
  </div>
  <p class="muted">"Anyone who joins can ask for a share, and so learn a grower's address."</p>
}

view PersonRow(person: Person, is_admin: Bool) {
  action disable() {
    skip if running

    detail = "They won't be able to sign in. Their open offers are withdrawn, and anyone who asked is told. Their requests come out of all open offers. Enabling them again brings none of those back. Fixed shares stay as they are, but pickups from them are on hold while they're disabled."
    if await dialog.confirm(
      "Disable {person.name} ({person.email})?",
      detail: detail,
      accept: "Disable",
      is_destructive: true,
    ) {
      await Server.people.set_disabled(person.id, true)
    }
  }

  <li tabindex="-1">
    <div>
      "{person.name} ({person.email})"
      <small>
        {person.role.name}
        if person.is_invited { ", invited" }
      </small>
    </div>
    if person.may_change {
      for role in Role.all.filter(it => is_admin and it != person.role) key role {
        <button
          aria-label="Make {person.email} {role.name}"
          on.click={await Server.people.set_role(person.id, role)}
        >
          "Make {role.name}"
        </button>
      }
      verb = if person.is_disabled { "Enable" } else { "Disable" }
      <button
        aria-label="{verb} {person.email}"
        on.click={
          if person.is_disabled {
            await Server.people.set_disabled(person.id, false)
          } else {
            disable()
          }
        }
      >
        {verb}
      </button>
      if person.is_invited {
        <button
          aria-label="Delete {person.email}"
          on.click={await Server.people.withdraw(person.id)}
        >
          "Delete"
        </button>
      }
    }
  </li>
}
