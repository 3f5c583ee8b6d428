// The seniors' list of accounts. For anyone else the query is refused, and they get the error page.
import avatar { Avatar }
import widgets/dialog
import widgets/toasts
import ../../src/account
import ../../src/people { Person }
import ../../src/roles { Role }
import ./form_parts { Field }
import ./layout { Shell }

view PeopleScreen() at "/people" in Shell {
  live everyone = await Server.people.list()
  live me = await Server.account.me()

  <title>"People"</title>
  <hgroup>
    <h1>"People"</h1><p>"Everyone joins by an invitation, which is sent by email."</p>
  </hgroup>
  <div class="main-and-side">
    <section>
      <h2>"On the desk"</h2>
      <ul class="list people">
        for person in @everyone { <PersonRow person={person} is_admin={@me.is_admin}/> }
      </ul>
    </section>
    <section><h2>"Invite someone"</h2><InviteForm is_admin={@me.is_admin}/></section>
  </div>
}

view InviteForm(is_admin: Bool) {
  <form
    class="card"
    on.submit={
      await Server.people.invite(form)
      form.reset()
      toasts.show("The invitation is on its way.", kind: :success)
    }
  >
    <Field label="Their name" name="name" required autocomplete="off"/>
    <Field label="Their email" name="email" type="email" required autocomplete="off"/>
    <label>
      "Their role"
      <select name="role">
        for role in Role.all.filter(it => is_admin or it is :trainee) key role {
          <option value={role}>{role.name}</option>
        }
      </select>
    </label>
    if is_admin {
      <p class="muted">"An admin can demote or disable any other admin, including you."</p>
    }
    <button class="primary">"Invite"</button>
  </form>
}

view PersonRow(person: Person, is_admin: Bool) {
  fn give(role: Role) {
    if person.role is :trainee and not person.is_invited {
      question = "Make {person.name} {if role is :admin { "an admin" } else { "a senior" }}?"
      detail = "They'll be able to see every reference list. If you undo this, they'll be barred for good from every match that exists by then, even one that they're part way through. Logs that they've handed in will stay."
      if not await dialog.confirm(question, detail, accept: "Make {role.name}") { return }
    }

    await Server.people.set_role(person.id, role)
  }

  <li tabindex="-1">
    <Avatar name={person.name}/>
    <div>
      <strong>{person.name}</strong>
      <span class="badge" class.primary={person.role != :trainee}>{person.role.name}</span>
      if person.is_invited { <span class="badge warning">"invited"</span> }
      if person.is_disabled { <span class="badge danger">"disabled"</span> }
      <small>{person.email}</small>
    </div>
    if person.may_change {
      for role in Role.all.filter(it => is_admin and it != person.role) key role {
        <button
          class="ghost small"
          aria-label="Make {person.email} {role.name}"
          on.click={await give(role)}
        >
          "Make {role.name}"
        </button>
      }
      verb = if person.is_disabled { "Enable" } else { "Disable" }
      <button
        class="ghost small"
        aria-label="{verb} {person.email}"
        on.click={await Server.people.set_disabled(person.id, not person.is_disabled)}
      >
        {verb}
      </button>
      if person.is_invited {
        <button
          class="ghost small"
          aria-label="Delete {person.email}"
          on.click={await Server.people.withdraw(person.id)}
        >
          "Delete"
        </button>
      }
    }
  </li>
}
