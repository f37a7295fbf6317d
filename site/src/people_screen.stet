// The managers' list of accounts. For a rep the query is refused, and they get the error page.
import avatar { Avatar }
import widgets/toasts
import ../../src/people { Invitation, Person }
import ../../src/roles { Role }
import ./layout { Field, Shell }

view PeopleScreen() at "/people" in Shell {
  live everyone = await Server.people.list()
  var withdrawn = List<Invitation>()

  <title>"Team"</title>
  <h1>"Team"</h1>
  if not @withdrawn.is_empty() {
    <WithdrawnNotice key={@withdrawn.size} listed={@withdrawn}/>
  }
  <div class="columns top">
    <ul class="list wide">
      for person in @everyone {
        <PersonRow person={person} on.withdraw={@withdrawn += value}/>
      }
    </ul>
    <InvitationForm/>
  </div>
}

// This stays while the manager invites the real ones again. It takes the focus, since the button
// that they pressed may be far down the list.
view WithdrawnNotice(listed: List<Invitation>) {
  <div class="alert warning" role="alert" tabindex="-1" autofocus>
    <div>
      <strong>"These invitations were withdrawn. Invite anyone who should still join."</strong>
      <ul>
        for at, invitation in listed key at {
          <li>"{invitation.name} ({invitation.email}), as a {invitation.role.name}"</li>
        }
      </ul>
    </div>
  </div>
}

view InvitationForm() {
  <form
    class="card"
    on.submit={
      await Server.people.invite(form)
      form.reset()
      toasts.show("Their invitation is on its way.", kind: :success)
    }
  >
    <h2>"Invite someone"</h2>
    <Field label="Their name" name="name" required autocomplete="off"/>
    <Field label="Their email" name="email" type="email" required autocomplete="off"/>
    <label>
      "Their role"
      <select name="role">
        <option value={Role.rep}>"Field rep"</option>
        <option value={Role.manager}>"Sales manager"</option>
      </select>
    </label>
    <p class="muted">"A manager can demote or disable any other manager, including you."</p>
    <button class="primary">"Invite"</button>
  </form>
}

view PersonRow(person: Person, on.withdraw: List<Invitation>) {
  <li tabindex="-1">
    <Avatar name={person.name}/>
    <div>{person.name} <small>{person.email}</small></div>
    if person.role is :manager { <span class="badge primary">"Manager"</span> }
    if person.is_invited { <span class="badge">"Invited"</span> }
    if person.is_disabled { <span class="badge danger">"Disabled"</span> }
    if person.may_change {
      <PersonButtons person={person} on.withdraw={on.withdraw(value)}/>
    }
  </li>
}

view PersonButtons(person: Person, on.withdraw: List<Invitation>) {
  other_role = if person.role is :rep { Role.manager } else { Role.rep }

  <button
    class="small ghost"
    aria-label="Make {person.email} a {other_role.name}"
    on.click={await on.withdraw(await Server.people.set_role(person.id, other_role))}
  >
    "Make a {other_role.name}"
  </button>

  verb = if person.is_disabled { "Enable" } else { "Disable" }

  <button
    class="small ghost"
    aria-label="{verb} {person.email}"
    on.click={
      await on.withdraw(await Server.people.set_disabled(person.id, not person.is_disabled))
    }
  >
    {verb}
  </button>
  if person.is_invited {
    <button
      class="small ghost"
      aria-label="Delete {person.email}"
      on.click={await Server.people.withdraw(person.id)}
    >
      "Delete"
    </button>
  }
}
