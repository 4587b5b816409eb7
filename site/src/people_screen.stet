// The list of accounts, for leads and admins. Anyone else is refused, and gets the error page.
import widgets/dialog
import ../../src/account
import ../../src/changeovers
import ../../src/people { Person }
import ../../src/roles { Role }
import ./layout { Field, FormPage }

view PeopleScreen() at "/people" in FormPage {
  live everyone = await Server.people.list()
  live is_admin = await Server.account.is_admin()
  var kept_name: Text? = none

  <title>"People"</title>
  <h1>"People"</h1>
  <ul class="list">
    for person in @everyone { <PersonRow person={person}/> }
  </ul>
  <h2>"Invite someone"</h2>
  <form
    class="card"
    on.submit={
      @kept_name = none
      @kept_name = await Server.people.invite(form)
      form.reset()
    }
  >
    <Field label="Their name" name="name" required autocomplete="off"/>
    <Field label="Their email" name="email" type="email" required autocomplete="off"/>
    <label>
      "Their role"
      <select name="role">
        for role in Role.all.filter(it => @is_admin or it is :engineer) key role {
          <option value={role}>{role.name}</option>
        }
      </select>
    </label>
    if @is_admin {
      <p class="muted">"An admin can demote or disable any other admin, including you."</p>
    }
    <button class="primary">"Invite"</button>
    if @kept_name is some(name) {
      <p class="alert" role="status">
        "{name} had already been invited, so they've been sent a new link and keep that name. Only an admin can change it."
      </p>
    }
  </form>
}

view PersonRow(person: Person) {
  <li tabindex="-1">
    <div>
      "{person.name} ({person.email})"
      <small>
        {person.role.name}
        if person.is_invited { ", invited" }
        if person.is_disabled { ", disabled" }
      </small>
    </div>
    if person.may_change {
      for role in Role.all.filter(it => it != person.role) key role {
        <button
          aria-label="Make {person.email} {role.name}"
          on.click={
            if role is not :engineer or await confirm_shutting_out(person, "Demote") {
              await Server.people.set_role(person.id, role)
            }
          }
        >
          "Make {role.name}"
        </button>
      }
      verb = if person.is_disabled { "Enable" } else { "Disable" }
      <button
        aria-label="{verb} {person.email}"
        on.click={
          if person.is_disabled or await confirm_shutting_out(person, "Disable") {
            await Server.people.set_disabled(person.id, not person.is_disabled)
          }
        }
      >
        {verb}
      </button>
      if person.is_invited {
        <button
          aria-label="Delete {person.email}"
          on.click={await Server.people.withdraw(person.id)}
        >
          "Delete"
        </button>
      }
    }
  </li>
}

// This only asks if they lead a changeover that isn't over.
fn confirm_shutting_out(person: Person, verb: Str) -> Bool {
  listing = await Server.changeovers.list()
  led = listing.changeovers.filter(it => it.lead_id == person.id and not it.phase.is_over())
  if led.is_empty() { return true }

  names = led.map(it => "“{it.details.name}”").join(", ")
  await dialog.confirm(
    "{verb} {person.name}?",
    "{person.name} leads {names}. Nobody can then call a retreat there until an admin hands the lead on.",
    accept: "{verb} them",
    is_destructive: true,
  )
}
