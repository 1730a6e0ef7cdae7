// The two ways to add people: by invitation, or as the sample staff.
import ../../share/roles { Role }
import ../../src/people
import ../../src/sample
import ./layout { Field }

pub view InviteForm(is_admin: Bool) {
  <form
    class="panel"
    on.submit={
      await Server.people.invite(form)
      form.reset()
    }
  >
    <h2>"Invite someone"</h2>
    <Field label="Their name" name="name" required autocomplete="off"/>
    <Field label="Their email" name="email" type="email" required autocomplete="off"/>
    <label>
      "Their job"
      <select name="role">
        for role in Role.all if is_admin or role is :carrier {
          <option value={role}>{role.title}</option>
        }
      </select>
    </label>
    if is_admin {
      <small class="muted">"An admin can demote or disable any other admin, including you."</small>
    }
    <button>"Invite"</button>
  </form>
}

pub view SampleForm() {
  <form class="panel urgent" on.submit={await Server.sample.load(form)}>
    <h2>"Try it with sample staff"</h2>
    <p>
      "This adds four carriers, a sorting lead and a supervisor, who all sign in with the password that you choose here. Start as priya@example.com, whose round has the new housing."
    </p>
    <Field
      label="Their password"
      name="password"
      type="password"
      required
      autocomplete="new-password"
    />
    <button class="primary">"Load the sample staff"</button>
  </form>
}
