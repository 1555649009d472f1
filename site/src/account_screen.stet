// Someone's own profile and password.
import editing { Draft }
import widgets/toasts
import ../../src/account
import ../../src/rows { Profile }
import ./layout { Field, Shell }
import ./parts { as_shown }

view AccountScreen() at "/account" in Shell {
  live me = await Server.account.me()

  <title>"Your account"</title>
  <h1>"Your account"</h1>
  <div class="columns">
    <ProfileForm profile={@me.profile} revision={@me.revision}/>
    <PasswordForm/>
  </div>
}

view ProfileForm(profile: Profile, revision: Int) {
  var draft = Draft.of(profile)

  <form
    class="card"
    edits={edit @draft}
    key={1}
    on.submit={
      await Server.account.edit_profile(as_shown(revision), form)
      toasts.show("Your profile has been saved.", kind: :success)
    }
  >
    <h2>"Profile"</h2>
    <Field label="Name" value={edit @draft.name} required autocomplete="name"/>
    <Field label="Home port" value={edit @draft.home_port}/>
    <div>
      <label>
        "About you"
        <textarea
          rows="4"
          placeholder="Tickets, skills and when you're free"
          value={edit @draft.about}
        ></textarea>
      </label>
    </div>
    <footer><button class="primary">"Save profile"</button></footer>
  </form>
}

view PasswordForm() {
  <form
    class="card"
    on.submit={
      await Server.account.change_password(form)
      form.reset()
      toasts.show("Your password has been changed.", kind: :success)
    }
  >
    <h2>"Password"</h2>
    <Field
      label="Current password"
      name="old_password"
      type="password"
      required
      autocomplete="current-password"
    />
    <Field
      label="New password"
      name="new_password"
      type="password"
      required
      autocomplete="new-password"
    />
    <footer><button>"Change password"</button></footer>
  </form>
}
