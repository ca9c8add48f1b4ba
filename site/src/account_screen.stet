// The user's own profile and password.
import editing { Draft }
import widgets/toasts
import ../../src/account { Profile }
import ../../src/colleagues
import ./layout { Field, Shell }

view AccountScreen() at "/account" in Shell {
  live me = await Server.account.me()
  live others = await Server.colleagues.list()
  live teams =
    Map.of(@others, other => (other.team, true)).keys().filter(team => not team.is_blank())

  <title>"Your profile"</title>
  <header>
    <hgroup>
      <h1>"Your profile"</h1>
      <p>
        "Your colleagues see your name, your email address, your team and what to ask you about."
      </p>
    </hgroup>
  </header>
  <div class="columns panels">
    <ProfileForm profile={@me.profile} teams={@teams}/>
    <PasswordForm/>
  </div>
}

view ProfileForm(profile: Profile, teams: List<Text>) {
  var draft = Draft.of(profile)

  <form
    class="card wide"
    edits={edit @draft}
    key={1}
    on.submit={
      await Server.account.update_profile(form)
      toasts.show("Your profile has been saved.", kind: :success)
    }
  >
    <h2>"About you"</h2>
    <Field label="Name" value={edit @draft.name} required autocomplete="name"/>
    <Field label="Team" value={edit @draft.team} list="teams" placeholder="Finance"/>
    <datalist id="teams">
      for team in teams { <option value={team}></option> }
    </datalist>
    <Field
      label="Ask me about"
      value={edit @draft.topics}
      placeholder="Sourdough, or sea swimming"
    />
    <footer><button class="primary">"Save"</button></footer>
  </form>
}

view PasswordForm() {
  var is_changed = false

  <form
    class="card"
    on.submit={
      @is_changed = false
      await Server.account.change_password(form)
      form.reset()
      @is_changed = true
    }
  >
    <h2>"Password"</h2>
    <Field
      label="Current password"
      name="old_password"
      type="password"
      required
      autocomplete="current-password"
    />
    <Field
      label="New password"
      name="new_password"
      type="password"
      required
      autocomplete="new-password"
    />
    <footer><button>"Change password"</button></footer>
    <p role="status">
      if @is_changed { "Your password has been changed." }
    </p>
  </form>
}
