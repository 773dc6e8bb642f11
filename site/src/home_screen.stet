// The first screen lists a person's mixers, and the second hosts a new one.
import icons { Icon }
import locale
import router
import ../../src/mixers { Overview }
import ../../src/roster
import ./layout { Field, HomeShell }

view HomeScreen() at "/" in HomeShell {
  live my_mixers = await Server.mixers.mine()

  <header>
    <h1>"Your mixers"</h1>
    <a class="button primary" href="/host"><Icon name={icons.plus}/>"Host a mixer"</a>
  </header>
  <CodeForm/>
  if @my_mixers.is_empty() {
    <div class="empty">
      <h2>"No mixers yet"</h2>
      <p>"Ask your organizer for their code, or host one of your own."</p>
    </div>
  }
  <div class="stack">
    for mixer in @my_mixers { <MixerCard mixer={mixer}/> }
  </div>
}

// The code is looked up before leaving this form, so that a mistyped one can be corrected.
view CodeForm() {
  fn look_up(code: Text) {
    _ = await Server.roster.invitation(code)
    router.push("/join/{code.trim()}")
  }

  <form class="row" on.submit={await look_up(form)}>
    <div>
      <input
        name="code"
        aria-label="Mixer code"
        placeholder="Enter a code to join"
        autocapitalize="characters"
        autocomplete="off"
        required
      />
    </div>
    <button>"Find mixer"</button>
  </form>
}

view MixerCard(mixer: Overview) {
  live details = mixer.details

  <a class="card mixer-card" href="/mixers/{mixer.id}">
    <span class="calendar-leaf">
      <small>{locale.month_name(@details.day.month, short: true)}</small>
      "{@details.day.day}"
    </span>
    <div>
      <h2>{@details.title}</h2>
      <p class="muted">
        if not @details.venue.is_blank() { "{@details.venue} · " }
        if mixer.is_organizer { "You're the organizer" } else { "Hosted by {mixer.organizer}" }
      </p>
    </div>
    if mixer.is_finished { <span class="badge">"Finished"</span> }
  </a>
}

view HostScreen() at "/host" in HomeShell {
  var today = locale.local_date(Clock.now())

  <title>"Host a mixer"</title>
  <h1>"Host a mixer"</h1>

  // allow(unchecked-edit): it adds a mixer, and only suggests today's date.
  <form
    class="card"
    on.submit={
      id = await Server.mixers.host(form)
      router.push("/mixers/{id}")
    }
  >
    <Field label="Name" name="title" placeholder="Friday Night Dinks" required autofocus/>
    <Field label="Place" name="venue" placeholder="Optional"/>
    <Field label="Day" name="day" type="date" value={@today} required/>
    <Field label="Number of courts" name="court_count" type="number" value="2" required/>
    <Field
      label="Games needed to qualify for the title"
      name="minimum_games"
      type="number"
      value="4"
      required
    />
    <footer><button class="primary">"Create mixer"</button></footer>
  </form>
}
