// Where the organizer lists the courts and edits the mixer's details.
import editing { Draft }
import icons { Icon }
import widgets/toasts
import ../../src/courts
import ../../src/mixer { Court }
import ../../src/mixers { Overview }
import ./finish_card { ReopenButton }
import ./layout { Field }
import ./mixer_shell { MixerShell }

view SetupScreen(id: Text) at "/mixers/{id}/setup" in MixerShell {
  live overview = await Server.mixers.one(id)

  if not @overview.is_organizer {
    <p class="empty">"Only the organizer, {@overview.organizer}, can change the setup."</p>
  } else if @overview.is_finished {
    <div class="empty">
      <p>"This mixer has finished, so its setup is locked."</p>
      <ReopenButton mixer_id={id}/>
    </div>
  } else {
    <div class="columns">
      <CourtList overview={@overview}/>
      <DetailsForm overview={@overview}/>
    </div>
  }
}

view CourtList(overview: Overview) {
  live open = overview.courts.count(court => court.is_open)

  <div class="card stack">
    <hgroup>
      <h2>"Courts"</h2>
      <p>"{@open} open, with room for {@open * 4} players. Changes apply from the next round."</p>
    </hgroup>
    <ul class="list">
      for court in overview.courts { <CourtRow mixer_id={overview.id} court={court}/> }
    </ul>
    <form
      class="row"
      on.submit={
        await Server.courts.add(overview.id, form)
        form.reset()
      }
    >
      <div>
        <input name="name" aria-label="New court" placeholder="Name of a new court" required/>
      </div>
      <button>"Add court"</button>
    </form>
  </div>
}

view CourtRow(mixer_id: Text, court: Court) {
  <li>
    <div>
      {court.name}
      <small>
        if court.is_open { "Open" } else { "Closed" }
      </small>
    </div>
    <input
      type="checkbox"
      role="switch"
      aria-label="{court.name} is open"
      checked={court.is_open}
      on.change={await Server.courts.set_open(mixer_id, court.name, checked)}
    />
    <button
      class="ghost icon"
      aria-label="Remove {court.name}"
      on.click={await Server.courts.remove(mixer_id, court.name)}
    >
      <Icon name={icons.x}/>
    </button>
  </li>
}

view DetailsForm(overview: Overview) {
  var draft = Draft.of(overview.details)

  <form
    class="card"
    edits={edit @draft}
    key={overview.id}
    on.submit={
      await Server.mixers.update(overview.id, form)
      toasts.show("The details are saved.", kind: :success)
    }
  >
    <h2>"Details"</h2>
    <Field label="Name" value={edit @draft.title} required/>
    <Field label="Place" value={edit @draft.venue}/>
    <Field label="Day" type="date" value={edit @draft.day} required/>
    <Field
      label="Games needed to qualify for the title"
      type="number"
      value={edit @draft.minimum_games}
      required
    />
    <footer><button class="primary">"Save"</button></footer>
  </form>
}
