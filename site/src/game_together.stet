// The request on Players for two people to have a game together.
import calls
import text_search
import widgets/combobox { Option }
import widgets/dialog
import ../../src/mixers { Overview }
import ../../src/requests { ShownRequest }
import ../../src/roster { Player }

pub view GameTogether(mixer: Overview, players: List<Player>, request: ShownRequest?) {
  var is_asking = false

  if request is some(waiting) { <RequestNotice mixer={mixer} request={waiting}/> }
  if mixer.is_organizer and not mixer.is_finished {
    <div><button on.click={@is_asking = true}>"Ask for a game together"</button></div>
    if @is_asking {
      <AskDialog
        mixer_id={mixer.id}
        players={players}
        replacing={request}
        on.close={@is_asking = false}
      />
    }
  }
}

view RequestNotice(mixer: Overview, request: ShownRequest) {
  live decision = calls.deciding_on(request)

  <div class="row request">
    <p role="status">
      "{request.first.name} and {request.second.name} are down for a game together"
    </p>
    if mixer.is_organizer {
      <button class="link" on.click={await Server.requests.withdraw(mixer.id, @decision.seen)}>
        "Withdraw"
      </button>
    }
  </div>
}

view AskDialog(mixer_id: Text, players: List<Player>, replacing: ShownRequest?, on.close) {
  live options = players
    .sorted_by(it => text_search.fold(it.name))
    .map(it => Option { value: it.id, label: it.name })

  // A field keeps the id that was picked, even once that player has taken over a guest.
  fn ask(first: Text, second: Text) {
    ids = [first, second].map(id => players.first_where(it => it.former_id == id)?.id else id)
    await Server.requests.ask(mixer_id, ids[0], ids[1])
  }

  <dialog.Dialog aria-label="A game together" on.close={on.close()}>
    // allow(unchecked-edit): the fields start empty.
    <form
      on.submit={
        await ask(form)
        on.close()
      }
    >
      <h2>"A game together"</h2>
      <p>
        "They'll be a team in the first round that can seat both in their turn, with nobody keeping their last partner."
        if replacing is some(old_request) {
          " This replaces the request for {old_request.first.name} and {old_request.second.name}."
        }
      </p>
      <PlayerField label="Player" name="first" options={@options}/>
      <PlayerField label="Partner" name="second" options={@options}/>
      <footer>
        <button class="primary">"Put them down"</button>
        <button type="button" on.click={on.close()}>"Cancel"</button>
      </footer>
    </form>
  </dialog.Dialog>
}

view PlayerField(label: Str, name: HtmlName, options: List<Option>) {
  var typed = ""

  <div class="stack player-field">
    <label for="request-{name}">{label}</label>
    <combobox.SearchableSelect
      id="request-{name}"
      name={name}
      options={options.filter(it => text_search.contains(it.label, @typed))}
      no_options="No player has that name."
      not_an_option="Choose one of the players."
      on.search={@typed = value}
      required
    />
  </div>
}
