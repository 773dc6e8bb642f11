// The frame around one mixer's screens.
import icons { Icon }
import locale
import router
import ../../src/account
import ../../src/mixer { Details }
import ../../src/mixers
import ./guest_scoring { GuestDialog }
import ./layout { AccountLink, Brand, Layout }

pub view MixerShell(id: Text, children: view()) at "/mixers/{id}" in Layout {
  live name = await Server.account.my_name()
  live mixer = await Server.mixers.one(id)
  live section = router.segments().get(2) else "play"

  // A draw or a score shows on everyone's phone as soon as it's saved.
  task live { await Server.follow_changes() }

  <title>{@mixer.details.title}</title>
  <div class="shell">
    <header>
      <Brand/>
      <nav>
        <a href="/mixers/{id}" aria-current={if @section == "play" { "page" }}>
          <Icon name={icons.zap}/>
          "Play"
        </a>
        <a href="/mixers/{id}/standings" aria-current={if @section == "standings" { "page" }}>
          <Icon name={icons.trophy}/>
          "Standings"
        </a>
        <a href="/mixers/{id}/rounds" aria-current={if @section == "rounds" { "page" }}>
          <Icon name={icons.layout_grid}/>
          "Rounds"
        </a>
        <a href="/mixers/{id}/players" aria-current={if @section == "players" { "page" }}>
          <Icon name={icons.users}/>
          "Players"
        </a>
        if @mixer.is_organizer {
          <a href="/mixers/{id}/setup" aria-current={if @section == "setup" { "page" }}>
            <Icon name={icons.settings}/>
            "Setup"
          </a>
        }
      </nav>
      <div class="row end"><AccountLink name={@name}/></div>
    </header>
    <main class="flow">
      <header>
        <hgroup>
          <h1>{@mixer.details.title}</h1>
          <DayAndPlace details={@mixer.details}/>
        </hgroup>
        <a class="button ghost wide-only" href="/board/{id}"><Icon name={icons.tv}/>"Big screen"</a>
      </header>
      children()
    </main>
    <GuestDialog/>
  </div>
}

pub view DayAndPlace(details: Details) {
  <p class="muted">
    {locale.date(details.day)}
    if not details.venue.is_blank() { " · {details.venue}" }
  </p>
}
