// A guest borrows this phone, picks their name on their game, and scores it with their PIN.
import calls { CallError, Seen }
import router
import widgets/dialog
import ../../share/refusals
import ../../src/guest { Pin }
import ../../src/guest_scores
import ../../src/pins { Refused }
import ../../src/schedule { GuestSeat, Person, ShownGame }
import ../../src/scoring { Score }
import ./games { current_games, describe_result, waiting_report, waiting_score }
import ./pin_entry { PinField, answer_lost, send_pin }
import ./score_actions { ScoreFields }

data Borrower { game: ShownGame, seat: GuestSeat }

// The dialog isn't drawn in the game's card, which a draw may take off the screen.
var borrower: Borrower? = none

pub view GuestButtons(game: ShownGame) {
  <div class="guest-buttons">
    <SideButtons game={game} team={game.home}/>
    <SideButtons game={game} team={game.away}/>
  </div>
}

// It's drawn even for a team with no guests, to keep the other's buttons on their side of the net.
view SideButtons(game: ShownGame, team: List<Person>) {
  <div class="stack">
    for seat in game.guests if team.any(player => player.id == seat.id) {
      <button on.click={@borrower = Borrower { game, seat }}>"Score as {seat.name}"</button>
    }
  </div>
}

pub view GuestDialog() {
  task close_on_leaving {
    restart on router.url

    @borrower = none
  }

  if @borrower is some(picked) {
    <dialog.Dialog aria-label="Score as {picked.seat.name}" on.close={@borrower = none}>
      <GuestGame picked={picked}/>
    </dialog.Dialog>
  }
}

// How the guest's latest try stands. It's `sent` until the answer comes: a refusal leads back to
// `idle`, and a yes closes the dialog. If it's `lost`, it stays so until they try again. Those two
// hold the game as it was when the PIN was sent.
type PinTry = idle | sent(Borrower) | lost(Borrower)

// This follows the game, which someone else may score while the dialog is open.
view GuestGame(picked: Borrower) {
  live current = Server.schedule.current(picked.game.id.mixer_id)
  live games = @current.map(current_games) else [picked.game]
  live latest = seated(@games, picked)
  var pin_try = PinTry.idle

  // A form whose try has no answer outlasts a change to the game, which may be that try's own
  // doing. It's then only hidden, since Stet would call a removed one unsaved.
  live in_form: Borrower? = match @pin_try {
    :idle => @latest
    :sent(earlier) | :lost(earlier) => earlier
  }

  live shows_form = @latest is some(now) and @in_form?.game.status == now.game.status

  <div class="stack">
    <hgroup>
      <h2>"Score as {picked.seat.name}"</h2>
      <p>"Round {picked.game.round} · {picked.game.court}"</p>
    </hgroup>
    if picked.seat.is_my_opponent {
      <p>{refusals.opponents_phone(picked.seat.name)}</p>
      <CloseButton label="Close"/>
      return
    }
    if @latest is some(Borrower { game, seat }) {
      <WaitingReport game={game} seat={seat}/>
    } else {
      <p>"There's nothing for {picked.seat.name} to report or confirm here any more."</p>
    }
    if @in_form is some(Borrower { game, seat }) {
      waiting = waiting_score(game.status)
      <div class="stack" hidden={not @shows_form}>
        // What was typed goes when the reported score changes, so that nobody answers one unread.
        <GuestForm
          key={"{waiting?.home else 0}–{waiting?.away else 0}"}
          game={game}
          seat={seat}
          pin_try={edit @pin_try}
        />
      </div>
    }
    if not @shows_form { <CloseButton label="Close"/> }
  </div>
}

fn seated(games: [ShownGame], picked: Borrower) -> Borrower? {
  game = try games.first_where(it => it.id == picked.game.id)
  Borrower { game, seat: try game.guests.first_where(it => it.id == picked.seat.id) }
}

view WaitingReport(game: ShownGame, seat: GuestSeat) {
  if waiting_report(game.status) is some(waiting) {
    <p>
      "{waiting.reporter} reported that "
      <strong>
        {describe_result(waiting.score, game.home.any(player => player.id == seat.id))}
      </strong>
      "."
      if seat.part is :wait {
        " It counts once an opponent confirms it, but you can replace it."
      }
    </p>
  }
}

view GuestForm(game: ShownGame, seat: GuestSeat, edit pin_try: PinTry) {
  var is_disputing = false

  // Each try gets a new field, so that no PIN is left in one for the phone's owner to use.
  var tries = 0

  fn send(call: fn() -> Refused? fails CallError) {
    @tries += 1
    tried = Borrower { game, seat }
    @pin_try = :sent(tried)
    answer = await send_pin(call) catch refusal {
      @pin_try = :idle
      fail refusal
    }

    match answer {
      :taken => @borrower = none
      :lost => @pin_try = :lost(tried)
    }
  }

  fn report(score: Score, pin: Pin) {
    await send(
      () => await Server.guest_scores.report(
        game.id,
        seat.id,
        waiting_score(game.status),
        score,
        pin,
      )
    )
  }

  fn confirm(score: Score, pin: Pin) {
    // allow(unchecked-edit): this view starts over, with no PIN, when the reported score changes.
    await send(() => await Server.guest_scores.confirm(game.id, seat.id, Seen.of(score), pin))
  }

  if seat.part is :confirm and not @is_disputing and waiting_score(game.status) is some(score) {
    // allow(unchecked-edit): the field starts empty.
    <form on.submit={await confirm(score, form)}>
      // It doesn't take the focus as it appears, or a PIN that was meant for another score could
      // land here.
      <PinField key={@tries} label="Your PIN" autofocus={@tries > 0}/>
      <footer>
        <button class="primary">"Confirm with PIN"</button>
        <button type="button" on.click={@is_disputing = true}>"Give another score"</button>
        <CloseButton label="Cancel"/>
      </footer>
    </form>
  } else {
    // allow(unchecked-edit): the fields start empty.
    <form data-never-store="" on.submit={await report(form)}>
      <ScoreFields game={game}/>
      <PinField key={@tries} label="Your PIN" autofocus={@tries > 0}/>
      <footer>
        <button class="primary">"Report with PIN"</button>
        <CloseButton label="Cancel"/>
      </footer>
    </form>
  }
  if @pin_try is :lost(_) { <p class="form-error" role="alert">{answer_lost}</p> }
}

view CloseButton(label: Str) {
  <button type="button" on.click={@borrower = none}>{label}</button>
}
