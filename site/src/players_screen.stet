// Who has joined, and who is ready to play.
import avatar { Avatar }
import icons { Icon }
import router
import extra/data_table
import widgets/dialog
import ../../share/limits { max_players }
import ../../share/refusals
import ../../src/mixers
import ../../src/requests
import ../../src/roster { Player, PlayerKind, Roster }
import ./attendance_switch { AttendanceSwitch }
import ./game_together { GameTogether }
import ./guest_forms { AddGuestCard, GuestDetails }
import ./invite_card { InviteCard }
import ./mixer_shell { MixerShell }

view PlayersScreen(id: Text, was_guest: Bool = false) at "/mixers/{id}/players" in MixerShell {
  live mixer = await Server.mixers.one(id)
  live roster = await Server.roster.list(id)
  live request = await Server.requests.waiting(id)
  live players = @roster.players
  live present = @players.count(player => player.attendance is :present)

  // The largest mixer fits on one page, since a row that left it would take its question along.
  var query = data_table.Query { page_size: max_players }
  live columns = [
    data_table.column("name", "Player", cell_class: "wrap"),
    data_table.column("attendance", "Status"),
    data_table.actions_column("Remove"),
  ]
  live table = data_table.table(
    @players,
    player => player.id,
    @columns,
    @query,
    default_sort: "name",
    on.query: @query = value,
  )

  <div class="with-aside">
    <section class="stack">
      <hgroup>
        <h2>"Players"</h2>
        <p>"{@present} present, {@players.size - @present} resting"</p>
      </hgroup>
      if not @mixer.is_finished { <TakeoverNote roster={@roster} was_guest={was_guest}/> }
      <GameTogether mixer={@mixer} players={@players} request={@request}/>
      <data_table.Table table={@table} label="Players" empty="Nobody has joined yet." cards={false}>
        view cell(player, field) {
          match field {
            "name" => {
              <PlayerName player={player}/>
              if player.is_guest {
                <GuestDetails
                  mixer_id={id}
                  guest={player}
                  may_take_over={@roster.takeover_offer is :open}
                />
              }
            }
            "attendance" => <AttendanceCell mixer_id={id} player={player}/>
            else => if player.may_remove {
              <RemoveButton mixer_id={id} player={player} is_finished={@mixer.is_finished}/>
            }
          }
        }
      </data_table.Table>
    </section>
    if not @mixer.is_finished {
      <div class="stack">
        if @mixer.is_organizer { <AddGuestCard mixer_id={id}/> }
        <InviteCard mixer={@mixer}/>
      </div>
    }
  </div>
}

view TakeoverNote(roster: Roster, was_guest: Bool) {
  if roster.takeover_offer is :too_late {
    <p class="muted">{refusals.too_late_to_take_over}</p>
  } else if was_guest and roster.players.any(it => it.is_me and it.former_name is none) {
    <p class="alert primary">
      "Press “This is me” by your name to keep your games. If it isn't here, ask the organizer."
    </p>
  }
}

view PlayerName(player: Player) {
  <span class="person">
    <Avatar name={player.name} class="wide-only"/>
    <span class="player-name">{player.name}</span>
    if player.former_name is some(name) { <small class="muted">"was {name}"</small> }
    if player.is_guest { <span class="badge">"Guest"</span> }
    if player.is_me { <span class="badge you">"You"</span> }
  </span>
}

view AttendanceCell(mixer_id: Text, player: Player) {
  if player.may_mark {
    <AttendanceSwitch
      mixer_id={mixer_id}
      player_id={player.id}
      name={player.name}
      attendance={player.attendance}
    />
  } else if player.attendance is :present {
    <span class="status success">"Present"</span>
  } else {
    <span class="status">"Resting"</span>
  }
}

view RemoveButton(mixer_id: Text, player: Player, is_finished: Bool) {
  fn leave() {
    detail = if is_finished {
      "Your games will still count. It has finished, so you can't join again to see the results."
    } else {
      "The games you've played will still count. You can join again with the code."
    }

    if await dialog.confirm("Leave this mixer?", detail: detail, accept: "Leave") {
      await Server.roster.remove(mixer_id, player.id, :account)
      router.push("/")
    }
  }

  fn remove() {
    // `player` may change while the question is open.
    kind: PlayerKind = if player.is_guest { :guest } else { :account }
    detail = if player.is_guest {
      "Their games will still count. To bring them back, add a guest with the same name."
    } else if is_finished {
      "Their games will still count. The mixer has finished, so they can't join again to see it."
    } else {
      "Their games will still count. To keep them from joining again, change the code."
    }

    if await dialog.confirm(
      "Remove {player.name}?",
      detail: detail,
      accept: "Remove",
      is_destructive: true,
    ) {
      await Server.roster.remove(mixer_id, player.id, kind)
    }
  }

  if player.is_me {
    <button class="ghost icon" aria-label="Leave this mixer" on.click={await leave()}>
      <Icon name={icons.log_out}/>
    </button>
  } else {
    <button class="ghost icon" aria-label="Remove {player.name}" on.click={await remove()}>
      <Icon name={icons.x}/>
    </button>
  }
}
