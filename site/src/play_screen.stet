// The screen that a player keeps open: where they play next, and the scores that wait for them.
import ../../src/mixers
import ../../src/roster
import ./attendance_switch { AttendanceSwitch }
import ./mixer_shell { MixerShell }

view PlayScreen(id: Text) at "/mixers/{id}" in MixerShell {
  live mixer = await Server.mixers.one(id)

  if @mixer.my_attendance is some(attendance) {
    <AttendanceSwitch mixer_id={id} player_id={@mixer.my_id} name="me" attendance={attendance}/>
  } else {
    <button on.click={_ = await Server.roster.join(@mixer.code, :present)}>
      "I'm playing too"
    </button>
  }
}
