import ../../src/mixer { Attendance }
import ../../src/roster

// Each button sends its own value, so a screen that's out of date can't flip someone the wrong way.
pub view AttendanceSwitch(mixer_id: Text, player_id: Text, name: Text, attendance: Attendance) {
  <div class="segmented attendance" role="group">
    for choice in Attendance.all {
      <button
        class="is-{choice.name}"
        aria-label="Mark {name} {choice.name}"
        aria-pressed={choice == attendance}
        on.click={await Server.roster.mark(mixer_id, player_id, choice)}
      >
        match choice {
          :present => "Present"
          :resting => "Resting"
        }
      </button>
    }
  </div>
}
