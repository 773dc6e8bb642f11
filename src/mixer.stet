// A mixer is one session of play, such as a club's Friday night.
import time

// This keeps one account from filling the server, and allows a mixer a day for five years.
pub const max_hosted = 2000

// A form shows the message that follows each `where`.
pub type Title = Text
  where not it.is_blank() and it.char_count() <= 60, "Enter a name of up to 60 characters."

pub type Venue = Text where it.char_count() <= 80, "Keep the place to 80 characters."
pub type MinimumGames = Int where 1 <= it <= 60, "Choose a number from 1 to 60."

// What the organizer fills in. It takes `minimum_games` to qualify for the title.
pub data Details { title: Title, venue: Venue, day: time.Date, minimum_games: MinimumGames }

pub type CourtName = Text
  where not it.is_blank() and it.char_count() <= 30, "Enter a name of up to 30 characters."

pub data Court { key name: Text, is_open: Bool = true }

pub data Mixer {
  organizer_id: Text,
  code: Text,
  details: Details,
  courts: List<Court>,
  is_finished: Bool = false,
  rounds_taken_back: Size = 0,
}

pub fn Mixer.open_courts(self) -> List<Text> {
  @courts.filter(court => court.is_open).map(court => Text(court.name))
}

pub type Attendance = present | resting
