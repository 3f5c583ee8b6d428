// What trainees are asked to log, and how closely. These can't change once a match is opened.
import ./match_time { MatchTime }
import ./sports { Sport }

pub type Minute = Int where 0 <= it <= 180, "Enter a minute from 0 to 180."

// How many seconds an entry may be from its reference event, either way.
pub type Tolerance = Int where 1 <= it <= 10, "Choose from 1 to 10 seconds."

pub data Terms { sport: Sport, from_minute: Minute, to_minute: Minute, tolerance: Tolerance }
  where from_minute < to_minute, "The clock has to end after it starts."

pub fn Terms.stretch(self) -> Text { "{@from_minute}:00 to {@to_minute}:00" }

pub fn Terms.covers(self, time: MatchTime) -> Bool {
  @from_minute * 60 <= time.seconds <= @to_minute * 60
}
