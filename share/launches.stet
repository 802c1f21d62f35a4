// The time that a launch takes, and which yeses leave room for it.

// A form shows the message that follows the `where`.
pub type LaunchMinutes = Int where 0 <= it <= 720, "Enter whole minutes, from 0 to 720."

// A launch starts at its go.
pub fn due_end(start: Moment, minutes: LaunchMinutes) -> Moment { start + 1m * minutes }
