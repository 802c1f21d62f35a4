// The time that a launch takes.
import ./spans { Span }

// A form shows the message that follows the `where`.
pub type LaunchMinutes = Int where 0 <= it <= 720, "Enter whole minutes, from 0 to 720."

// A launch starts at its go.
pub fn due_end(start: Moment, minutes: LaunchMinutes) -> Moment { start + 1m * minutes }

// A go has to be recorded before this, for its launch to end inside the window.
pub fn deadline(window: Span, minutes: LaunchMinutes) -> Moment { window.until - 1m * minutes }
