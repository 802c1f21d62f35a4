// What a board shows of its go: whether the last one stands, how it ended, and when another can be
// recorded. Screens ask these, and verdict.stet puts the answers into words.
import ../../share/go_ends { GoEnd }
import ../../share/launches
import ../../share/readiness
import ../../share/spans { Span }
import ../../src/polls { Board }
import ./board_answers { allows_go, answers_of, are_all_ready }

// ## The last go

pub fn stands(board: Board, now: Moment) -> Bool { standing_window(board, now) is not none }

// Returns the window, while a go stands in it.
pub fn standing_window(board: Board, now: Moment) -> Span? {
  claim (result is not none)
    == (board.go?.is_withdrawn == false and are_all_ready(board.stations, now))

  window = try readiness.window(answers_of(board.stations))
  if board.go?.is_withdrawn == false and window.holds_at(now) { window } else { none }
}

// Returns how it has ended, if it has. A closed poll goes by what was saved, whatever the time.
pub fn how_it_ended(board: Board, now: Moment) -> GoEnd? {
  go = try board.go
  closing = board.closing else return go_ends.find(go.saved_end, answers_of(board.stations), now)

  // A poll that an earlier build closed has no `go_end`, even if its go was withdrawn.
  if go.is_withdrawn { go.saved_end } else { closing.go_end }
}

// ## The next go

// Returns the window in which the director can record a go now, if they can.
pub fn offered_window(board: Board, now: Moment) -> Span? {
  claim (result is not none)
    == (board.go?.is_withdrawn != false and allows_go(board.stations, board.launch_minutes, now))

  if stands(board, now) { return none }
  outlook = readiness.outlook(answers_of(board.stations), board.launch_minutes, now)
  if outlook is :open(window) { window } else { none }
}

// Returns the time before which a go has to be recorded, while none stands and one is possible.
pub fn deadline(board: Board, now: Moment) -> Moment? {
  spec stations = board.stations
  spec minutes = board.launch_minutes
  spec go_stands = board.go?.is_withdrawn == false and are_all_ready(stations, now)
  claim (result is not none)
    == (board.closing is none
      and not go_stands
      and any moment: Moment { now <= moment and allows_go(stations, minutes, moment) })
  claim if result is some(limit) {
    every moment: Moment {
      allows_go(stations, minutes, moment) == (are_all_ready(stations, moment) and moment < limit)
    }
  }

  if board.closing is not none or stands(board, now) { return none }
  match readiness.outlook(answers_of(board.stations), board.launch_minutes, now) {
    :opens_later(window) | :open(window) => launches.deadline(window, board.launch_minutes)
    else => none
  }
}
