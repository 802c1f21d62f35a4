// The director's button for recording a go.
import calls { Seen }
import icons { Icon }
import widgets/dialog
import ../../share/readiness
import ../../share/spans { Span }
import ../../share/wording
import ../../src/decisions
import ../../src/polls { Board }
import ./clock
import ./verdict

fn ask_and_record(id: Text, revision: Int, window: Span) {
  detail: Text = "Every system is ready until {wording.clock(window.until, clock.now)} UTC. The answers are checked again as it's saved."
  if await dialog.confirm("Record a go for launch?", detail: detail, accept: "Go for launch") {
    // allow(unchecked-edit): It's the revision that the question describes, however long that's open.
    await Server.decisions.record_go(id, Seen.of(revision))
  }
}

// Returns the window in which the director can record a go now, if they can.
fn offered_window(board: Board, now: Moment) -> Span? {
  claim (result is not none)
    == (board.go?.is_withdrawn != false
      and verdict.allows_go(board.stations, board.launch_minutes, now))

  if verdict.window_of_go(board, now) is not none { return none }
  outlook = readiness.outlook(verdict.answers_of(board.stations), board.launch_minutes, now)
  if outlook is :open(window) { window } else { none }
}

pub view GoButton(board: Board) {
  live offered = offered_window(board, clock.now)

  <button
    class="primary go"
    disabled={@offered is none}
    on.click={
      if @offered is some(window) { await ask_and_record(board.id, board.revision, window) }
    }
  >
    <Icon name={icons.circle_check_big}/>"Record go"
  </button>
}
