// The director's button for recording a go.
import calls { Seen }
import icons { Icon }
import widgets/dialog
import ../../share/readiness
import ../../share/spans { Span }
import ../../share/wording
import ../../src/decisions
import ../../src/polls { Board }
import ./clock
import ./verdict

fn ask_and_record(id: Text, revision: Int, window: Span) {
  detail: Text = "Every system is ready until {wording.clock(window.until, clock.now)} UTC. The answers are checked again as it's saved."
  if await dialog.confirm("Record a go for launch?", detail: detail, accept: "Go for launch") {
    // allow(unchecked-edit): It's the revision that the question describes, however long that's open.
    await Server.decisions.record_go(id, Seen.of(revision))
  }
}

pub view GoButton(board: Board) {
  live outlook = readiness.outlook(verdict.answers_of(board.stations), clock.now)

  <button
    class="primary go"
    disabled={@outlook is not :open(_)}
    on.click={
      if @outlook is :open(window) { await ask_and_record(board.id, board.revision, window) }
    }
  >
    <Icon name={icons.circle_check_big}/>"Record go"
  </button>
}
