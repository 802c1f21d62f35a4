// The director's button for recording a go.
import calls { Seen }
import icons { Icon }
import widgets/dialog
import ../../share/launches { LaunchMinutes }
import ../../share/spans { Span }
import ../../share/wording
import ../../src/decisions
import ../../src/polls { Board }
import ./clock
import ./go_state

// What the director is asked to confirm, as it was when they pressed the button.
data Question { revision: Int, window: Span, minutes: LaunchMinutes }

pub view GoButton(board: Board) {
  var asked: Question? = none
  live offered = go_state.offered_window(board, clock.now)

  fn record() {
    revision = @asked?.revision else return
    @asked = none

    // allow(unchecked-edit): It's the revision that the question describes, however long that's open.
    await Server.decisions.record_go(board.id, Seen.of(revision))
  }

  <button
    class="primary go"
    disabled={@offered is none}
    on.click={@asked = @offered.map(window => Question {
      revision: board.revision,
      window,
      minutes: board.launch_minutes,
    })}
  >
    <Icon name={icons.circle_check_big}/>"Record go"
  </button>
  if @asked is some(question) {
    <div class="asking">
      <GoDialog question={question} on.accept={await record()} on.close={@asked = none}/>
    </div>
  }
}

// This isn't a `dialog.confirm`, whose words are fixed, since the due end moves with the clock.
view GoDialog(question: Question, on.accept, on.close) {
  live due_end = launches.due_end(clock.now, question.minutes)

  <dialog.AlertDialog aria-label="Record a go for launch?" on.close={on.close()}>
    <form on.submit={await on.accept()}>
      <h2>"Record a go for launch?"</h2>
      <p class="muted">
        "Every system is ready until {wording.clock(question.window.until, clock.now)} UTC. The answers are checked again as it's saved."
      </p>
      if question.minutes > 0 {
        <p class="due-end">
          "A launch that starts now is due to end at {wording.clock_to_the_second(@due_end, clock.now)}."
        </p>
      }
      <footer>
        <button type="button" on.click={on.close()}>"Cancel"</button>
        <button class="primary">"Go for launch"</button>
      </footer>
    </form>
  </dialog.AlertDialog>
}
