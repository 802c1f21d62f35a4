// How long a poll's launch takes, and the form with which its director changes that.
import calls
import widgets/dialog
import ../../share/launches { LaunchMinutes }
import ../../src/decisions
import ../../src/polls { Board }
import ./layout { Field }

pub view LaunchLength(board: Board) {
  var is_changing = false

  <div class="row launch-length">
    <span>"Launch length: " <strong>"{board.launch_minutes} min"</strong></span>
    if board.is_mine and board.closing is none {
      <button class="small" aria-label="Change the launch length" on.click={@is_changing = true}>
        "Change…"
      </button>
      if @is_changing {
        <LengthDialog board={board} on.close={@is_changing = false}/>
      }
    }
  </div>
}

view LengthDialog(board: Board, on.close) {
  live decision = calls.deciding_on(board.revision)

  <dialog.Dialog aria-label="Launch length" on.close={on.close()}>
    <form
      on.submit={
        await Server.decisions.set_launch_length(board.id, @decision.seen, form)
        await on.close()
      }
    >
      <h2>"How long does the launch take?"</h2>
      <p class="muted">
        "Every yes has to outlast it. If one wouldn't, a go that stands is withdrawn for good."
      </p>
      <LengthField offered={board.launch_minutes}/>
      <footer>
        <button type="button" on.click={on.close()}>"Cancel"</button>
        <button class="primary">"Save"</button>
      </footer>
    </form>
  </dialog.Dialog>
}

pub view LengthField(offered: LaunchMinutes) {
  <Field
    label="Launch length (minutes)"
    name="launch_minutes"
    inputmode="numeric"
    value="{offered}"
    required
  />
}
