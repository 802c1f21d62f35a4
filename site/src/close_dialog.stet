// The form with which the director closes a poll.
import calls
import widgets/dialog
import ../../src/closing
import ../../src/polls { Board }
import ./clock
import ./go_state
import ./layout { Field }
import ./verdict

pub view CloseDialog(board: Board, on.close) {
  live decision = calls.deciding_on(board.revision)

  <dialog.Dialog aria-label="Close the poll" on.close={on.close()}>
    <form
      on.submit={
        await Server.closing.close(board.id, @decision.seen, form)
        on.close()
      }
    >
      <h2>"Close the poll"</h2>
      <p class="muted">"Nobody can answer after this, and it can't be reopened."</p>
      if board.go is some(go) and go_state.how_it_ended(board, clock.now) is some(end) {
        <p class="alert warning">{verdict.describe_go(go, end)}</p>
      }
      <fieldset name="outcome">
        <legend>"How did it end?"</legend>
        <label>
          <input type="radio" name="outcome" value="launched" disabled={board.go is none} required/>
          if board.go is none { "Launched (takes a go)" } else { "Launched" }
        </label>
        <label><input type="radio" name="outcome" value="scrubbed" required/> "Scrubbed"</label>
      </fieldset>
      <Field label="Note (optional)" name="note"/>
      <footer>
        <button type="button" on.click={on.close()}>"Cancel"</button>
        <button class="primary">"Close it"</button>
      </footer>
    </form>
  </dialog.Dialog>
}
