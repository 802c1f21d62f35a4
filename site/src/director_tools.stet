// A flight director's buttons, at the top of an open poll.
import widgets/dialog
import ../../share/direction { isolated }
import ../../src/handovers
import ../../src/polls { Board }
import ./close_dialog { CloseDialog }
import ./crew_dialogs { AddSystemDialog }

pub view DirectorTools(board: Board) {
  var is_adding = false
  var is_closing = false

  fn take_over() {
    detail: Text =
      "You'll be the one who records the go, and {isolated(board.director)} won't be able to."
    if await dialog.confirm("Direct this poll?", detail: detail, accept: "Take over") {
      await Server.handovers.take_over(board.id)
    }
  }

  <div class="row">
    if board.is_mine {
      <button class="ghost" on.click={@is_adding = true}>"Add a system…"</button>
      <button on.click={@is_closing = true}>"Close the poll…"</button>
    } else {
      <button on.click={await take_over()}>"Take over as director…"</button>
    }
    if @is_adding {
      <AddSystemDialog id={board.id} on.close={@is_adding = false}/>
    }
    if @is_closing {
      <CloseDialog board={board} on.close={@is_closing = false}/>
    }
  </div>
}
