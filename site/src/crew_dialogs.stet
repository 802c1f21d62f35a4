// The forms that give someone a system in a poll that's open.
import calls
import widgets/dialog
import ../../share/direction { isolated }
import ../../src/handovers
import ../../src/polls { Station }
import ../../src/setup
import ./layout { Field }
import ./new_poll_screen { TeammateOptions }

pub view HandOverDialog(id: Str, station: Station, on.close) {
  live decision = calls.deciding_on(station.revision)

  <dialog.Dialog aria-label="Hand over {station.name}" on.close={on.close()}>
    <form
      on.submit={
        await Server.handovers.hand_over(id, station.name, @decision.seen, form)
        await on.close()
      }
    >
      <h2>"Hand over {isolated(station.name)}"</h2>
      <p class="muted">
        match station.answer {
          :unanswered => "The new owner will be asked in {isolated(station.owner)}'s place."
          :no => "The no stands until the new owner answers."
          :yes(_) => "Your yes ends with this, and so does any go. The new owner gives their own."
        }
      </p>
      <OwnerField label="New owner" except={station.owner_id} except_me={true}/>
      <footer>
        <button type="button" on.click={on.close()}>"Cancel"</button>
        <button class="primary">"Hand over"</button>
      </footer>
    </form>
  </dialog.Dialog>
}

pub view AddSystemDialog(id: Str, on.close) {
  <dialog.Dialog aria-label="Add a system" on.close={on.close()}>
    <form
      on.submit={
        await Server.setup.add_system(id, form)
        await on.close()
      }
    >
      <h2>"Add a system"</h2>
      <p class="muted">
        "It can't be dropped again. This ends any go, and the next needs its yes too."
      </p>
      <Field label="System" name="name"/>
      <OwnerField label="Owner"/>
      <footer>
        <button type="button" on.click={on.close()}>"Cancel"</button>
        <button class="primary">"Add it"</button>
      </footer>
    </form>
  </dialog.Dialog>
}

view OwnerField(label: Str, except: Str = "", except_me: Bool = false) {
  live teammates = Server.setup.teammates()
  live offered = (@teammates else []).filter(it => it.id != except and not (except_me and it.is_me))

  <div>
    <label>
      {label}
      <select name="owner_id" required>
        <TeammateOptions teammates={@offered}/>
      </select>
    </label>
  </div>
}
