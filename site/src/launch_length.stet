// How long a poll's launch takes.
import ../../share/launches { LaunchMinutes }
import ../../src/polls { Board }
import ./layout { Field }

pub view LaunchLength(board: Board) {
  <div class="row launch-length">
    <span>"Launch length: " <strong>"{board.launch_minutes} min"</strong></span>
  </div>
}

pub view LengthField(offered: LaunchMinutes) {
  <Field
    label="Launch length (minutes)"
    name="launch_minutes"
    inputmode="numeric"
    value="{offered}"
    required
  />
}
