// The panel at the top of a board, which has to be readable from across a room.
import icons { Icon }
import ../../share/wording
import ./clock
import ./verdict { Verdict }

// `children` are the director's buttons.
pub view VerdictPanel(verdict: Verdict, children: view()) {
  <section
    class="verdict tone-{verdict.tone.name}"
    class.stale={not clock.is_live}
    class.is-go={verdict.is_go}
    aria-label="Outlook"
  >
    if verdict.alarm is some(alarm) {
      <p class="alarm" role="alert"><Icon name={icons.hand}/>{alarm}</p>
    }
    <div class="words">
      <h2 role="status">{verdict.headline}</h2>
      <ul>
        for detail in verdict.details { <li>{detail}</li> }
      </ul>
    </div>
    if verdict.countdown is some(countdown) {
      <p class="countdown" role="timer">
        <small>{countdown.label}</small>
        <strong class="number">{wording.countdown(countdown.until - clock.now)}</strong>
      </p>
    }
    children()
  </section>
}
