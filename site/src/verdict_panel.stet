// The panel at the top of a board, which has to be readable from across a room.
import ../../share/wording
import ./clock
import ./verdict { Verdict }

// `children` are the director's buttons.
pub view VerdictPanel(verdict: Verdict, children: view()) {
  <section
    class="verdict tone-{verdict.tone.name}"
    class.stale={not clock.is_live}
    aria-label="Outlook"
  >
    <div class="words">
      <h2 role="status">{verdict.headline}</h2>
      <ul>
        for detail in verdict.details { <li>{detail}</li> }
      </ul>
    </div>
    if verdict.countdown is some(countdown) {
      <p class="countdown" role="timer">
        <small>{countdown.label}</small>
        <strong class="number">{wording.countdown(countdown.until - clock.now)}</strong>
      </p>
    }
    children()
  </section>
}
