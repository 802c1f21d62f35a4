// The panel with a board's outlook, which has to be readable from across a room.
import icons { Icon }
import ../../share/wording
import ./clock
import ./verdict { Verdict }

// `children` are the director's buttons.
pub view VerdictPanel(verdict: Verdict, children: view()) {
  <section
    class="verdict tone-{verdict.tone_when(clock.is_live).name}"
    class.is-go={verdict.is_go}
    aria-label="Outlook"
  >
    if verdict.alarm is some(alarm) {
      <p class="alarm" role="alert"><Icon name={icons.hand}/>{alarm}</p>
    }
    <div class="body" class.stale={not clock.is_live}>
      <div class="words">
        <h2 role="status" class.long={verdict.headline.char_count() > 45}>{verdict.headline}</h2>
        <ul>
          for detail in verdict.details { <li>{detail}</li> }
        </ul>
        <FoldedLines lines={verdict.folded}/>
      </div>
      if verdict.countdown is some(countdown) {
        <p class="countdown" role="timer">
          <small>{countdown.label}</small>
          <strong class="number">{wording.countdown(countdown.until - clock.now)}</strong>
        </p>
      }
      children()
    </div>
  </section>
}

pub view FoldedLines(lines: List<Text>) {
  if not lines.is_empty() {
    <details class="folded">
      <summary>"{lines.size.with_noun("more yes ends", "more yeses end")} too early"</summary>
      <ul>
        for line in lines { <li>{line}</li> }
      </ul>
    </details>
  }
}
