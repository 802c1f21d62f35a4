// What an owner sees above the outlook, for each of their systems.
import calls { Seen }
import icons { Icon }
import ../../share/direction { isolated }
import ../../share/readiness
import ../../share/spans { Span }
import ../../share/wording
import ../../src/answers
import ../../src/polls { Board, Station }
import ./board_answers { answers_of }
import ./clock
import ./go_state
import ./noes
import ./tones { Tone }
import ./verdict
import ./yes_dialog { YesDialog }

// An owner is warned this long before their yes runs out.
const warning_time = 10m

fn prompt(board: Board, station: Station, now: Moment) -> (Text, Tone) {
  match station.answer {
    :unanswered if station.is_struck =>
      ("Your yes ended when your account was disabled. Answer again.", :warning)
    :unanswered => ("{isolated(board.director)} is asking whether you're ready.", :primary)
    :no if station.left_by is some(earlier) =>
      ("{isolated(earlier)} said no. That stands until you answer.", :danger)
    :no => ("You said no. That stands until you answer again.", :danger)
    :yes(span) if span.until <= now =>
      ("Your yes ran out at {wording.clock(span.until, now)}. Answer again.", :warning)
    :yes(span) => prompt_for_yes(board, span, now)
  }
}

fn prompt_for_yes(board: Board, span: Span, now: Moment) -> (Text, Tone) {
  needed = if go_state.stands(board, now) {
    none
  } else {
    readiness.end_needed(span, answers_of(board.stations), board.launch_minutes, now)
  }

  advice = verdict.advice(needed, board.launch_minutes, now)
  if span.until - now <= warning_time {
    ("Your yes runs out in {wording.countdown(span.until - now)}.{advice}", :warning)
  } else if not advice.is_empty() {
    ("Your yes is too short.{advice}", :warning)
  } else {
    ("You said yes for {wording.from_to(span, now)}.", :neutral)
  }
}

// Returns the yes that Undo would put back, while there's time. `now` only moves once a second, so
// this stops short of a second in which the server might refuse.
fn undoable_yes(station: Station, now: Moment) -> Span? {
  offer = try station.undo
  if now < offer.until.round_down(1s) { offer.yes } else { none }
}

pub view AnswerCard(board: Board, station: Station) {
  var is_saying_yes = false
  live asked = prompt(board, station, clock.now)
  live has_failed = noes.has_failed(board.id, station.name)
  live yes_label = if station.answer is :yes(_) { "Change times" } else { "Yes" }
  live own_reason: Text = if station.answer is :no and station.left_by is none {
    station.note
  } else {
    ""
  }

  <article class="card answer tone-{@asked.1.name}" class.failed={@has_failed}>
    <div class="question">
      <h2>{isolated(station.name)} <small>" is yours"</small></h2>
      <div class="prompt">
        if undoable_yes(station, clock.now) is some(span) {
          <UndoButton id={board.id} station={station} times={wording.from_to(span, clock.now)}/>
        }
        if noes.is_being_sent(board.id, station.name) {
          <p class="tone-warning" role="status">
            "Your no is being sent. If this lasts, tell the director."
          </p>
        } else if @has_failed {
          <p class="tone-danger" role="alert">
            <strong>"Your no isn't confirmed."</strong> " Press No again, or tell the director."
          </p>
          <DismissButton id={board.id} system={station.name}/>
        } else {
          <p>{@asked.0}</p>
        }
      </div>
    </div>
    <div class="choices">
      <button aria-label="{@yes_label} for {station.name}" on.click={@is_saying_yes = true}>
        <Icon name={icons.check}/>"{@yes_label}…"
      </button>

      // A no can't wait for a form, so it's sent at once, and its reason can follow. This is
      // never disabled, since a no that's shown may have been lifted from another device.
      <button
        class="no tone-danger"
        aria-label="No for {station.name}"
        on.click={noes.send(board.id, station, @own_reason)}
      >
        <Icon name={icons.octagon_x}/>"No"
      </button>
    </div>
    if @is_saying_yes {
      <YesDialog
        key={station.name}
        board={board}
        station={station}
        on.close={@is_saying_yes = false}
      />
    }
  </article>
}

view UndoButton(id: Str, station: Station, times: Str) {
  fn undo() {
    // allow(unchecked-edit): It takes one press, and the button itself shows what it puts back.
    await Server.answers.undo_no(id, station.name, Seen.of(station.revision))
  }

  <button
    class="undo tone-primary"
    aria-label="Undo the no for {station.name}, and put back {times}"
    on.click={await undo()}
  >
    <strong>"Undo"</strong>
    <span class="number">{times}</span>
  </button>
}

// The warnings for systems that have no card now, since they've moved or the poll has closed.
pub view LostNoes(board: Board) {
  for station in board.stations if noes.has_failed(board.id, station.name) {
    if station.is_mine and board.closing is none { continue }
    <div class="alert danger row" role="alert">
      <span>"Your no for {isolated(station.name)} isn't confirmed. Tell the director."</span>
      <DismissButton id={board.id} system={station.name}/>
    </div>
  }
}

view DismissButton(id: Str, system: Str) {
  <button
    class="ghost small dismiss"
    aria-label="Dismiss the warning for {system}"
    on.click={noes.forget(id, system)}
  >
    "Dismiss"
  </button>
}

// This is drawn apart from its card, which would otherwise grow and move the next one's buttons.
pub view ReasonForm(id: Str, station: Station) {
  var typed = ""

  task clear_once_saved {
    restart on station.revision

    if station.note == @typed { @typed = "" }
  }

  <form class="reason" on.submit={noes.send(id, station, form)}>
    <div>
      <input
        name="note"
        value={edit @typed}
        aria-label="Reason for {station.name}"
        placeholder="Tell the team why {isolated(station.name)} is a no"
        required
      />
    </div>
    <button aria-label="Send the reason for {station.name}">"Send"</button>
  </form>
}
