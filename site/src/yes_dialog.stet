// The form in which an owner says from when they'll be ready, and until when.
import calls
import locale
import time
import widgets/dialog
import ../../share/direction { isolated }
import ../../share/spans { Span }
import ../../share/wording
import ../../src/answers
import ../../src/polls { Board, RecordedGo, Station }
import ./clock
import ./go_state
import ./typed_time { Day, TypedTime }
import ./verdict
import ./verdict_panel { FoldedLines }

const waits: [Duration; 4] = [0s, 15m, 30m, 1h]
const lengths: [Duration; 4] = [30m, 1h, 2h, 4h]

// An owner usually moves one end of a yes that hasn't run out, so the form starts from that.
fn yes_to_change(station: Station, now: Moment) -> Span? {
  if station.answer is :yes(span) and now < span.until { span } else { none }
}

fn first_times(yes: Span?, now: Moment) -> (TypedTime, TypedTime) {
  span = yes else return (TypedTime.of(now.round_down(1m), now), TypedTime {})
  (TypedTime.of(span.from, now), TypedTime.of(span.until, max(span.from, now)))
}

// A time that's typed over a yes's may be meant for the same day, or for the usual one. Each end
// takes whichever promises less, since the other could leave a go standing.
fn days_once_retyped(yes: Span?) -> (Day, Day) {
  span = yes else return (:usual, :usual)
  (:no_earlier_than(time.date(span.from)), :no_later_than(time.date(span.until)))
}

pub view YesDialog(board: Board, station: Station, on.close) {
  // Days are worked out from these, so that they don't shift while the form is open.
  var opened = clock.now
  var first_yes = yes_to_change(station, @opened)
  var typed_from = first_times(@first_yes, @opened).0
  var typed_until = first_times(@first_yes, @opened).1
  var note: Text = if station.answer is :yes(_) { station.note } else { "" }
  live decision = calls.deciding_on(station.revision)
  live minute = clock.now.round_down(1m)
  live retyped = days_once_retyped(@first_yes)
  live from = @typed_from.moment(@opened)
  live after = max(@from else @opened, @opened)
  live until = @typed_until.moment(@after)

  fn send() {
    start = @from else fail calls.invalid("Enter when you'll be ready, such as 09:30.")
    end = @until else fail calls.invalid("Enter when that stops being true, such as 11:00.")
    await Server.answers.say_yes(board.id, station.name, @decision.seen, start, end, @note)
    await on.close()
  }

  <dialog.Dialog aria-label="Say yes for {station.name}" class="yes-dialog" on.close={on.close()}>
    <form on.submit={await send()}>
      <h2>"When will {isolated(station.name)} be ready?"</h2>
      <TimeField label="Ready from" typed={edit @typed_from} near={@opened} retyped={@retyped.0}>
        for wait in waits key wait {
          <button
            type="button"
            class="small"
            on.click={@typed_from = TypedTime.of(@minute + wait, @opened)}
          >
            if wait == 0s { "Now" } else { "In {wording.length(wait)}" }
          </button>
        }
      </TimeField>
      <TimeField label="Good until" typed={edit @typed_until} near={@after} retyped={@retyped.1}>
        for length in lengths key length {
          <button
            type="button"
            class="small"
            on.click={
              @typed_until = TypedTime.of(max(@after, @minute).round_down(1m) + length, @after)
            }
          >
            "For {wording.length(length)}"
          </button>
        }
      </TimeField>
      <label>
        "Note (optional)"
        <input value={edit @note} maxlength="300" placeholder="What sets the limit?"/>
      </label>
      <div class="preview">
        if @from is some(start) and @until is some(end) and start < end {
          if clock.now < end {
            <Preview board={board} name={station.name} span={Span { from: start, until: end }}/>
          } else {
            <p class="outcome tone-danger">
              "The end has passed, so this yes can't be saved. Check its time and its day."
            </p>
          }
        } else {
          <p class="muted">"Give a start and a later end, to see how they fit with the others."</p>
        }
      </div>
      <footer>
        <button type="button" on.click={on.close()}>"Cancel"</button>
        <button class="primary">"Send yes"</button>
      </footer>
    </form>
  </dialog.Dialog>
}

// `children` are the buttons that fill it in.
view TimeField(label: Str, edit typed: TypedTime, near: Moment, retyped: Day, children: view()) {
  <fieldset>
    <legend>"{label} (UTC)"</legend>
    <div class="when">
      <input
        class="clock number"
        aria-label={label}
        inputmode="numeric"
        placeholder="HH:MM"
        autocomplete="off"
        value={@typed.clock}
        on.input={@typed.retype(value, retyped)}
      />
      <input
        type="date"
        aria-label="{label}, day"
        value={@typed.shown_day(near)}
        on.change={@typed.day = :picked(value)}
      />
    </div>
    <div class="shortcuts-row">children()</div>
  </fieldset>
}

// Returns the board as it would be, if this yes were saved now.
fn with_yes(board: Board, name: Str, span: Span, now: Moment) -> Board {
  stations = board.stations.map(it => if it.name == name {
    Station { ..it, answer: :yes(span) }
  } else {
    it
  })

  go = board.go else return Board { ..board, stations }
  is_kept = go_state.stands(board, now) and span.holds_at(now) and go.due_end < span.until
  Board { ..board, stations, go: RecordedGo { ..go, is_withdrawn: not is_kept } }
}

// Shows what the board would say with this yes.
view Preview(board: Board, name: Str, span: Span) {
  live wait: Text = if span.from <= clock.now {
    "now"
  } else {
    "in {wording.length(span.from - clock.now)}"
  }

  live changed = with_yes(board, name, span, clock.now)
  live outcome = verdict.of_board(@changed, clock.now, clock.is_live)

  <p>
    "Your yes is for {wording.from_to(span, clock.now)} UTC ({wording.length(span.length())}), starting {@wait}."
    if locale.utc_offset(span.from) is some(offset) and offset != 0s {
      " Where you are, that's {locale.moment_time(span.from)} to {locale.moment_time(span.until)}."
    }
  </p>
  <p class="outcome tone-{@outcome.tone.name}">"The board will say: {@outcome.headline}"</p>
  if go_state.stands(board, clock.now) and not go_state.stands(@changed, clock.now) {
    <p class="outcome tone-danger">"This yes withdraws the go."</p>
  }
  if not @outcome.details.is_empty() { <p class="muted">{@outcome.details.join(" ")}</p> }
  <FoldedLines lines={@outcome.folded}/>
}
