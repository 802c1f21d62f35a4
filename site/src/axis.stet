// Which stretch of time the timeline shows, and where things fall on it.
import ../../share/spans { Span }
import ../../share/wording

pub table Zoom | label: Str | length: Duration? {
  fit          | "Fit"      | none
  short        | "2 h"      | 2h
  shift        | "8 h"      | 8h
  day          | "24 h"     | 24h
}

// It starts and ends on a tick, so it moves a tick at a time and not every second.
pub type Axis { pub readonly span: Span, step: Duration } where @step > 0s

// Each is at most twice the last, so that a ruler is never left with only a tick or two.
const steps: [Duration; 13] = [10m, 15m, 30m, 1h, 2h, 3h, 6h, 12h, 24h, 48h, 72h, 120h, 240h]

// Fit also takes in each of the `marks`.
pub fn Axis.new(given: [Span], now: Moment, zoom: Zoom, marks: [Moment] = []) -> Axis {
  (from, until) = if zoom.length is some(length) {
    (now, now + length)
  } else {
    fitted(given, now, marks)
  }

  step = steps.first_where(step => until - from <= step * 8) else 240h
  span = Span { from: (from - step / 3).round_down(step), until: until.round_up(step) }
  Axis { span, step }
}

// Takes in the present, every start that's to come, and the first end, since those decide the
// window. One very long yes runs off the edge, and doesn't squeeze the rest.
fn fitted(given: [Span], now: Moment, marks: [Moment]) -> (Moment, Moment) {
  ends = given.map(span => span.until)
  from = min(now, ends.min() else now)
  decisive = max(max(now, ends.min() else now), given.map(span => span.from).max() else now)
  until = min(ends.max() else now, decisive + (decisive - from) * 2)
  (min(from, marks.min() else now), max(max(until, now + 1h), marks.max() else now))
}

// The ticks between the two ends.
pub fn Axis.ticks(self) -> List<Moment> {
  count = @span.length() / @step - 1
  List.filled_by(count, i => @span.from + @step * (i + 1))
}

// Midnight is labeled with the day that it begins.
pub fn tick_label(tick: Moment) -> Text {
  if tick == tick.round_down(24h) { wording.day(tick) } else { wording.hour_and_minute(tick) }
}

// How far along a moment is, in percent. One that's off the axis is put at its nearest end.
pub fn Axis.percent(self, moment: Moment) -> F64 {
  ((moment - @span.from).float_seconds() * 100.0 / @span.length().float_seconds()).clamp(0.0, 100.0)
}

pub fn Axis.shows(self, span: Span) -> Bool { span.from < @span.until and @span.from < span.until }
