// Stretches of time, and what several of them have in common.

// A span holds from its start up to its end, but not at its end.
pub data Span { from: Moment, until: Moment } where @from < @until

pub fn Span.holds_at(self, moment: Moment) -> Bool { @from <= moment < @until }

pub fn Span.length(self) -> Duration { @until - @from }

// Returns the stretch that all of the spans share. It's none if they share no moment, or if there
// are no spans.
pub fn shared(spans: [Span]) -> Span? {
  claim every moment: Moment {
    (result is some(window) and window.from <= moment < window.until)
      == (spans.size > 0 and every span in spans { span.from <= moment < span.until })
  }

  // When there's no window, there's always a pair to show for it.
  claim (result is none and spans.size > 0) == (any early in spans {
    any late in spans { early.until <= late.from }
  })

  last_start = try spans.max_by(span => span.from)
  first_end = try spans.min_by(span => span.until)
  if first_end.until <= last_start.from { return none }
  Span { from: last_start.from, until: first_end.until }
}
