// How a go stopped standing, and when.
import ./readiness { Answer }

// An earlier build didn't save when it withdrew a go.
pub type GoEnd = ran_out(at: Moment) | withdrawn(at: Moment?)

// Returns how a go has ended by `now`, if it has. `saved` is none until it's withdrawn. Up to then
// every change has left all the systems ready, so only the first of these yeses to end can end it.
pub fn find(saved: GoEnd?, answers: [Answer], now: Moment) -> GoEnd? {
  claim if saved is not none { result == saved }
  claim (result is none)
    == (saved is none and every answer in answers {
      if answer is :yes(span) { now < span.until }
    })

  claim if saved is none and result is some(end) {
    end is :ran_out(at)
      and at <= now
      and any answer in answers { answer is :yes(span) and span.until == at }
      and every answer in answers {
        if answer is :yes(span) { at <= span.until }
      }
  }

  if saved is not none { return saved }
  first = try answers.filter_map(answer => answer.span()).min_by(span => span.until)
  if first.until <= now { :ran_out(first.until) } else { none }
}
