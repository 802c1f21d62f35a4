import ../../share/readiness { Answer }
import ../../share/spans { Span }
import ../model { Note, Poll, Reply }
import ./samples { nine, reply_by, stopped_by, with_slip, with_weather }

// Returns the rule that stops Wen from undoing her no, with this yes.
fn undoing(start: Poll, span: Span, note: Note = "") -> Text {
  stopped_by("wen", start: start, event: :undid_no("Weather", span, note), poll => {
    poll.put_system("Weather", "wen", Reply { ..reply_by("wen", :yes(span)), note }, nine)
  })
}

test "Undo puts back the yes that was replaced, within five minutes" {
  rule = "Undo puts back the yes that was replaced, within five minutes"
  span = Span { from: nine - 1h, until: nine + 1h }
  expect undoing(with_slip(span, nine - 5m + 1ms), span) == ""
  expect undoing(with_slip(span, nine - 5m), span) == rule
  expect undoing(with_slip(span, nine), span, note: "Calm") == rule
  for (from, until) in [(-1h, 61m), (-1h, 59m), (-61m, 1h)] {
    expect undoing(with_slip(span, nine), Span { from: nine + from, until: nine + until }) == rule
  }

  ended = Span { from: nine - 1h, until: nine }
  expect undoing(with_slip(ended, nine - 1m), ended) == rule
  for answer in [Answer.unanswered, Answer.no, Answer.yes(span)] {
    expect undoing(with_weather(answer), span) == rule
  }
}
