const midnight = Moment.epoch() + 240h

test "a span from yesterday until today doesn't read as if it ended yesterday" {
  span = Span { from: midnight - 16h, until: midnight + 10h }
  expect from_to(span, midnight + 9h) == "Jan 10 08:00 to Jan 11 10:00"
}
