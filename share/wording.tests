const midnight = Moment.epoch() + 240h

test "a span from yesterday until today doesn't read as if it ended yesterday" {
  span = Span { from: midnight - 16h, until: midnight + 10h }
  expect from_to(span, midnight + 9h) == "Jan 10 08:00 to Jan 11 10:00"
}

// Reads a time in January as a person would, for whom one with no day is on the day last spoken of.
fn read(words: Str, spoken_of: Moment) -> Moment? {
  (date, of_day) = match words.words().list() {
    ["Jan", number, hours] => (time.Date.parse("1970-01-{number.pad_start(2, fill: '0')}"), hours)
    [hours] => (some(time.date(spoken_of)), hours)
    else => return none
  }

  time.parse("{try date}T{of_day}:00Z")
}

type Minutes = Int where 1 <= it <= 5_000

test "any span reads back as itself" (start: Minutes, minutes: Minutes, present: Minutes) {
  (from, now) = (midnight + 1m * start, midnight + 1m * present)
  span = Span { from, until: from + 1m * minutes }
  written = from_to(span, now)
  (first, some(second)) = written.cut_text(" to ") else panic("a span has two ends")
  expect read(first, now) == span.from and read(second, span.from) == span.until
}
