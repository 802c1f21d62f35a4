// How times and lists are written. The team reads times aloud to each other, so they're the same
// on every screen: in UTC, on a 24-hour clock.
import time
import ./direction { isolated }
import ./spans { Span }

pub fn hour_and_minute(moment: Moment) -> Text {
  of_day = time.time_of_day(moment)
  "{of_day.hour.zero_pad(2)}:{of_day.minute.zero_pad(2)}"
}

pub fn to_the_second(moment: Moment) -> Text {
  "{hour_and_minute(moment)}:{time.time_of_day(moment).second.zero_pad(2)}"
}

pub fn day(moment: Moment) -> Text {
  date = time.date(moment)
  "{time.month_names[date.month - 1].first_bytes(3)} {date.day}"
}

// Gives the day too, unless that's today.
pub fn clock(moment: Moment, now: Moment) -> Text {
  if time.date(moment) == time.date(now) { return hour_and_minute(moment) }
  day_and_time(moment)
}

pub fn clock_to_the_second(moment: Moment, now: Moment) -> Text {
  "{clock(moment, now)}:{time.time_of_day(moment).second.zero_pad(2)}"
}

fn day_and_time(moment: Moment) -> Text { "{day(moment)} {hour_and_minute(moment)}" }

// If the start has a day then so does the end, which would otherwise be read as on the same one.
pub fn from_to(span: Span, now: Moment) -> Text {
  if time.date(span.from) != time.date(now) {
    return "{day_and_time(span.from)} to {day_and_time(span.until)}"
  }

  "{hour_and_minute(span.from)} to {clock(span.until, now)}"
}

// This rounds down, so that nobody thinks they have longer than they do.
pub fn length(duration: Duration) -> Text {
  minutes = duration / 1m
  if minutes < 1 { return "under 1 min" }
  if minutes < 60 { return "{minutes} min" }
  if minutes % 60 == 0 { "{minutes / 60} h" } else { "{minutes / 60} h {minutes % 60} min" }
}

pub fn countdown(left: Duration) -> Text {
  if left >= 1h { length(left) } else { "{left / 1m} min {(left / 1s % 60).zero_pad(2)} s" }
}

pub fn listed(names: [Text]) -> Text {
  last = names.last() else return ""
  if names.size == 1 { last } else { "{names[..names.size - 1].join(", ")} and {last}" }
}

// Says why no poll can be opened, given the titles of those that are open.
pub fn close_first(titles: [Text]) -> Text {
  "Only one poll can be open at a time, so close {listed(titles.map(title => "“{isolated(title)}”"))} first."
}

expect clock(Moment.epoch() + 9h + 5m, Moment.epoch()) == "09:05"
expect clock(Moment.epoch() + 24h, Moment.epoch() + 23h) == "Jan 2 00:00"
expect clock_to_the_second(Moment.epoch() + 24h + 5s, Moment.epoch()) == "Jan 2 00:00:05"
expect [59s, 119s, 1h, 26h + 5m].map(length) == ["under 1 min", "1 min", "1 h", "26 h 5 min"]
expect [5s, 59m + 59s, 61m].map(countdown) == ["0 min 05 s", "59 min 59 s", "1 h 1 min"]
expect listed(["A"]) == "A" and listed(["A", "B", "C"]) == "A, B and C"
