// A time as someone types it in a hurry, with the day worked out for them.
import time
import ../../share/wording

// `day` is none unless the person has chosen one. The methods take a moment that this one is
// `near`.
pub data TypedTime { clock: Text = "", day: time.Date? = none }

pub fn TypedTime.of(moment: Moment, near: Moment) -> TypedTime {
  clock = wording.hour_and_minute(moment)
  is_obvious = TypedTime { clock }.moment(near) == moment
  TypedTime { clock, day: if is_obvious { none } else { time.date(moment) } }
}

// A time after midnight is taken for tomorrow. One that's a few hours past isn't, since that's more
// likely a slip, and would turn it into a yes for a whole day.
pub fn TypedTime.moment(self, near: Moment) -> Moment? {
  of_day = try read_clock(@clock)
  if @day is some(chosen) { return chosen.at(of_day) }
  earliest = near - 8h
  first_try = time.date(earliest).at(of_day)
  if first_try < earliest { first_try + 24h } else { first_try }
}

pub fn TypedTime.shown_day(self, near: Moment) -> time.Date {
  @day else time.date(@moment(near) else near)
}

// Reads 09:30, 9:30 or 0930.
fn read_clock(typed: Str) -> time.TimeOfDay? {
  (hour, minute) = try split_clock(typed.trim())
  if not 1 <= hour.size <= 2 or minute.size != 2 { return none }
  time.TimeOfDay.of(try hour.parse_digits(10), try minute.parse_digits(10), 0)
}

fn split_clock(text: Str) -> ([u8], [u8])? {
  if text.bytes.cut(':') is (hour, some(minute)) { return (hour, minute) }
  if text.size < 3 { return none }
  (text.bytes[..text.size - 2], text.bytes[text.size - 2..])
}
