// A time as someone types it in a hurry, with the day worked out for them.
import time
import ../../share/wording

pub type Day =
  | usual
  | filled(time.Date)  // It came with a time that the form filled in, and goes once that's retyped.
  | picked(time.Date)
  | no_earlier_than(time.Date)  // the later of this and the usual day
  | no_later_than(time.Date)

// The methods take a moment that this one is `near`.
pub data TypedTime { clock: Text = "", day: Day = :usual }

pub fn TypedTime.of(moment: Moment, near: Moment) -> TypedTime {
  clock = wording.hour_and_minute(moment)
  is_obvious = TypedTime { clock }.moment(near) == moment
  TypedTime { clock, day: if is_obvious { :usual } else { :filled(time.date(moment)) } }
}

// `day` is the one that it gets, unless the person has picked their own.
pub fn TypedTime.retype(edit self, clock: Str, day: Day) {
  @clock = clock
  if @day is not :picked(_) { @day = day }
}

pub fn TypedTime.moment(self, near: Moment) -> Moment? {
  of_day = try read_clock(@clock)
  match @day {
    :usual => usual_moment(of_day, near)
    :filled(day) | :picked(day) => day.at(of_day)
    :no_earlier_than(day) => max(day.at(of_day), usual_moment(of_day, near))
    :no_later_than(day) => min(day.at(of_day), usual_moment(of_day, near))
  }
}

// A time after midnight is taken for tomorrow. One that's a few hours past isn't, since that's more
// likely a slip, and would turn it into a yes for a whole day.
fn usual_moment(of_day: time.TimeOfDay, near: Moment) -> Moment {
  earliest = near - 8h
  first_try = time.date(earliest).at(of_day)
  if first_try < earliest { first_try + 24h } else { first_try }
}

pub fn TypedTime.shown_day(self, near: Moment) -> time.Date {
  if @moment(near) is some(known) { return time.date(known) }
  match @day {
    :usual => time.date(near)
    :filled(day) | :picked(day) | :no_earlier_than(day) | :no_later_than(day) => day
  }
}

// Reads 09:30, 9:30 or 0930.
fn read_clock(typed: Str) -> time.TimeOfDay? {
  (hour, minute) = try split_clock(typed.trim())
  if not 1 <= hour.size <= 2 or minute.size != 2 { return none }
  time.TimeOfDay.of(try hour.parse_digits(10), try minute.parse_digits(10), 0)
}

fn split_clock(text: Str) -> ([u8], [u8])? {
  if text.bytes.cut(':') is (hour, some(minute)) { return (hour, minute) }
  if text.size < 3 { return none }
  (text.bytes[..text.size - 2], text.bytes[text.size - 2..])
}
