const midnight = Moment.epoch() + 240h

fn read(clock: Str, near: Moment) -> Moment? { TypedTime { clock }.moment(near) }

test "a time can be typed with or without its colon" {
  expect read(each("09:30", "9:30", "0930", " 930 "), midnight + 9h) == midnight + 9h + 30m
  expect read(each("", "9", "9:3", "24:00", "09:60", "-930", "9:30 pm", "é30"), midnight) is none
}

test "a time after midnight is tomorrow's, but one that has just passed is today's" {
  expect read("01:00", midnight - 1h) == midnight + 1h
  expect read("22:30", midnight - 1h) == midnight - 90m
  expect read("23:55", midnight + 5m) == midnight - 5m
}

test "any saved time reads back as it was" (minute: u16, near: u16) {
  (saved, anchor) = (midnight + 1m * minute, midnight + 1m * near)
  expect TypedTime.of(saved, anchor).moment(anchor) == saved
}
