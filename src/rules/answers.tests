import ../../share/readiness { Answer }
import ../model { System }
import ../poll_rules
import ./samples { nine, reply_by, stopped_by, this_hour, with_weather, yes_for }

test "only a system's owner answers for it" {
  rule = "only a system's owner answers for it"
  start = with_weather(each(Answer.unanswered, Answer.no))
  wens_yes = reply_by("wen", this_hour)
  expect stopped_by(
    "wen",
    start: start,
    event: :answered("Weather", this_hour, ""),
    poll => poll.put_system("Weather", "wen", wens_yes, nine),
  ) == ""
  expect stopped_by(
    each("bo", "dee"),
    start: start,
    poll => poll.put_system("Weather", "wen", wens_yes, nine),
  ) == rule
  expect stopped_by(
    "dee",
    start: start,
    poll => poll.put_system(each("Weather", "New"), "dee", reply_by("dee", this_hour), nine),
  ) == rule
  expect stopped_by(
    "dee",
    start: with_weather(:no),
    poll => poll.put_system("Weather", "wen", none, nine),
  ) == rule
}

test "only a disabled owner's yes is struck by someone else" {
  start = with_weather(this_hour)
  expect stopped_by(
    "wen",
    start: start,
    event: :disabled("wen"),
    poll => poll.strike_yeses("wen", nine),
  ) == ""
  expect stopped_by("dee", start: start, poll => poll.strike_yeses("wen", nine))
    .contains("disabled owner")
}

test "only its owner replaces a yes that has run out" {
  (until, is_kept) = each((nine - 1m, false), (nine, false), (nine + 1m, true))
  start = with_weather(yes_for(nine - 1h, until))
  var struck = copy start
  struck.systems["Weather"] = System { owner_id: "wen", is_struck: true }
  expect poll_rules.keeps_yeses_that_ran_out(start, struck, "dee", nine) == is_kept
  expect poll_rules.keeps_yeses_that_ran_out(start, struck, "wen", nine)
}
