import server/members
import server/saved_state
import ../model { Event }
import ../state { database, empty_state }
import ./samples { nine, reply_by, stopped_by, this_hour, tx_for, with_weather }

test "only its owner hands over a system that has an answer" {
  rule = "only its owner hands over a system that has an answer"
  to_bo = Event.handed_over("Weather", "bo")
  expect stopped_by(
    each("wen", "dee"),
    event: to_bo,
    poll => poll.put_system("Weather", "bo", none, nine),
  ) == ""
  expect stopped_by(
    each("bo", "flo"),
    poll => poll.put_system(each("Weather", "New"), "bo", none, nine),
  ) == rule

  (no, yes) = (reply_by("wen", :no), reply_by("wen", this_hour))
  expect stopped_by(
    "wen",
    start: with_weather(:no),
    event: to_bo,
    poll => poll.put_system("Weather", "bo", no, nine),
  ) == ""
  expect stopped_by(
    "dee",
    start: with_weather(:no),
    poll => poll.put_system("Weather", "dee", no, nine),
  ) == rule
  expect stopped_by(
    "wen",
    start: with_weather(:no),
    event: to_bo,
    poll => poll.put_system("Weather", "bo", none, nine),
  ) == "only a system's owner answers for it"
  expect stopped_by(
    "wen",
    start: with_weather(this_hour),
    poll => poll.put_system("Weather", "bo", yes, nine),
  ) == rule
}

test "nobody makes someone else's system their own" {
  to_dee = Event.handed_over("Weather", "dee")
  expect stopped_by("wen", event: to_dee, poll => poll.put_system("Weather", "dee", none, nine))
    == ""
  expect stopped_by(
    "dee",
    event: :added("New", "dee"),
    poll => poll.put_system("New", "dee", none, nine),
  ) == ""

  director = each("dee", "flo")
  expect stopped_by(director, poll => {
    poll.director_id = director
    poll.put_system("Weather", director, none, nine)
  }) == "nobody makes someone else's system their own"
}

test "an answer only passes to someone who has joined" {
  var before = empty_state(), tx = tx_for("wen")
  before.record(tx_for("dee"), "1", with_weather(:no), :opened)
  sam = members.add_account(edit tx, "sam", members.no_password(), database)

  var after = copy before, poll = before.polls.get("1") else never
  poll.put_system("Weather", sam.id, reply_by("wen", :no), nine)
  after.record(tx, "1", poll, :handed_over("Weather", sam.id))
  saved_state.run_rules(before, after, edit tx)
  expect tx.broken_rule is some(rule) and "{rule.text()}".contains("someone who has joined")
}

test "a system whose yes was struck stays its owner's" {
  var start = with_weather(this_hour)
  start.strike_yeses("wen", nine)
  expect stopped_by(
    "wen",
    start: start,
    event: :handed_over("Weather", "bo"),
    poll => poll.put_system("Weather", "bo", none, nine),
  ) == ""
  expect stopped_by("dee", start: start, poll => poll.put_system("Weather", "dee", none, nine))
    == "only its owner hands over a system that has an answer"
  expect stopped_by("dee", start: start, poll => poll.put_system("Weather", "wen", none, nine))
    == "nobody else makes an owner look silent"
}
