import server/members
import ../../share/readiness { Answer }
import ../model { System }
import ../state { database, empty_state }
import ./samples {
  first_broken, nine, reply_by, sample_poll, stopped_by, this_hour, tx_for, with_weather, yes_for,
}

test "only a system's owner answers for it" {
  rule = "only a system's owner answers for it"
  start = with_weather(each(Answer.unanswered, Answer.no))
  wens_yes = reply_by("wen", this_hour)
  expect stopped_by(
    "wen",
    start: start,
    event: :answered("Weather", this_hour, ""),
    poll => poll.put_system("Weather", "wen", wens_yes, nine),
  ) == ""
  expect stopped_by(
    each("bo", "dee"),
    start: start,
    poll => poll.put_system("Weather", "wen", wens_yes, nine),
  ) == rule
  expect stopped_by(
    "dee",
    start: start,
    poll => poll.put_system(each("Weather", "New"), "dee", reply_by("dee", this_hour), nine),
  ) == rule
  expect stopped_by(
    "dee",
    start: with_weather(:no),
    poll => poll.put_system("Weather", "wen", none, nine),
  ) == rule
}

test "only a disabled owner's yes is struck by someone else" {
  start = with_weather(this_hour)
  expect stopped_by(
    "wen",
    start: start,
    event: :disabled("wen"),
    poll => poll.strike_yeses("wen", nine),
  ) == ""
  expect stopped_by("dee", start: start, poll => poll.strike_yeses("wen", nine))
    .contains("disabled owner")
}

// The owner is disabled first, or the rule above would stop the strike before this one could.
test "only its owner replaces a yes that has run out" {
  (until, has_run_out) = each((nine - 1m, true), (nine, true), (nine + 1m, false))
  yes = yes_for(nine - 1h, until)
  var tx = tx_for("dee"), poll = sample_poll(), before = empty_state()
  sam = members.add_account(edit tx, "sam", members.no_password(), database)
  members.disable(edit tx, sam.id, members.allowed_by_app(), database)
  poll.put_system("Weather", sam.id, reply_by(sam.id, yes), nine)
  before.record(tx, "1", poll, :opened)

  var after = copy before, struck = before.polls.get("1") else never
  struck.systems["Weather"] = System { owner_id: sam.id, revision: 2, is_struck: true }
  after.record(tx, "1", struck, :disabled(sam.id))
  expect first_broken(before, after, edit tx)
    == if has_run_out { "only its owner replaces a yes that has run out" } else { "" }

  expect stopped_by(
    "wen",
    start: with_weather(yes),
    event: :handed_over("Weather", "bo"),
    it => it.put_system("Weather", "bo", none, nine),
  ) == ""
}
