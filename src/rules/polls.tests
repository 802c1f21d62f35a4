import ../model { Closing, Event, Poll, System }
import ../poll_rules
import ./samples { broken_by, nine, reply_by, sample_poll, stopped_by, tx_for }

test "only a flight director takes charge of a poll" {
  rule = "only a flight director takes charge of a poll"
  expect stopped_by("flo", event: :took_over, poll => { poll.director_id = "flo" }) == ""
  expect stopped_by(each("bo", "dee"), poll => { poll.director_id = "bo" }) == rule

  own_poll = Poll { ..sample_poll(), director_id: "bo" }
  expect broken_by("bo", current => current.record(tx_for("bo"), "2", own_poll, :opened)) == rule
}

fn scrubbed_poll() -> Poll {
  Poll { ..sample_poll(), closing: Closing { outcome: :scrubbed, note: "", at: nine } }
}

// Returns the rule that stops Dee from opening a poll with this many systems, after `last`.
fn opening_with(count: Size, revision: Int = 1, last: Poll = scrubbed_poll()) -> Text {
  systems =
    Map.of(List.filled_by(count, i => i), i => ("System {i}", System { owner_id: "bo", revision }))
  opened = Poll { ..sample_poll(), systems }
  broken_by("dee", start: last, current => current.record(tx_for("dee"), "2", opened, :opened))
}

test "no poll is opened while another is open" {
  rule = "no poll is opened while another is open"
  expect opening_with(1, last: sample_poll()) == rule
  expect broken_by("dee", start: scrubbed_poll(), current => {
    for id in ["2", "3"] { current.record(tx_for("dee"), id, sample_poll(), :opened) }
  }) == rule
}

test "a poll has 1 to 40 systems" {
  expect opening_with(each(1, 40)) == ""
  expect opening_with(each(0, 41)) == "a poll has 1 to 40 systems"
}

test "a new poll's systems can't have a revision that a later answer would get too" {
  expect opening_with(1, revision: 2) == "a log entry says just what changed"
}

test "no poll or system is ever dropped" {
  rule = "no poll or system is ever dropped"
  expect stopped_by("dee", poll => { _ = poll.systems.swap_remove("Weather") }) == rule
  expect broken_by("dee", current => current.polls.remove("1")) != ""
  expect not poll_rules.drops_nothing(sample_poll(), none)
}

test "only the director changes the launch length" {
  (user_id, event) = (each("dee", "flo", "bo"), Event.changed_length(0, 20))
  expect stopped_by(user_id, event: event, poll => poll.set_launch_minutes(20, nine))
    == if user_id == "dee" { "" } else { "only the director changes the launch length" }
}

test "only the director closes a poll, and it then never changes" {
  rule = "only the director closes a poll, and it then never changes"
  closing = Closing { outcome: :scrubbed, note: "", at: nine }
  expect stopped_by("dee", event: :closed(:scrubbed, ""), poll => { poll.closing = closing }) == ""
  expect stopped_by(each("bo", "flo"), poll => { poll.closing = closing }) == rule
  expect stopped_by("dee", poll => { poll.closing = Closing { ..closing, outcome: :launched } })
    == rule

  closed = Poll { ..sample_poll(), closing }
  expect stopped_by("dee", start: closed, poll => { poll.closing = none }) == rule
  expect stopped_by(
    "wen",
    start: closed,
    poll => poll.put_system("Weather", "wen", reply_by("wen", :no), nine),
  ) == rule
}
