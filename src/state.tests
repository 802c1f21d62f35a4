// These tests break each rule in `State.rules` on purpose. The mutations never do, so nothing else
// would notice if a rule were weakened or removed.
import ../share/go_ends { GoEnd }
import ../share/launches { LaunchMinutes }
import ../share/readiness { Answer }
import ../share/spans { Span }
import ./model { Closing, Go, Note, Reply, System }
import ./poll_rules

pub const nine = Moment.epoch() + 9h

// Dee directs a poll in which Bo owns the batteries and Wen the weather.
pub fn sample_poll() -> Poll {
  var poll = Poll { title: "Attempt 1", briefing: "", director_id: "dee", opened_at: nine }
  poll.systems["Batteries"] = System { owner_id: "bo" }
  poll.systems["Weather"] = System { owner_id: "wen" }
  poll
}

// Dee and Flo are flight directors.
fn tx_for(user_id: Str) -> saved_state.Tx {
  role = if user_id == "dee" or user_id == "flo" { Role.director } else { Role.crew }
  saved_state.fake_tx(user_id, nine, role.rank())
}

// Returns the name of the rule that stops this edit, or "" if none does.
fn broken_by(user_id: Str, start: Poll = sample_poll(), make_edit: fn(edit State)) -> Text {
  var before = State {}
  before.record(tx_for("dee"), "1", start, :opened)
  var after = copy before, tx = tx_for(user_id)
  make_edit(edit after)
  saved_state.run_rules(before, after, edit tx)
  if tx.broken_rule is some(rule) { "{rule.text()}" } else { "" }
}

// The same, for an edit to the poll that's logged as `event`. The rules about what an entry says
// come last, so an edit that breaks another needs no event.
pub fn stopped_by(
  user_id: Str,
  start: Poll = sample_poll(),
  event: Event = :opened,
  make_edit: fn(edit Poll),
) -> Text {
  broken_by(user_id, start: start, current => {
    var poll = current.polls.get("1") else never
    make_edit(edit poll)
    current.record(tx_for(user_id), "1", poll, event)
  })
}

test "only a director can set someone else's name" {
  expect broken_by(each("ann", "dee"), current => current.names.put("ann", "Ann")) == ""
  expect broken_by("bo", current => current.names.put("ann", "Ann")).contains("name")
}

test "no two people have the same name" {
  (name, rule) = each(("Anne", ""), ("ann", "no two people have the same name"))
  expect broken_by("dee", current => {
    current.names.put("1", "Ann")
    current.names.put("2", UserName.of(name) else never)
  }) == rule
}

test "no new name has a misleading character" {
  rule = "no new name has a misleading character"
  expect broken_by("dee", current => current.names.put("1", "Ann\u{2800}")) == rule
  expect stopped_by("dee", poll => poll.put_system("Sun\nshade", "bo", none, nine)) == rule
}

test "a name that's on record never changes" {
  var before = State {}
  before.record(tx_for("dee"), "1", sample_poll(), :handed_over("Weather", "sam"))
  (id, is_refused) = each(("dee", true), ("wen", true), ("sam", true), ("ann", false))
  before.names.put(id, "Old")

  var after = copy before, tx = tx_for("flo")
  if each(false, true) { after.names.remove(id) } else { after.names.put(id, "New") }
  saved_state.run_rules(before, after, edit tx)
  expect (tx.broken_rule is not none) == is_refused
}

test "only a flight director takes charge of a poll" {
  rule = "only a flight director takes charge of a poll"
  expect stopped_by("flo", event: :took_over, poll => { poll.director_id = "flo" }) == ""
  expect stopped_by(each("bo", "dee"), poll => { poll.director_id = "bo" }) == rule

  own_poll = Poll { ..sample_poll(), director_id: "bo" }
  expect broken_by("bo", current => current.record(tx_for("bo"), "2", own_poll, :opened)) == rule
}

test "only the director changes the launch length" {
  (user_id, event) = (each("dee", "flo", "bo"), Event.changed_length(0, 20))
  expect stopped_by(user_id, event: event, poll => poll.set_launch_minutes(20, nine))
    == if user_id == "dee" { "" } else { "only the director changes the launch length" }
}

test "no poll or system is ever dropped" {
  rule = "no poll or system is ever dropped"
  expect stopped_by("dee", poll => { _ = poll.systems.swap_remove("Weather") }) == rule
  expect broken_by("dee", current => current.polls.remove("1")) != ""
  expect not poll_rules.drops_nothing(sample_poll(), none)
}

fn scrubbed_poll() -> Poll {
  Poll { ..sample_poll(), closing: Closing { outcome: :scrubbed, note: "", at: nine } }
}

// Returns the rule that stops Dee from opening a poll with this many systems, after `last`.
fn opening_with(count: Size, revision: Int = 1, last: Poll = scrubbed_poll()) -> Text {
  systems =
    Map.of(List.filled_by(count, i => i), i => ("System {i}", System { owner_id: "bo", revision }))
  opened = Poll { ..sample_poll(), systems }
  broken_by("dee", start: last, current => current.record(tx_for("dee"), "2", opened, :opened))
}

test "no poll is opened while another is open" {
  rule = "no poll is opened while another is open"
  expect opening_with(1, last: sample_poll()) == rule
  expect broken_by("dee", start: scrubbed_poll(), current => {
    for id in ["2", "3"] { current.record(tx_for("dee"), id, sample_poll(), :opened) }
  }) == rule
}

test "a poll has 1 to 40 systems" {
  expect opening_with(each(1, 40)) == ""
  expect opening_with(each(0, 41)) == "a poll has 1 to 40 systems"
}

test "a new poll's systems can't have a revision that a later answer would get too" {
  expect opening_with(1, revision: 2) == "a log entry says just what changed"
}

test "every change to a poll is logged" {
  renamed = Poll { ..sample_poll(), title: "Attempt 2", revision: each(1, 2) }
  expect broken_by("dee", current => current.polls.put("1", renamed)).contains("is logged")
}

test "the log says who and when, and is never edited" {
  rule = "the log says who and when, and is never edited"
  entry = Entry { at: nine, author_id: "bo", event: :opened }
  expect broken_by("dee", current => current.log.put(("1", 2), entry)) == rule
  expect broken_by("bo", current => current.log.put(("1", 2), Entry { ..entry, at: nine - 1m }))
    == rule
  expect broken_by("bo", current => current.log.put(("1", 1), entry)) == rule
  expect broken_by("dee", current => current.log.remove(("1", 1))) == rule
}

test "nothing is logged that wasn't saved" {
  entry = Entry { at: nine, author_id: "wen", event: :answered("Weather", :no, "") }
  key = each(("1", 0), ("1", 2), ("2", 1))
  expect broken_by("wen", current => current.log.put(key, entry))
    == "nothing is logged that wasn't saved"
}

pub const this_hour = Answer.yes(Span { from: nine, until: nine + 1h })

pub fn reply_by(author_id: Str, answer: Answer) -> Reply {
  Reply { answer, note: "", author_id, at: nine }
}

// Returns the sample poll, in which Bo has said yes for this hour and Wen has given this answer.
pub fn with_weather(answer: Answer) -> Poll {
  var poll = sample_poll()
  poll.put_system("Batteries", "bo", reply_by("bo", this_hour), nine)
  if answer is not :unanswered {
    poll.put_system("Weather", "wen", reply_by("wen", answer), nine)
  }

  poll
}

test "only a system's owner answers for it" {
  rule = "only a system's owner answers for it"
  start = with_weather(each(Answer.unanswered, Answer.no))
  wens_yes = reply_by("wen", this_hour)
  expect stopped_by(
    "wen",
    start: start,
    event: :answered("Weather", this_hour, ""),
    poll => poll.put_system("Weather", "wen", wens_yes, nine),
  ) == ""
  expect stopped_by(
    each("bo", "dee"),
    start: start,
    poll => poll.put_system("Weather", "wen", wens_yes, nine),
  ) == rule
  expect stopped_by(
    "dee",
    start: start,
    poll => poll.put_system(each("Weather", "New"), "dee", reply_by("dee", this_hour), nine),
  ) == rule
  expect stopped_by(
    "dee",
    start: with_weather(:no),
    poll => poll.put_system("Weather", "wen", none, nine),
  ) == rule
}

pub fn yes_for(from: Moment, until: Moment) -> Answer { :yes(Span { from, until }) }

// Returns the rule that stops Wen from undoing her no, with this yes.
fn undoing(start: Poll, span: Span, note: Note = "") -> Text {
  stopped_by("wen", start: start, event: :undid_no("Weather", span, note), poll => {
    poll.put_system("Weather", "wen", Reply { ..reply_by("wen", :yes(span)), note }, nine)
  })
}

// Returns a poll in which Wen's no replaced this yes at `no_at`.
pub fn with_slip(span: Span, no_at: Moment) -> Poll {
  var poll = with_weather(:yes(span))
  poll.put_system("Weather", "wen", reply_by("wen", :no), no_at)
  poll
}

test "Undo puts back the yes that was replaced, within five minutes" {
  rule = "Undo puts back the yes that was replaced, within five minutes"
  span = Span { from: nine - 1h, until: nine + 1h }
  expect undoing(with_slip(span, nine - 5m + 1ms), span) == ""
  expect undoing(with_slip(span, nine - 5m), span) == rule
  expect undoing(with_slip(span, nine), span, note: "Calm") == rule
  for (from, until) in [(-1h, 61m), (-1h, 59m), (-61m, 1h)] {
    expect undoing(with_slip(span, nine), Span { from: nine + from, until: nine + until }) == rule
  }

  ended = Span { from: nine - 1h, until: nine }
  expect undoing(with_slip(ended, nine - 1m), ended) == rule
  for answer in [Answer.unanswered, Answer.no, Answer.yes(span)] {
    expect undoing(with_weather(answer), span) == rule
  }
}

fn record_go(edit poll: Poll, director_id: Str = "dee", at: Moment = nine) {
  poll.go = Go { at, director_id }
}

test "only the director records a go, and only while all are ready" {
  rule = "only the director records a go, and only while all are ready"
  ready = with_weather(this_hour)
  window = Span { from: nine, until: nine + 1h }
  expect stopped_by("dee", start: ready, event: :go(window), poll => record_go(edit poll)) == ""
  for other in ["wen", "flo"] {
    expect stopped_by(other, start: ready, poll => record_go(edit poll, other)) == rule
  }

  expect stopped_by("dee", start: ready, poll => record_go(edit poll, at: nine - 1m)) == rule
  expect stopped_by(
    "bo",
    start: Poll { ..ready, director_id: "bo" },
    poll => record_go(edit poll, "bo"),
  ) == rule

  not_ready =
    each(Answer.unanswered, Answer.no, yes_for(nine - 1h, nine), yes_for(nine + 1ms, nine + 1h))
  expect stopped_by("dee", start: with_weather(not_ready), poll => record_go(edit poll)) == rule

  empty = Poll { ..sample_poll(), systems: Map() }
  expect stopped_by("dee", start: empty, poll => record_go(edit poll)) == rule
}

test "a go doesn't outlast a break in readiness" {
  go = Go { at: nine - 5m, director_id: "dee" }
  (was, becomes) = each((this_hour, Answer.no), (yes_for(nine - 1h, nine), this_hour))
  start = Poll { ..with_weather(was), go }
  reply = reply_by("wen", becomes)
  expect stopped_by(
    "wen",
    start: start,
    event: :answered("Weather", becomes, ""),
    poll => poll.put_system("Weather", "wen", reply, nine),
  ) == ""
  expect stopped_by("wen", start: start, poll => {
    poll.systems["Weather"] = System { owner_id: "wen", reply }
  }) == "a go doesn't outlast a break in readiness"
}

const time_rule = "every yes outlasts the launch of a go that stands"

test "no go is recorded unless every yes outlasts its launch" {
  (until, rule) = each((nine + 20m + 1ms, ""), (nine + 20m, time_rule))
  start = Poll { ..with_weather(yes_for(nine, until)), launch_minutes: 20 }
  event = Event.go(Span { from: nine, until })
  expect stopped_by("dee", start: start, event: event, poll => record_go(edit poll)) == rule
}

test "no go is left standing by a yes that doesn't outlast its launch" {
  start = Poll { ..with_go_until(nine + 1h), launch_minutes: 40 }
  (until, rule) = each((nine + 10m + 1ms, ""), (nine + 10m, time_rule))
  answer = yes_for(nine, until)
  expect stopped_by("wen", start: start, event: :answered("Weather", answer, ""), poll => {
    poll.put_system("Weather", "wen", reply_by("wen", answer), nine)
    poll.go = start.go
  }) == rule
}

test "no go is left standing by a length that a yes doesn't outlast" {
  (minutes, rule) = each<(LaunchMinutes, Str)>((39, ""), (40, time_rule))
  start = with_go_until(nine + 10m)
  expect stopped_by("dee", start: start, event: :changed_length(0, minutes), poll => {
    poll.launch_minutes = minutes
  }) == rule
}

test "a withdrawn go keeps the length that its launch had when it ended" {
  (until, truth) = each((nine + 10m, 60), (nine - 5m, 20))
  start = Poll { ..with_go_until(until), launch_minutes: 20 }
  launch_minutes = each<LaunchMinutes>(0, 20, 60)
  broken = stopped_by("dee", start: start, event: :changed_length(20, 60), poll => {
    poll.set_launch_minutes(60, nine)
    poll.go = poll.go.map(go => Go { ..go, launch_minutes })
  })

  expect if launch_minutes == truth { broken == "" } else { broken.starts_with("a withdrawn go") }
}

// Returns a poll with a go, in which Wen's yes lasts until this time and Bo's for another hour.
fn with_go_until(until: Moment) -> Poll {
  Poll { ..with_weather(yes_for(nine - 1h, until)), go: Go { at: nine - 30m, director_id: "dee" } }
}

const ends: List<GoEnd?> = [
  none,
  GoEnd.withdrawn(none),
  GoEnd.withdrawn(nine),
  GoEnd.withdrawn(nine - 5m),
  GoEnd.ran_out(nine),
  GoEnd.ran_out(nine - 5m),
  GoEnd.ran_out(nine + 1h),
]

test "a withdrawn go says when and how it ended" {
  (until, truth) = each(
    (nine + 1ms, GoEnd.withdrawn(nine)),
    (nine, GoEnd.ran_out(nine)),
    (nine - 5m, GoEnd.ran_out(nine - 5m)),
  )

  end = each(ends)
  broken = stopped_by(
    "wen",
    start: with_go_until(until),
    event: :answered("Weather", :no, ""),
    poll => {
      poll.put_system("Weather", "wen", reply_by("wen", :no), nine)
      poll.go = poll.go.map(go => Go { ..go, end })
    },
  )

  expect broken == if end == truth { "" } else { "a withdrawn go says when and how it ended" }
}

test "a go's end is never rewritten" {
  go = Go { at: nine - 30m, director_id: "dee", is_withdrawn: true, end: GoEnd.ran_out(nine - 5m) }
  expect stopped_by("dee", start: Poll { ..sample_poll(), go }, poll => {
    poll.go = Go { ..go, end: GoEnd.withdrawn(nine) }
  }).contains("only the director records a go")
}

test "a closing says that the last go had ended, just if it had" {
  withdrawn = Go { at: nine - 30m, director_id: "dee", is_withdrawn: true }
  cases: List<(Poll, GoEnd?)> = [
    (with_weather(yes_for(nine - 1h, nine)), none),
    (with_go_until(nine + 1ms), none),
    (with_go_until(nine), GoEnd.ran_out(nine)),
    (with_go_until(nine - 5m), GoEnd.ran_out(nine - 5m)),
    (Poll { ..with_go_until(nine), go: withdrawn }, GoEnd.withdrawn(none)),
    (
      Poll { ..with_go_until(nine), go: Go { ..withdrawn, end: GoEnd.withdrawn(nine - 5m) } },
      GoEnd.withdrawn(nine - 5m),
    ),
  ]

  ((start, truth), go_end) = (each(cases), each(ends))
  broken = stopped_by("dee", start: start, event: :closed(:scrubbed, ""), poll => {
    poll.closing = Closing { outcome: :scrubbed, note: "", at: nine, go_end }
  })

  expect if go_end == truth { broken == "" } else { broken.starts_with("a closing says") }
}

test "only the director closes a poll, and it then never changes" {
  rule = "only the director closes a poll, and it then never changes"
  closing = Closing { outcome: :scrubbed, note: "", at: nine }
  expect stopped_by("dee", event: :closed(:scrubbed, ""), poll => { poll.closing = closing }) == ""
  expect stopped_by(each("bo", "flo"), poll => { poll.closing = closing }) == rule
  expect stopped_by("dee", poll => { poll.closing = Closing { ..closing, outcome: :launched } })
    == rule

  closed = Poll { ..sample_poll(), closing }
  expect stopped_by("dee", start: closed, poll => { poll.closing = none }) == rule
  expect stopped_by(
    "wen",
    start: closed,
    poll => poll.put_system("Weather", "wen", reply_by("wen", :no), nine),
  ) == rule
}

test "only its owner hands over a system that has an answer" {
  rule = "only its owner hands over a system that has an answer"
  to_bo = Event.handed_over("Weather", "bo")
  expect stopped_by(
    each("wen", "dee"),
    event: to_bo,
    poll => poll.put_system("Weather", "bo", none, nine),
  ) == ""
  expect stopped_by(
    each("bo", "flo"),
    poll => poll.put_system(each("Weather", "New"), "bo", none, nine),
  ) == rule

  (no, yes) = (reply_by("wen", :no), reply_by("wen", this_hour))
  expect stopped_by(
    "wen",
    start: with_weather(:no),
    event: to_bo,
    poll => poll.put_system("Weather", "bo", no, nine),
  ) == ""
  expect stopped_by(
    "dee",
    start: with_weather(:no),
    poll => poll.put_system("Weather", "dee", no, nine),
  ) == rule
  expect stopped_by(
    "wen",
    start: with_weather(:no),
    event: to_bo,
    poll => poll.put_system("Weather", "bo", none, nine),
  ) == "only a system's owner answers for it"
  expect stopped_by(
    "wen",
    start: with_weather(this_hour),
    poll => poll.put_system("Weather", "bo", yes, nine),
  ) == rule
}

test "nobody makes someone else's system their own" {
  to_dee = Event.handed_over("Weather", "dee")
  expect stopped_by("wen", event: to_dee, poll => poll.put_system("Weather", "dee", none, nine))
    == ""
  expect stopped_by(
    "dee",
    event: :added("New", "dee"),
    poll => poll.put_system("New", "dee", none, nine),
  ) == ""

  director = each("dee", "flo")
  expect stopped_by(director, poll => {
    poll.director_id = director
    poll.put_system("Weather", director, none, nine)
  }) == "nobody makes someone else's system their own"
}

test "an answer only passes to someone who has joined" {
  var before = State {}, tx = tx_for("wen")
  before.record(tx_for("dee"), "1", with_weather(:no), :opened)
  sam = members.add_account(edit tx, "sam", members.no_password(), database)

  var after = copy before, poll = before.polls.get("1") else never
  poll.put_system("Weather", sam.id, reply_by("wen", :no), nine)
  after.record(tx, "1", poll, :handed_over("Weather", sam.id))
  saved_state.run_rules(before, after, edit tx)
  expect tx.broken_rule is some(rule) and "{rule.text()}".contains("someone who has joined")
}

test "only a disabled owner's yes is struck by someone else" {
  start = with_weather(this_hour)
  expect stopped_by(
    "wen",
    start: start,
    event: :disabled("wen"),
    poll => poll.strike_yeses("wen", nine),
  ) == ""
  expect stopped_by("dee", start: start, poll => poll.strike_yeses("wen", nine))
    .contains("disabled owner")
}

test "a system whose yes was struck stays its owner's" {
  var start = with_weather(this_hour)
  start.strike_yeses("wen", nine)
  expect stopped_by(
    "wen",
    start: start,
    event: :handed_over("Weather", "bo"),
    poll => poll.put_system("Weather", "bo", none, nine),
  ) == ""
  expect stopped_by("dee", start: start, poll => poll.put_system("Weather", "dee", none, nine))
    == "only its owner hands over a system that has an answer"
  expect stopped_by("dee", start: start, poll => poll.put_system("Weather", "wen", none, nine))
    == "nobody else makes an owner look silent"
}

test "only its owner replaces a yes that has run out" {
  (until, is_kept) = each((nine - 1m, false), (nine, false), (nine + 1m, true))
  start = with_weather(yes_for(nine - 1h, until))
  var struck = copy start
  struck.systems["Weather"] = System { owner_id: "wen", is_struck: true }
  expect poll_rules.keeps_yeses_that_ran_out(start, struck, "dee", nine) == is_kept
  expect poll_rules.keeps_yeses_that_ran_out(start, struck, "wen", nine)
}
