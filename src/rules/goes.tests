import ../../share/go_ends { GoEnd }
import ../../share/launches { LaunchMinutes }
import ../../share/readiness { Answer }
import ../../share/spans { Span }
import ../model { Closing, Event, Go, Poll, System }
import ./samples { nine, reply_by, sample_poll, stopped_by, this_hour, with_weather, yes_for }

fn record_go(edit poll: Poll, director_id: Str = "dee", at: Moment = nine) {
  poll.go = Go { at, director_id }
}

// Returns a poll with a go, in which Wen's yes lasts until this time and Bo's for another hour.
fn with_go_until(until: Moment) -> Poll {
  Poll { ..with_weather(yes_for(nine - 1h, until)), go: Go { at: nine - 30m, director_id: "dee" } }
}

test "only the director records a go, and only while all are ready" {
  rule = "only the director records a go, and only while all are ready"
  ready = with_weather(this_hour)
  window = Span { from: nine, until: nine + 1h }
  expect stopped_by("dee", start: ready, event: :go(window), poll => record_go(edit poll)) == ""
  for other in ["wen", "flo"] {
    expect stopped_by(other, start: ready, poll => record_go(edit poll, other)) == rule
  }

  expect stopped_by("dee", start: ready, poll => record_go(edit poll, at: nine - 1m)) == rule
  expect stopped_by(
    "bo",
    start: Poll { ..ready, director_id: "bo" },
    poll => record_go(edit poll, "bo"),
  ) == rule

  not_ready =
    each(Answer.unanswered, Answer.no, yes_for(nine - 1h, nine), yes_for(nine + 1ms, nine + 1h))
  expect stopped_by("dee", start: with_weather(not_ready), poll => record_go(edit poll)) == rule

  empty = Poll { ..sample_poll(), systems: Map() }
  expect stopped_by("dee", start: empty, poll => record_go(edit poll)) == rule
}

test "a go's end is never rewritten" {
  go = Go { at: nine - 30m, director_id: "dee", is_withdrawn: true, end: GoEnd.ran_out(nine - 5m) }
  expect stopped_by("dee", start: Poll { ..sample_poll(), go }, poll => {
    poll.go = Go { ..go, end: GoEnd.withdrawn(nine) }
  }).contains("only the director records a go")
}

test "a go doesn't outlast a break in readiness" {
  go = Go { at: nine - 5m, director_id: "dee" }
  (was, becomes) = each((this_hour, Answer.no), (yes_for(nine - 1h, nine), this_hour))
  start = Poll { ..with_weather(was), go }
  reply = reply_by("wen", becomes)
  expect stopped_by(
    "wen",
    start: start,
    event: :answered("Weather", becomes, ""),
    poll => poll.put_system("Weather", "wen", reply, nine),
  ) == ""
  expect stopped_by("wen", start: start, poll => {
    poll.systems["Weather"] = System { owner_id: "wen", reply }
  }) == "a go doesn't outlast a break in readiness"
}

const time_rule = "every yes outlasts the launch of a go that stands"

test "no go is recorded unless every yes outlasts its launch" {
  (until, rule) = each((nine + 20m + 1ms, ""), (nine + 20m, time_rule))
  start = Poll { ..with_weather(yes_for(nine, until)), launch_minutes: 20 }
  event = Event.go(Span { from: nine, until })
  expect stopped_by("dee", start: start, event: event, poll => record_go(edit poll)) == rule
}

test "no go is left standing by a yes that doesn't outlast its launch" {
  start = Poll { ..with_go_until(nine + 1h), launch_minutes: 40 }
  (until, rule) = each((nine + 10m + 1ms, ""), (nine + 10m, time_rule))
  answer = yes_for(nine, until)
  expect stopped_by("wen", start: start, event: :answered("Weather", answer, ""), poll => {
    poll.put_system("Weather", "wen", reply_by("wen", answer), nine)
    poll.go = start.go
  }) == rule
}

test "no go is left standing by a length that a yes doesn't outlast" {
  (minutes, rule) = each<(LaunchMinutes, Str)>((39, ""), (40, time_rule))
  start = with_go_until(nine + 10m)
  expect stopped_by("dee", start: start, event: :changed_length(0, minutes), poll => {
    poll.launch_minutes = minutes
  }) == rule
}

const ends: List<GoEnd?> = [
  none,
  GoEnd.withdrawn(none),
  GoEnd.withdrawn(nine),
  GoEnd.withdrawn(nine - 5m),
  GoEnd.ran_out(nine),
  GoEnd.ran_out(nine - 5m),
  GoEnd.ran_out(nine + 1h),
]

test "a withdrawn go says when and how it ended" {
  (until, truth) = each(
    (nine + 1ms, GoEnd.withdrawn(nine)),
    (nine, GoEnd.ran_out(nine)),
    (nine - 5m, GoEnd.ran_out(nine - 5m)),
  )

  end = each(ends)
  broken = stopped_by(
    "wen",
    start: with_go_until(until),
    event: :answered("Weather", :no, ""),
    poll => {
      poll.put_system("Weather", "wen", reply_by("wen", :no), nine)
      poll.go = poll.go.map(go => Go { ..go, end })
    },
  )

  expect broken == if end == truth { "" } else { "a withdrawn go says when and how it ended" }
}

test "a withdrawn go keeps the length that its launch had when it ended" {
  (until, truth) = each((nine + 10m, 60), (nine - 5m, 20))
  start = Poll { ..with_go_until(until), launch_minutes: 20 }
  launch_minutes = each<LaunchMinutes>(0, 20, 60)
  broken = stopped_by("dee", start: start, event: :changed_length(20, 60), poll => {
    poll.set_launch_minutes(60, nine)
    poll.go = poll.go.map(go => Go { ..go, launch_minutes })
  })

  expect if launch_minutes == truth { broken == "" } else { broken.starts_with("a withdrawn go") }
}

test "a closing says that the last go had ended, just if it had" {
  withdrawn = Go { at: nine - 30m, director_id: "dee", is_withdrawn: true }
  cases: List<(Poll, GoEnd?)> = [
    (with_weather(yes_for(nine - 1h, nine)), none),
    (with_go_until(nine + 1ms), none),
    (with_go_until(nine), GoEnd.ran_out(nine)),
    (with_go_until(nine - 5m), GoEnd.ran_out(nine - 5m)),
    (Poll { ..with_go_until(nine), go: withdrawn }, GoEnd.withdrawn(none)),
    (
      Poll { ..with_go_until(nine), go: Go { ..withdrawn, end: GoEnd.withdrawn(nine - 5m) } },
      GoEnd.withdrawn(nine - 5m),
    ),
  ]

  ((start, truth), go_end) = (each(cases), each(ends))
  broken = stopped_by("dee", start: start, event: :closed(:scrubbed, ""), poll => {
    poll.closing = Closing { outcome: :scrubbed, note: "", at: nine, go_end }
  })

  expect if go_end == truth { broken == "" } else { broken.starts_with("a closing says") }
}
