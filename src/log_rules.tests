// Each of these changes is one that its user may make, and is logged as something else.
import ./model { Event, Reply }
import ./rules/samples {
  nine, reply_by, sample_poll, stopped_by, this_hour, with_slip, with_weather, yes_for,
}

const rule = "a log entry says just what changed"

fn answer_weather(edit poll: Poll, reply: Reply = reply_by("wen", :no)) {
  poll.put_system("Weather", "wen", reply, nine)
}

test "no event can be logged for a poll that stays as it was" {
  event = each(
    Event.opened,
    Event.answered("Weather", :no, ""),
    Event.undid_no("Weather", Span { from: nine, until: nine + 1h }, ""),
    Event.added("Weather", "wen"),
    Event.handed_over("Weather", "bo"),
    Event.took_over,
    Event.changed_length(0, 0),
    Event.changed_length(0, 20),
    Event.go(Span { from: nine, until: nine + 1h }),
    Event.closed(:scrubbed, ""),
  )

  expect stopped_by(each("wen", "dee"), start: with_weather(this_hour), event: event, _ => {})
    == rule
}

test "an answer is logged just as it's saved" {
  no = Event.answered("Weather", :no, "")
  expect stopped_by("wen", event: no, poll => answer_weather(edit poll)) == ""
  for reply in [
    reply_by("wen", this_hour),
    Reply { ..reply_by("wen", :no), note: "Gusts" },
    Reply { ..reply_by("wen", :no), at: nine - 1m },
  ] {
    expect stopped_by("wen", event: no, poll => answer_weather(edit poll, reply)) == rule
  }

  for event in [Event.answered("Batteries", :no, ""), Event.disabled("wen")] {
    expect stopped_by("wen", event: event, poll => answer_weather(edit poll)) == rule
  }
}

test "an answer can't keep its system's old revision, which an old screen would match" {
  expect stopped_by("wen", event: :answered("Weather", :no, ""), poll => {
    poll.systems["Weather"] = System { owner_id: "wen", reply: reply_by("wen", :no) }
  }) == rule
}

const hour = Span { from: nine, until: nine + 1h }

test "a no remembers just the yes that it replaced, and a second no changes nothing of that" {
  (start, truth) = each<(Poll, ReplacedYes?)>(
    (with_weather(this_hour), ReplacedYes { span: hour, note: "", no_at: nine }),
    (with_slip(hour, nine - 1m), ReplacedYes { span: hour, note: "", no_at: nine - 1m }),
    (with_weather(:no), none),
    (with_weather(:unanswered), none),
  )

  replaced = each<ReplacedYes?>(
    none,
    ReplacedYes { span: hour, note: "", no_at: nine },
    ReplacedYes { span: hour, note: "", no_at: nine - 1m },
    ReplacedYes { span: hour, note: "Calm", no_at: nine },
    ReplacedYes { span: Span { from: nine, until: nine + 2h }, note: "", no_at: nine },
  )

  broken = stopped_by("wen", start: start, event: :answered("Weather", :no, ""), poll => {
    answer_weather(edit poll)
    poll.systems["Weather"] = System { ..poll.system("Weather"), replaced }
  })

  expect broken == if replaced == truth { "" } else { rule }
}

test "an Undo can't save another yes than it logs" {
  (until, broken) = each((nine + 1h, ""), (nine + 2h, rule))
  event = Event.undid_no("Weather", hour, "")
  expect stopped_by("wen", start: with_slip(hour, nine), event: event, poll => {
    answer_weather(edit poll, reply_by("wen", yes_for(nine, until)))
  }) == broken
}

test "a handover is logged with both of its owners" {
  var later = sample_poll()
  later.put_system("Weather", "bo", none, nine)
  later.revision += 1
  entry = Entry { at: nine, author_id: "dee", event: :handed_over("Weather", "bo") }
  expect describes(Entry { ..entry, from_id: "wen" }, sample_poll(), later)
  for untrue in [copy entry, Entry { ..entry, from_id: "dee" }] {
    expect not describes(untrue, sample_poll(), later)
  }
}

test "a change of length is logged with the old one and the new" {
  event = each(Event.changed_length(5, 20), Event.changed_length(0, 25), Event.added("New", "bo"))
  expect stopped_by("dee", event: event, poll => {
    if event is :added(_, _) { poll.put_system("New", "bo", none, nine) }
    poll.set_launch_minutes(20, nine)
  }) == rule
}

type Extra = title | briefing | revision | owner | system

test "a change can't bring along another that isn't logged" {
  extra = each(Extra.title, Extra.briefing, Extra.revision, Extra.owner, Extra.system)
  expect stopped_by("flo", event: :took_over, poll => {
    poll.director_id = "flo"
    match extra {
      :title => poll.title = "Attempt 2"
      :briefing => poll.briefing = "Hurry"
      :revision => poll.revision += 1
      :owner => poll.put_system("Weather", "bo", none, nine)
      :system => poll.put_system("New", "bo", none, nine)
    }
  }) == rule
}

test "an entry for one system can't hide a change to another, to the director or to the closing" {
  added = Event.added("New", "bo")
  expect stopped_by("dee", event: added, poll => poll.put_system("New", "bo", none, nine)) == ""
  expect stopped_by("dee", event: added, poll => poll.put_system("New", "wen", none, nine)) == rule
  expect stopped_by("dee", event: added, poll => {
    poll.put_system("New", "bo", none, nine)
    poll.put_system("Weather", "bo", none, nine)
  }) == rule

  expect stopped_by("flo", event: added, poll => {
    poll.put_system("New", "bo", none, nine)
    poll.director_id = "flo"
  }) == rule

  expect stopped_by("dee", event: added, poll => {
    poll.put_system("New", "bo", none, nine)
    poll.closing = Closing { outcome: :scrubbed, note: "", at: nine }
  }) == rule
}

test "a go is logged with the window that it was given in" {
  start = with_weather(yes_for(nine - 1h, nine + 30m))
  for (from, until, broken) in [
    (0m, 30m, ""),
    (-1h, 30m, rule),
    (0m, 1h, rule),
    (1m, 30m, rule),
    (0m, 29m, rule),
  ] {
    event = Event.go(Span { from: nine + from, until: nine + until })
    expect stopped_by("dee", start: start, event: event, poll => {
      poll.go = Go { at: nine, director_id: "dee" }
    }) == broken
  }
}

test "an entry says whether it withdrew the go" {
  earlier = Poll { ..with_weather(this_hour), go: Go { at: nine, director_id: "dee" } }
  var later = copy earlier
  answer_weather(edit later)
  later.revision += 1
  withdrew_go = each(true, false)
  entry = Entry { at: nine, author_id: "wen", event: :answered("Weather", :no, ""), withdrew_go }
  expect describes(entry, earlier, later) == withdrew_go
}

test "an entry says when the go had run out, just if it had" {
  (until, truth) = each<(Moment, Moment?)>((nine + 1m, none), (nine - 5m, nine - 5m))
  go = Go { at: nine - 30m, director_id: "dee" }
  earlier = Poll { ..with_weather(yes_for(nine - 1h, until)), go }
  var later = copy earlier
  answer_weather(edit later)
  later.revision += 1
  ran_out_at = each<Moment?>(none, nine - 5m, nine)
  entry = Entry { at: nine, author_id: "wen", event: :answered("Weather", :no, ""), ran_out_at }
  expect describes(Entry { ..entry, withdrew_go: true }, earlier, later) == (ran_out_at == truth)
}

test "a closing is logged with its outcome and its note" {
  closing = Closing { outcome: :scrubbed, note: "Winds", at: nine }
  event = each(Event.closed(:launched, "Winds"), Event.closed(:scrubbed, ""))
  expect stopped_by("dee", event: event, poll => { poll.closing = closing }) == rule
}
