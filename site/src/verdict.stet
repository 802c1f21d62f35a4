// Puts a board's outlook into words.
import time
import ../../share/direction { isolated }
import ../../share/go_ends { GoEnd }
import ../../share/launches { LaunchMinutes }
import ../../share/readiness { Standing }
import ../../share/spans { Span }
import ../../share/wording { clock, listed }
import ../../src/polls { Board, Ending, RecordedGo, Station }
import ./board_answers { allows_go, answers_of, are_all_ready, are_ready_until }
import ./go_state
import ./tones { Tone }

// A screen asks for its board every 5 seconds, so this lets it miss two.
const max_age = 15s

// More lines than this about yeses that end too early would push the timeline off the screen.
const max_early_ends = 5

pub data Countdown { label: Text, until: Moment }

pub data Verdict {
  tone: Tone,
  headline: Text,
  details: List<Text>,
  folded: List<Text> = [],  // more yeses that end too early
  countdown: Countdown? = none,
  is_go: Bool = false,
  alarm: Text? = none,
}

pub fn Verdict.tone_when(self, is_live: Bool) -> Tone {
  if is_live { @tone } else { :neutral }
}

// `is_live` says whether the server has lately confirmed `now`.
pub fn of_board(board: Board, now: Moment, is_live: Bool) -> Verdict {
  spec had_go = board.closing is none and board.go is not none
  spec go_stands = had_go and board.go?.is_withdrawn == false and are_all_ready(board.stations, now)
  spec is_confirmed = go_stands and is_live and now - board.as_of <= 15s

  // The team launches on these words, and stops on the alarm. An old board may have missed a no.
  claim (result.headline == "Go for launch") == is_confirmed
  claim result.is_go == is_confirmed
  claim (result.alarm is not none) == (had_go and not go_stands)
  claim if result.alarm is some(alarm) { alarm.starts_with("Hold.") }

  // The countdown never promises time that some system doesn't have.
  claim if is_confirmed {
    result.countdown is some(countdown) and are_ready_until(board.stations, now, countdown.until)
  }

  claim if go_stands and not is_confirmed { result.countdown is none and result.tone is :warning }

  if board.closing is some(closing) { return of_closing(board, closing) }
  plain = of_stations(board.stations, board.launch_minutes, now)
  go = board.go else return plain
  when = wording.to_the_second(go.at)
  if go_state.standing_window(board, now) is some(window) {
    if not is_live or now - board.as_of > max_age {
      return Verdict {
        tone: :warning,
        headline: "Go not confirmed",
        details: [
          "{isolated(go.director)} recorded a go at {when}, but this screen can't tell whether it still stands.",
        ],
      }
    }

    return Verdict {
      tone: :success,
      headline: "Go for launch",
      details: [Text("{isolated(go.director)} recorded the go at {when}.")]
        + describe_launch(go.at, go.due_end, now)
        + [first_to_end(board.stations, window)],
      countdown: Countdown { label: "Go runs out in", until: window.until },
      is_go: true,
    }
  }

  Verdict {
    ..plain,
    alarm: "Hold. The go of {when} no longer stands, and a launch takes a new one.",
  }
}

// A launch that takes no time has no end to tell of.
pub fn describe_launch(start: Moment, due_end: Moment, now: Moment) -> List<Text> {
  if due_end == start { return [] }
  verb = if now < due_end { "is" } else { "was" }
  ["The launch {verb} due to end at {wording.clock_to_the_second(due_end, now)}."]
}

fn of_closing(board: Board, closing: Ending) -> Verdict {
  var details: List<Text> = [
    "{isolated(board.director)} closed the poll on {wording.day(closing.at)} at {wording.to_the_second(closing.at)}.",
  ]
  if board.go is some(go) {
    details.push(describe_go(go, go_state.how_it_ended(board, closing.at)))
  }

  if not closing.note.is_blank() { details.push("“{isolated(closing.note)}”") }
  match closing.outcome {
    :launched => Verdict { tone: :primary, headline: "Launched", details }
    :scrubbed => Verdict { tone: :neutral, headline: "Scrubbed", details }
  }
}

pub fn describe_go(go: RecordedGo, end: GoEnd?) -> Text {
  fate: Text = if end is some(known) { ", and {describe_end(go, known)}" } else { "" }
  "The last go was recorded on {wording.day(go.at)} at {wording.to_the_second(go.at)}{fate}."
}

pub fn describe_end(go: RecordedGo, end: GoEnd) -> Text {
  match end {
    :ran_out(at) => "ran out{day_unless_same(at, go.at)} at {wording.hour_and_minute(at)}"
    :withdrawn(some(at)) =>
      "was withdrawn{day_unless_same(at, go.at)} at {wording.to_the_second(at)}"
    :withdrawn(none) => "was later withdrawn"
  }
}

fn day_unless_same(moment: Moment, other: Moment) -> Text {
  if time.date(moment) == time.date(other) { "" } else { " on {wording.day(moment)}" }
}

fn of_stations(stations: [Station], minutes: LaunchMinutes, now: Moment) -> Verdict {
  // Only `of_board` calls a go or a hold, whatever the systems are named.
  claim result.headline != "Go for launch" and not result.is_go and result.alarm is none
  claim (result.tone is :success) == allows_go(stations, minutes, now)

  // Once a go is allowed, the countdown ends just when it no longer is.
  claim if allows_go(stations, minutes, now) {
    result.countdown is some(countdown) and every moment: Moment {
      if now <= moment {
        allows_go(stations, minutes, moment) == (moment < countdown.until)
      }
    }
  }

  (details, folded) = obstacles(stations, minutes, now)
  match readiness.outlook(answers_of(stations), minutes, now) {
    :refused => Verdict {
      tone: :danger,
      headline: "No from {names(stations, :no, now)}",
      details,
      folded,
    }
    :no_overlap => Verdict { tone: :warning, headline: "No shared window", details, folded }
    :ran_out => Verdict {
      tone: :warning,
      headline: "{names(stations, :ran_out, now)} ran out",
      details,
      folded,
    }
    :too_short => Verdict { tone: :warning, headline: "Window too short", details, folded }
    :waiting => Verdict {
      tone: :neutral,
      headline: "Waiting for {names(stations, :unanswered, now)}",
      details: details + overlap_so_far(stations, now),
    }
    :opens_later(window) => Verdict {
      tone: :primary,
      headline: "All ready at {clock(window.from, now)}",
      details: describe_window(window, minutes, now) + [last_to_begin(stations, window)],
      countdown: Countdown { label: "Window opens in", until: window.from },
    }
    :open(window) => Verdict {
      tone: :success,
      headline: "All ready now",
      details: describe_window(window, minutes, now) + [first_to_end(stations, window)],
      countdown: Countdown {
        label: if minutes == 0 { "Window closes in" } else { "Record a go within" },
        until: launches.deadline(window, minutes),
      },
    }
  }
}

fn names(stations: [Station], standing: Standing, now: Moment) -> Text {
  in_brief(
    stations.filter(it => it.answer.standing_at(now) == standing).map(it => isolated(it.name))
  )
}

// Names the systems, or counts them if that would be too long.
fn in_brief(systems: [Text]) -> Text {
  if systems.size > 3 { "{systems.size} systems" } else { listed(systems) }
}

fn describe_window(window: Span, minutes: LaunchMinutes, now: Moment) -> List<Text> {
  times: Text = "The window is {wording.from_to(window, now)} ({wording.length(window.length())})."
  if minutes == 0 { return [times] }
  [times, "A go must be recorded before {clock(launches.deadline(window, minutes), now)}."]
}

fn last_to_begin(stations: [Station], window: Span) -> Text {
  "Last to be ready: {listed(stations.filter(it => it.answer.span()?.from == window.from).map(it => isolated(it.name)))}."
}

fn first_to_end(stations: [Station], window: Span) -> Text {
  "First to run out: {listed(stations.filter(it => it.answer.span()?.until == window.until).map(it => isolated(it.name)))}."
}

fn overlap_so_far(stations: [Station], now: Moment) -> List<Text> {
  overlap = readiness.overlap_so_far(answers_of(stations)) else return []
  ["So far, the yeses share {wording.from_to(overlap, now)}."]
}

// Everything that's in the way, whichever of them makes the headline. Returns the lines to show,
// and those to fold away.
fn obstacles(stations: [Station], minutes: LaunchMinutes, now: Moment) -> (List<Text>, List<Text>) {
  ends = early_ends(stations, minutes, now)
  shown = min(ends.size, max_early_ends)
  var found = stations.filter(it => it.answer is :no).map(describe_no)
  found.extend(ends[..shown])

  struck = stations.filter(it => it.answer is :unanswered and it.is_struck).map(with_owner)
  if struck.size == 1 {
    found.push("The yes for {listed(struck)} ended when its owner was disabled.")
  } else if struck.size > 1 {
    found.push("The yeses for {listed(struck)} ended when their owners were disabled.")
  }

  silent = stations.filter(it => it.answer is :unanswered and not it.is_struck).map(with_owner)
  if not silent.is_empty() { found.push("No answer yet for {listed(silent)}.") }
  (found, ends[shown..])
}

// A line for each yes that clashes, has run out or is short. They're in that order, as the
// headlines are, so that what makes the headline isn't folded away.
fn early_ends(stations: [Station], minutes: LaunchMinutes, now: Moment) -> List<Text> {
  answers = answers_of(stations)
  last_start = readiness.latest_start(answers) else return []
  var clashing = List<Text>(), ran_out = List<Text>(), short = List<Text>()
  for station in stations {
    span = station.answer.span() else continue

    // A yes that clashes, or has run out, is short too.
    needed = advice(readiness.end_needed(span, answers, minutes, now) else continue, minutes, now)
    verb = if span.until <= now { "ran" } else { "runs" }
    ending: Text = "{with_owner(station)} {verb} out at {clock(span.until, now)}"
    if span.until <= last_start {
      clashing.push("{ending}, before {describe_start(stations, last_start, now)}.{needed}")
    } else if span.until <= now {
      ran_out.push("{ending}.{needed}")
    } else {
      short.push("{ending}.{needed}")
    }
  }

  clashing + ran_out + short
}

// What to add to a sentence about a yes that needs this end. A poll with no length asks for none.
pub fn advice(needed: Moment?, minutes: LaunchMinutes, now: Moment) -> Text {
  if minutes > 0 and needed is some(end) {
    " It needs to last until {clock(end, now)}."
  } else {
    ""
  }
}

fn with_owner(station: Station) -> Text { "{isolated(station.name)} ({isolated(station.owner)})" }

fn describe_no(station: Station) -> Text {
  reason: Text = if station.note.is_blank() { "." } else { ": “{isolated(station.note)}”" }
  "{isolated(station.name)} ({isolated(station.left_by else station.owner)}) says no{reason}"
}

fn describe_start(stations: [Station], start: Moment, now: Moment) -> Text {
  found = stations.filter(it => it.answer.span()?.from == start).map(with_owner)
  "{in_brief(found)} {if found.size == 1 { "begins" } else { "begin" }} at {clock(start, now)}"
}
