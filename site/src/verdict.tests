// The claims say when a board calls a go or a hold. These test the words that go with that.

const nine = Moment.epoch() + 9h

// With so few times to choose from, spans often touch, tie and clash.
type Tens = Int where 0 <= it <= 4
type Said = nothing | no | yes(from: Tens, extra: Tens)
type Few = List<Said> where it.size <= 5

fn station(i: Int, said: Said) -> Station {
  Station {
    name: "S{i}",
    owner: "P{i}",
    owner_id: "",
    is_mine: false,
    may_hand_over: false,
    answer: match said {
      :nothing => :unanswered
      :no => :no
      :yes(from, extra) =>
        :yes(Span { from: nine + 10m * from, until: nine + 10m * (from + extra + 1) })
    },
    is_struck: false,
    my_answer_at: none,
    left_by: none,
    moved_by: none,
    undo: none,
    note: "",
    revision: 0,
  }
}

fn board_of(said: [Said], go: RecordedGo?) -> Board {
  Board {
    id: "1",
    title: "Attempt 1",
    briefing: "",
    director: "Dee",
    opened_at: nine,
    as_of: nine,
    revision: 1,
    launch_minutes: 0,
    stations: List.filled_by(said.size, i => station(i, said[i])),
    go,
    closing: none,
    is_mine: false,
    may_direct: false,
  }
}

fn live_verdict(board: Board, now: Moment) -> Verdict {
  of_board(Board { ..board, as_of: now }, now, true)
}

test "a board names each no, and each clash once against the latest start, and no others" (
  said: Few,
  tens: Tens,
  had_go: Bool,
) {
  go = if had_go {
    RecordedGo { at: nine, due_end: nine, director: "Dee", is_withdrawn: true }
  } else {
    none
  }

  details = live_verdict(board_of(said, go), nine + 10m * tens).details
  latest = said.map(start_of).max() else 0
  last_count = said.count(it => start_of(it) == latest)
  for i, one in said {
    lines = details.filter(it => it.starts_with("S{i} (P{i}) "))
    line = lines.first() else ""
    expect lines.size <= 1 and line.ends_with("says no.") == (one is :no)

    clashes = one is :yes(from, extra) and from + extra < latest
    against = line.cut_text(", before ").1 else ""
    expect against.ends_with(" at 09:{latest}0.") == clashes
    expect against.starts_with("4 systems begin") == (clashes and last_count == 4)
    for j, other in said {
      expect against.contains("S{j} (P{j})")
        == (clashes and last_count < 4 and start_of(other) == latest)
    }
  }
}

fn start_of(said: Said) -> Int {
  if said is :yes(from, _) { from } else { -1 }
}

type Many = List<Said> where it.size <= 12

test "each short yes has one line, with the end that it needs, and five of those show" (
  said: Many,
  tens: Tens,
  length: Tens,
) {
  board = Board { ..board_of(said, none), launch_minutes: 10 * length }
  shown = live_verdict(board, nine + 10m * tens)
  due_end = max(tens, said.map(start_of).max() else 0) + length
  advice: Text = "It needs to last until {wording.hour_and_minute(nine + 10m * due_end + 1m)}."
  var count = 0
  for i, one in said {
    :yes(from, extra) = one else continue
    lines = (shown.details + shown.folded).filter(it => it.starts_with("S{i} (P{i}) "))
    expect lines.size == if from + extra + 1 <= due_end { 1 } else { 0 }
    expect lines.all(line => line.ends_with(advice) == (length > 0))
    count += lines.size
  }

  expect shown.folded.size == max(0, count - 5)
}

test "the clash that makes the headline isn't folded away behind short yeses" {
  said = List.filled(6, Said.yes(4, 0)) + [Said.yes(0, 0)]
  shown = live_verdict(Board { ..board_of(said, none), launch_minutes: 10 }, nine)
  expect shown.headline == "No shared window" and shown.folded.size == 2
  expect shown.details[0]
    == "S6 (P6) runs out at 09:10, before 6 systems begin at 09:40. It needs to last until 09:51."
}

test "a go is called up to the window's last moment, and a hold from then on" {
  go = RecordedGo { at: nine + 10m, due_end: nine + 10m, director: "Dee", is_withdrawn: false }
  board = board_of([:yes(0, 4), :yes(1, 1)], go)
  last = live_verdict(board, nine + 30m - 1ms)
  expect last.headline == "Go for launch" and last.tone is :success and last.alarm is none
  expect last.countdown == Countdown { label: "Go runs out in", until: nine + 30m }

  after = live_verdict(board, nine + 30m)
  expect after.headline == "S1 ran out" and after.tone is :warning and after.countdown is none
  expect after.alarm == "Hold. The go of 09:10:00 no longer stands, and a launch takes a new one."
}

test "a go's end has its day, if that isn't the go's" {
  go = RecordedGo { at: nine, due_end: nine, director: "Dee", is_withdrawn: true }
  expect describe_go(go, :ran_out(nine + 24h))
    == "The last go was recorded on Jan 1 at 09:00:00, and ran out on Jan 2 at 09:00."
  expect describe_go(go, :withdrawn(nine + 15h + 5s))
    == "The last go was recorded on Jan 1 at 09:00:00, and was withdrawn on Jan 2 at 00:00:05."
}
