fn at(minute: Int) -> Moment { Moment.epoch() + 1m * minute }

fn between(from: Int, until: Int) -> Span { Span { from: at(from), until: at(until) } }

test "with no answers, the axis shows the next hour" {
  axis = Axis([], at(545), :fit)
  expect axis.span == between(540, 610) and axis.ticks() == [550, 560, 570, 580, 590, 600].map(at)
}

test "a week-long yes doesn't squeeze a short one" {
  axis = Axis([between(0, 10_000), between(550, 580)], at(540), :fit)
  expect axis.span == between(525, 660)
  expect axis.percent(at(0)) == 0.0 and axis.percent(at(10_000)) == 100.0
}

test "the ruler names the day as it passes midnight" {
  expect Axis([], at(1_400), :short).ticks().map(tick_label)[..5]
    == ["23:30", "23:45", "Jan 2", "00:15", "00:30"]
}

test "a yes that lasts for weeks still has a ruler to read it by" {
  expect Axis([between(32_162, 68_161)], at(33_600), :fit).ticks().size == 5
}

type Minute = Int where 0 <= it <= 40_000

test "the fitted axis shows the present and the window" (
  now: Minute,
  pairs: List<(Minute, Minute)>,
) {
  given = pairs.map(((from, length)) => between(from, from + length + 1))
  axis = Axis(given, at(now), :fit)
  expect axis.span.holds_at(at(now)) and 3 <= axis.ticks().size <= 10
  if spans.shared(given) is some(window) {
    expect axis.shows(window) and window.until <= axis.span.until
  }
}

test "the fitted axis takes in a launch, however long before or after the present" (
  now: Minute,
  go: Minute,
  length: Minute,
) {
  axis = Axis([between(go, go + length + 1)], at(now), :fit, marks: [at(go), at(go + length)])
  expect axis.span.from < min(at(now), at(go)) and max(at(now), at(go + length)) <= axis.span.until
}
