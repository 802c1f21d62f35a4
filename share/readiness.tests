// Times here are minutes after an arbitrary start.
fn at(minute: Int) -> Moment { Moment.epoch() + 1m * minute }

fn between(from: Int, until: Int) -> Span { Span { from: at(from), until: at(until) } }

fn yes(from: Int, until: Int) -> Answer { :yes(between(from, until)) }

test "the window runs from the last start to the first end, in any order" {
  expect window([yes(0, 60), yes(20, 90), yes(10, 45)]) == between(20, 45)
  expect window([yes(10, 45), yes(0, 60), yes(20, 90)]) == between(20, 45)
  expect window([yes(5, 6), yes(5, 6)]) == between(5, 6)
}

test "there's no window without a yes from everyone" {
  answers = [yes(0, 60), each(Answer.no, Answer.unanswered), yes(20, 90)]
  expect window(answers) is none and overlap_so_far(answers) == between(20, 60)
  expect window([]) is none and outlook([], 0, at(0)) is :waiting
}

test "spans that only touch share nothing" {
  expect window([yes(0, 30), yes(30, 60)]) is none
  expect clashes([yes(30, 60), yes(0, 30)]) == [Clash { early: 1, late: 0 }]
}

test "each pair that can't meet is a clash, and a long span is in none" {
  found = clashes([yes(0, 10), Answer.no, yes(15, 20), yes(0, 99), yes(30, 40)])
  expect found.map(clash => (clash.early, clash.late)) == [(0, 2), (0, 4), (2, 4)]
}

test "the window opens at its first moment, and is shut at its last" {
  answers = [yes(0, 60), yes(20, 90)]
  expect outlook(answers, 0, at(20) - 1ms) == :opens_later(between(20, 60))
  expect outlook(answers, 0, each(at(20), at(60) - 1ms)) == :open(between(20, 60))
  expect outlook(answers, 0, at(60)) is :ran_out
}

test "the outlook gives the worst news first" {
  expect outlook([yes(0, 10), yes(20, 30), Answer.no], 0, at(15)) is :refused
  expect outlook([yes(0, 10), yes(20, 30), Answer.unanswered], 0, at(15)) is :no_overlap
  expect outlook([yes(0, 10), Answer.unanswered], 0, at(15)) is :ran_out
  expect outlook([yes(0, 20), Answer.unanswered], 0, at(15)) is :waiting
}

test "a yes is short if it ends by the earliest start plus the length, and needs the next minute" {
  answers = [yes(0, 45), Answer.no, yes(25, 120)]
  expect end_needed(between(0, 45), answers, 19, at(20)) is none
  expect end_needed(between(0, 45), answers, 20, each(at(20), at(25), at(26) - 1ms)) == at(46)
  expect end_needed(between(0, 45), answers, 20, at(26)) == at(47)
  expect end_needed(between(25, 120), answers, 20, at(26)) is none
}

test "a window that's too short ranks after a no, a clash and a yes that has run out" {
  expect outlook([yes(0, 20), Answer.no], 30, at(15)) is :refused
  expect outlook([yes(0, 20), yes(20, 99)], 30, at(15)) is :no_overlap
  expect outlook([yes(0, 20), yes(0, 15)], 30, at(15)) is :ran_out
  expect outlook([yes(0, 45), Answer.unanswered], 30, at(15)) is :too_short
  expect outlook([yes(0, 46), Answer.unanswered], 30, at(15)) is :waiting
}
