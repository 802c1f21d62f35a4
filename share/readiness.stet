// What the systems' answers add up to. The server decides by these functions, and the page draws
// from them.
import ./launches { LaunchMinutes }
import ./spans { Span }

pub type Answer = unanswered | no | yes(Span)

pub fn Answer.span(self) -> Span? {
  if self is :yes(span) { span } else { none }
}

pub fn Answer.lasts_beyond(self, moment: Moment) -> Bool {
  self is :yes(span) and moment < span.until
}

// What an answer means at one moment.
pub type Standing = unanswered | no | not_yet | ready | ran_out

pub fn Answer.standing_at(self, now: Moment) -> Standing {
  claim (result is :ready) == (self is :yes(given) and given.from <= now < given.until)

  match self {
    :unanswered => :unanswered
    :no => :no
    :yes(span) if now < span.from => :not_yet
    :yes(span) if now < span.until => :ready
    :yes(_) => :ran_out
  }
}

// The span of the answer at `early` runs out before that of the one at `late` begins.
pub data Clash { early: Size, late: Size }

spec fn Clash.is_among(self, answers: [Answer]) -> Bool {
  answers.get(@early) is some(:yes(first))
    and answers.get(@late) is some(:yes(second))
    and first.until <= second.from
}

pub fn clashes(answers: [Answer]) -> List<Clash> {
  claim every clash: Clash { result.has(clash) == clash.is_among(answers) }

  var found = List<Clash>()
  for early, answer in answers {
    // So far, it has just the clashes in which an earlier answer is the one that runs out.
    invariant every clash: Clash {
      found.has(clash) == (clash.is_among(answers) and clash.early < early)
    }

    for late, other in answers {
      invariant every clash: Clash {
        found.has(clash)
          == (clash.is_among(answers)
            and (clash.early < early or (clash.early == early and clash.late < late)))
      }

      if answer is :yes(ending) and other is :yes(starting) and ending.until <= starting.from {
        found.push(Clash { early, late })
      }
    }
  }

  found
}

// Returns what the yeses share, leaving out any system that hasn't said yes.
pub fn overlap_so_far(answers: [Answer]) -> Span? {
  spans.shared(answers.filter_map(answer => answer.span()))
}

// These three say what the claims mean by being ready, by having time to launch, and by the window.
// No code uses them.
pub spec fn are_all_ready(answers: [Answer], moment: Moment) -> Bool {
  answers.size > 0
    and every answer in answers { answer is :yes(span) and span.from <= moment < span.until }
}

pub spec fn allows_go(answers: [Answer], minutes: LaunchMinutes, moment: Moment) -> Bool {
  answers.size > 0 and every answer in answers {
    answer is :yes(span) and span.from <= moment and moment + 1m * minutes < span.until
  }
}

pub spec fn is_window_of(shown: Span, answers: [Answer]) -> Bool {
  every moment: Moment {
    (shown.from <= moment < shown.until) == are_all_ready(answers, moment)
  }
    and every answer in answers {
      answer is :yes(span) and span.from <= shown.from and shown.until <= span.until
    }
    and any answer in answers { answer is :yes(span) and span.from == shown.from }
    and any answer in answers { answer is :yes(span) and span.until == shown.until }
}

// Returns the launch window, which takes a yes from every system.
pub fn window(answers: [Answer]) -> Span? {
  claim every moment: Moment {
    (result is some(open) and open.from <= moment < open.until) == are_all_ready(answers, moment)
  }

  claim if result is some(open) { is_window_of(open, answers) }

  if answers.all(answer => answer is :yes(_)) { overlap_so_far(answers) } else { none }
}

// When everyone has said yes, the board has either a window or a clash to show, and never both.
pub proof fn window_or_clash(answers: [Answer]) {
  require answers.size > 0 and answers.all(answer => answer is :yes(_))
  claim (window(answers) is none) == (any clash: Clash { clash.is_among(answers) })

  given = answers.filter_map(answer => answer.span())
  if window(answers) is none {
    early =
      answers.find_where(answer => answer.span() == given.min_by(span => span.until)) else never
    late = answers.find_where(answer => answer.span() == given.max_by(span => span.from)) else never
    prove Clash { early, late }.is_among(answers)
  }
}

// Whether `end` is too early for a launch that starts now, or as one of the yeses begins.
pub spec fn is_too_soon(
  end: Moment,
  answers: [Answer],
  minutes: LaunchMinutes,
  now: Moment,
) -> Bool {
  end <= now + 1m * minutes
    or any answer in answers { answer is :yes(span) and end <= span.from + 1m * minutes }
}

pub fn latest_start(answers: [Answer]) -> Moment? {
  (try answers.filter_map(answer => answer.span()).max_by(span => span.from)).from
}

// Returns the end that this yes needs, if it's too short for the earliest launch there could be.
pub fn end_needed(yes: Span, answers: [Answer], minutes: LaunchMinutes, now: Moment) -> Moment? {
  claim (result is not none) == is_too_soon(yes.until, answers, minutes, now)

  // An owner is asked for an end that will do, and not for a minute more. Sums are clamped at
  // the ends of time, so this is for launches between 1970 and about the year 10,000.
  spec far_off = Moment.epoch() + 24h * 3_000_000
  claim if result is some(end)
      and Moment.epoch() <= now
      and not is_too_soon(far_off, answers, minutes, now) {
    end == end.round_down(1m)
      and not is_too_soon(end, answers, minutes, now)
      and is_too_soon(end - 1m, answers, minutes, now)
  }

  earliest_start = max(now, latest_start(answers) else now)
  due_end = launches.due_end(earliest_start, minutes)
  if yes.until <= due_end { due_end.round_down(1m) + 1m } else { none }
}

// With no launch to allow for, a yes is only short if it has run out or is in a clash.
proof fn short_only_for_a_launch(answers: [Answer], now: Moment) {
  require any it in answers {
    it is :yes(span) and is_too_soon(span.until, answers, 0, now)
  }

  claim (any it in answers { it is :yes(span) and span.until <= now })
    or any clash: Clash { clash.is_among(answers) }

  given = answers.filter_map(answer => answer.span())
  early = answers.find_where(answer => answer.span() == given.min_by(span => span.until)) else never
  late = answers.find_where(answer => answer.span() == given.max_by(span => span.from)) else never
  prove Clash { early, late }.is_among(answers)
    or (answers[early] is :yes(first) and first.until <= now)
}

// The one thing that the team most needs to know. A no comes first, and waiting for an answer comes
// last, since that alone may need nobody to change anything.
pub type Outlook =
  | refused
  | no_overlap
  | ran_out
  | too_short
  | waiting
  | opens_later(Span)
  | open(Span)

pub fn outlook(answers: [Answer], minutes: LaunchMinutes, now: Moment) -> Outlook {
  // The board says "all ready" exactly when every system is, and will be throughout a launch.
  claim (result is :open(_)) == allows_go(answers, minutes, now)

  // The span that's counted down, confirmed and logged is the window.
  claim if result is :open(shown) { is_window_of(shown, answers) }
  claim if result is :opens_later(shown) {
    is_window_of(shown, answers) and now < shown.from and allows_go(answers, minutes, shown.from)
  }

  spec has_no = answers.has(:no)
  spec has_clash = any clash: Clash { clash.is_among(answers) }
  spec has_run_out = any answer in answers { answer is :yes(span) and span.until <= now }
  spec has_short = any answer in answers {
    answer is :yes(span) and is_too_soon(span.until, answers, minutes, now)
  }

  claim (result is :refused) == has_no
  claim (result is :no_overlap) == (has_clash and not has_no)
  claim (result is :ran_out) == (has_run_out and not has_clash and not has_no)
  claim (result is :too_short) == (has_short and not (has_run_out or has_clash or has_no))

  // A poll with no launch length has the outlooks that it always had.
  claim if minutes == 0 { result is not :too_short }
  claim (result is :waiting)
    == ((answers.is_empty() or answers.has(:unanswered))
      and not (has_short or has_run_out or has_clash or has_no))

  // The team is never told that there's no time to launch while some is still to come.
  claim every moment: Moment {
    if now <= moment and allows_go(answers, minutes, moment) {
      result is :open(_) | :opens_later(_)
    }
  }

  if answers.has(:no) { return :refused }
  if not clashes(answers).is_empty() { return :no_overlap }
  if answers.any(answer => answer.standing_at(now) is :ran_out) { return :ran_out }
  if answers.any(it => it is :yes(span) and end_needed(span, answers, minutes, now) is not none) {
    proof {
      if minutes == 0 { short_only_for_a_launch(answers, now) }
    }

    return :too_short
  }

  proof {
    if answers.size > 0 and answers.all(answer => answer is :yes(_)) { window_or_clash(answers) }
  }

  shared = window(answers) else return :waiting
  if shared.holds_at(now) { :open(shared) } else { :opens_later(shared) }
}
