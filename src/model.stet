// What a poll is made of, as it's saved.
import calls
import ../share/go_ends { GoEnd }
import ../share/launches { LaunchMinutes }
import ../share/readiness { Answer }
import ../share/spans { Span }

// A form shows the message that follows each `where`.
pub type Title = Text
  where not it.is_blank() and it.char_count() <= 80, "Enter a title of up to 80 characters."

pub type SystemName = Text
  where not it.is_blank() and it.char_count() <= 30, "Name the system, in up to 30 characters."

pub type Note = Text where it.char_count() <= 300, "Keep this to 300 characters."

pub data Reply { answer: Answer, note: Note, author_id: Text, at: Moment }
  where @answer is not :unanswered

// A yes that a no has replaced, and when that no was saved.
pub data ReplacedYes { span: Span, note: Note, no_at: Moment }

// Undo can put it back before this moment.
pub fn ReplacedYes.undo_ends(self) -> Moment { min(@no_at + 5m, @span.until) }

// Only a system's latest reply is kept here. The earlier ones are in the log.
pub data System {
  owner_id: Text,
  reply: Reply? = none,
  revision: Int = 0,  // the poll's revision when this last changed

  // Whether its owner's yes ended because they were disabled, with no answer or handover since.
  is_struck: Bool = false,

  // Kept while its answer is a no, until it's handed over or its owner is disabled.
  replaced: ReplacedYes? = none,
}

pub fn System.answer(self) -> Answer { @reply?.answer else :unanswered }

// A struck yes is off the board, but its owner has still spoken.
pub fn System.is_silent(self) -> Bool { @reply is none and not @is_struck }

// A yes is unexpired until it runs out, even if it hasn't begun.
pub fn System.has_unexpired_yes_from(self, person_id: Str, now: Moment) -> Bool {
  @owner_id == person_id and @answer().lasts_beyond(now)
}

pub fn System.has_undo_for(self, person_id: Str, now: Moment) -> Bool {
  @owner_id == person_id and @replaced is some(replaced) and now < replaced.undo_ends()
}

// What Undo would put back if its owner said no now. A second no leaves that as the first did.
fn System.replaced_by_no(self, now: Moment) -> ReplacedYes? {
  reply = try @reply
  :yes(span) = reply.answer else return @replaced
  ReplacedYes { span, note: reply.note, no_at: now }
}

// A go is withdrawn by the first change that finds or leaves a system not ready, or leaves a yes
// that doesn't outlast the launch. So it stands at a given moment if it isn't withdrawn and every
// system is ready.
pub data Go {
  at: Moment,
  director_id: Text,
  is_withdrawn: Bool = false,
  end: GoEnd? = none,  // saved as it's withdrawn, by when it may already have run out

  // The length that its launch last had. That's the poll's until it's withdrawn, and is saved then.
  launch_minutes: LaunchMinutes = 0,
}

pub fn Go.saved_end(self) -> GoEnd? {
  if @is_withdrawn { @end else GoEnd.withdrawn(none) } else { none }
}

pub type Outcome = launched | scrubbed

// `go_end` is none if the last go still stood, or there was none, or an earlier build closed it.
pub data Closing { outcome: Outcome, note: Note, at: Moment, go_end: GoEnd? = none }

// One launch attempt.
pub data Poll {
  title: Title,
  briefing: Note,
  director_id: Text,
  opened_at: Moment,
  systems: Map<Text, System> = Map(),  // by name, in the order that they're called
  go: Go? = none,                      // the latest
  closing: Closing? = none,
  revision: Int = 0,  // the number of its latest log entry
  launch_minutes: LaunchMinutes = 0,
}

pub fn Poll.system(self, name: Str) -> System {
  @systems.get(name) else fail calls.not_found("This poll has no such system.")
}

pub fn Poll.answers(self) -> List<Answer> { @systems.values().map(system => system.answer()) }

pub fn Poll.has_go(self) -> Bool { @go is some(go) and not go.is_withdrawn }

pub fn Poll.due_end_of(self, go: Go) -> Moment {
  launches.due_end(go.at, if go.is_withdrawn { go.launch_minutes } else { @launch_minutes })
}

pub fn Poll.go_end(self, now: Moment) -> GoEnd? {
  go_ends.find((try @go).saved_end(), @answers(), now)
}

pub fn Poll.is_all_ready(self, now: Moment) -> Bool {
  @systems.all((_, system) => system.answer().standing_at(now) is :ready)
}

// Whether everyone is ready now, and will still be at the due end of the last go's launch.
fn Poll.bears_out_go(self, now: Moment) -> Bool {
  go = @go else return false
  due_end = @due_end_of(go)
  @is_all_ready(now) and @systems.all((_, system) => system.answer().lasts_beyond(due_end))
}

// Adds a system, or changes one.
pub fn Poll.put_system(edit self, name: Str, owner_id: Str, take reply: Reply?, now: Moment) {
  (was_all_ready, ended) = (@is_all_ready(now), @go_end(now))
  replaced = if reply?.answer is some(:no) and @systems.get(name)?.owner_id == owner_id {
    @systems.get(name)?.replaced_by_no(now)
  } else {
    none
  }

  @systems[name] = System { owner_id, reply, revision: @revision + 1, is_struck: false, replaced }
  if not (was_all_ready and @bears_out_go(now)) { @withdraw_go(ended, now) }
}

// A go that has already run out keeps the due end that it had.
pub fn Poll.set_launch_minutes(edit self, minutes: LaunchMinutes, now: Moment) {
  if @go_end(now) is some(ended) { @withdraw_go(ended, now) }
  @launch_minutes = minutes
  if not @bears_out_go(now) { @withdraw_go(none, now) }
}

pub fn Poll.strike_yeses(edit self, owner_id: Str, now: Moment) {
  @withdraw_go(@go_end(now), now)
  struck = System { owner_id, revision: @revision + 1, is_struck: true }
  @systems = without_unexpired_yeses(@systems, struck, now)
}

// `struck` takes the place of a system that has an unexpired yes from its owner. Their no stands,
// but can no longer be undone.
fn System.without_unexpired_yes(self, struck: System, now: Moment) -> System {
  if @has_unexpired_yes_from(struck.owner_id, now) { return struck }
  if not @has_undo_for(struck.owner_id, now) { return self }
  System { ..self, revision: struck.revision, replaced: none }
}

fn without_unexpired_yeses(
  systems: Map<Text, System>,
  struck: System,
  now: Moment,
) -> Map<Text, System> {
  claim result.size == systems.size
  claim every name: Text {
    result.get(name) == systems.get(name)?.without_unexpired_yes(struck, now)
  }

  var kept = copy systems
  for name, system in systems {
    invariant every other: Text {
      kept.get(other)
        == if _rest.has(other) {
          systems.get(other)
        } else {
          systems.get(other)?.without_unexpired_yes(struck, now)
        }
    }

    kept[name] = system.without_unexpired_yes(struck, now)
  }

  kept
}

// `ended` says how the go had ended before this change, if it had.
fn Poll.withdraw_go(edit self, take ended: GoEnd?, now: Moment) {
  if @go is some(go) and not go.is_withdrawn {
    @go = Go {
      ..go,
      is_withdrawn: true,
      end: ended else GoEnd.withdrawn(now),
      launch_minutes: @launch_minutes,
    }
  }
}

pub type Event =
  | opened
  | answered(system: Text, answer: Answer, note: Note)
  | added(system: Text, owner_id: Text)
  | handed_over(system: Text, owner_id: Text)
  | took_over
  | disabled(owner_id: Text)
  | go(window: Span)
  | closed(outcome: Outcome, note: Note)
  | changed_length(from: LaunchMinutes, to: LaunchMinutes)
  | undid_no(system: Text, span: Span, note: Note)

// One line of a poll's log.
pub data Entry {
  at: Moment,
  author_id: Text,
  event: Event,
  withdrew_go: Bool = false,
  from_id: Text? = none,  // who had the system, in a handover. An earlier build didn't save this.

  // When the go that this withdrew had run out, if it had. Nor did an earlier build save this.
  ran_out_at: Moment? = none,
  launch_minutes: LaunchMinutes = 0,  // the poll's, after this change
}

pub fn Entry.mentions(self, person_id: Str) -> Bool {
  @author_id == person_id or @from_id == person_id or match @event {
    :added(_, owner_id) | :handed_over(_, owner_id) | :disabled(owner_id) => owner_id == person_id
    :answered(_, _, _) | :undid_no(_, _, _) => false
    :opened | :took_over | :go(_) | :closed(_, _) | :changed_length(_, _) => false
  }
}
