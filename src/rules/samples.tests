// What the rules' tests start from. They break each rule through `State.rules`, on purpose. The
// mutations never do, so nothing else would notice if a rule were weakened or removed.
import server/saved_state
import ../../share/readiness { Answer }
import ../../share/spans { Span }
import ../model { Event, Poll, Reply, System }
import ../roles { Role }
import ../state { State, empty_state }

pub const nine = Moment.epoch() + 9h

pub const this_hour = Answer.yes(Span { from: nine, until: nine + 1h })

pub fn yes_for(from: Moment, until: Moment) -> Answer { :yes(Span { from, until }) }

pub fn reply_by(author_id: Str, answer: Answer) -> Reply {
  Reply { answer, note: "", author_id, at: nine }
}

// Dee directs a poll in which Bo owns the batteries and Wen the weather.
pub fn sample_poll() -> Poll {
  var poll = Poll { title: "Attempt 1", briefing: "", director_id: "dee", opened_at: nine }
  poll.systems["Batteries"] = System { owner_id: "bo" }
  poll.systems["Weather"] = System { owner_id: "wen" }
  poll
}

// Returns the sample poll, in which Bo has said yes for this hour and Wen has given this answer.
pub fn with_weather(answer: Answer) -> Poll {
  var poll = sample_poll()
  poll.put_system("Batteries", "bo", reply_by("bo", this_hour), nine)
  if answer is not :unanswered {
    poll.put_system("Weather", "wen", reply_by("wen", answer), nine)
  }

  poll
}

// Returns a poll in which Wen's no replaced this yes at `no_at`.
pub fn with_slip(span: Span, no_at: Moment) -> Poll {
  var poll = with_weather(:yes(span))
  poll.put_system("Weather", "wen", reply_by("wen", :no), no_at)
  poll
}

// Dee and Flo are flight directors.
pub fn tx_for(user_id: Str) -> saved_state.Tx {
  role = if user_id == "dee" or user_id == "flo" { Role.director } else { Role.crew }
  saved_state.fake_tx(user_id, nine, role.rank())
}

// Returns the name of the rule that stops this change, or "" if none does.
pub fn first_broken(before: State, after: State, edit tx: saved_state.Tx) -> Text {
  saved_state.run_rules(before, after, edit tx)
  if tx.broken_rule is some(rule) { "{rule.text()}" } else { "" }
}

// The same, for this user's edit to a store that has one poll.
pub fn broken_by(user_id: Str, start: Poll = sample_poll(), make_edit: fn(edit State)) -> Text {
  var before = empty_state()
  before.record(tx_for("dee"), "1", start, :opened)
  var after = copy before, tx = tx_for(user_id)
  make_edit(edit after)
  first_broken(before, after, edit tx)
}

// The same, for an edit to the poll that's logged as `event`. The log's rules follow those for what
// may change, so an edit that breaks one of those needs no event.
pub fn stopped_by(
  user_id: Str,
  start: Poll = sample_poll(),
  event: Event = :opened,
  make_edit: fn(edit Poll),
) -> Text {
  broken_by(user_id, start: start, current => {
    var poll = current.polls.get("1") else never
    make_edit(edit poll)
    current.record(tx_for(user_id), "1", poll, event)
  })
}
