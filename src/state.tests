// These break the log's rules in `State.rules`. log_rules.tests breaks the one that an entry says
// just what changed, and the other subjects' tests are in rules/.
import ./rules/samples { broken_by, nine, sample_poll }

// No other module can build a State.
pub fn empty_state() -> State { State {} }

test "every change to a poll is logged" {
  renamed = Poll { ..sample_poll(), title: "Attempt 2", revision: each(1, 2) }
  expect broken_by("dee", current => current.polls.put("1", renamed)).contains("is logged")
}

test "the log says who and when, and is never edited" {
  rule = "the log says who and when, and is never edited"
  entry = Entry { at: nine, author_id: "bo", event: :opened }
  expect broken_by("dee", current => current.log.put(("1", 2), entry)) == rule
  expect broken_by("bo", current => current.log.put(("1", 2), Entry { ..entry, at: nine - 1m }))
    == rule
  expect broken_by("bo", current => current.log.put(("1", 1), entry)) == rule
  expect broken_by("dee", current => current.log.remove(("1", 1))) == rule
}

test "nothing is logged that wasn't saved" {
  entry = Entry { at: nine, author_id: "wen", event: :answered("Weather", :no, "") }
  key = each(("1", 0), ("1", 2), ("2", 1))
  expect broken_by("wen", current => current.log.put(key, entry))
    == "nothing is logged that wasn't saved"
}
