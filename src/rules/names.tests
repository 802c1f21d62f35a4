import server/saved_state
import ../state { UserName, empty_state }
import ./samples { broken_by, nine, sample_poll, stopped_by, tx_for }

test "only a director can set someone else's name" {
  expect broken_by(each("ann", "dee"), current => current.names.put("ann", "Ann")) == ""
  expect broken_by("bo", current => current.names.put("ann", "Ann")).contains("name")
}

test "no two people have the same name" {
  (name, rule) = each(("Anne", ""), ("ann", "no two people have the same name"))
  expect broken_by("dee", current => {
    current.names.put("1", "Ann")
    current.names.put("2", UserName.of(name) else never)
  }) == rule
}

test "no new name has a misleading character" {
  rule = "no new name has a misleading character"
  expect broken_by("dee", current => current.names.put("1", "Ann\u{2800}")) == rule
  expect stopped_by("dee", poll => poll.put_system("Sun\nshade", "bo", none, nine)) == rule
}

test "a name that's on record never changes" {
  var before = empty_state()
  before.record(tx_for("dee"), "1", sample_poll(), :handed_over("Weather", "sam"))
  (id, is_refused) = each(("dee", true), ("wen", true), ("sam", true), ("ann", false))
  before.names.put(id, "Old")

  var after = copy before, tx = tx_for("flo")
  if each(false, true) { after.names.remove(id) } else { after.names.put(id, "New") }
  saved_state.run_rules(before, after, edit tx)
  expect (tx.broken_rule is not none) == is_refused
}
