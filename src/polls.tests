import test_tabs
import server/scenarios { anonymous }
import ./main { play }
import ./people { invited }

with scenarios

test "a new team has no polls, and a visitor can't ask" with test_tabs {
  play(() => {
    expect invited("Bo").0.open_tab("/").is_visible("No poll is open")
    expect anonymous().send(Server.polls.list()) fails e and e.kind is :signed_out
  })
}
