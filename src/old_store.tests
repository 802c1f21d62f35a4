// Scenes on data that earlier builds saved. This build couldn't make it, so its files are kept.
import gzip
import test_tabs { css }
import server/scenarios { kill, move_clock, start, write_file }
import ./account { signed_in }
import ./main { play }
import ./people
import ./poll_log
import ./polls
import ./screens { close_by_form, last_go, outlook }
import ./setup { Assignment }
import ./team { Person, Team }

with scenarios, test_tabs

// This has the layout in saved/0002. Dee recorded a go in each poll at 09:20:
// - Attempt 1 was closed as launched at 09:50, after its go had run out.
// - Attempt 2 was closed as launched at 09:20, after Wen's no.
// - Attempt 3 is open. Wen said no, and handed Weather to Bo.
// - Attempt 4 is open, with the answers of `Team.say_yes`.
const four_polls = embed "old_store/"

// This has the layout in saved/0004, and one open poll. Its first go ran out at 09:45. At
// 09:46 Bo said yes until 11:00, and Dee recorded another, which runs out with Weather at 10:00.
const second_go = embed "old_store_0004/"

// This has the layout in saved/0006, from before names were checked for odd characters:
// - Attempt 1 was scrubbed after Bo's disabling had struck his yes, which had already run out.
// - Attempt 2 is open. Wen owns its first two systems, and an invitee with an odd name the third.
const odd_names = embed "old_store_0006/"

// Restarts the server on these files at 09:50, and returns the team of each poll, oldest first.
fn old_polls(store: [(Str, [u8])] = four_polls) -> List<Team> {
  kill()
  for (name, bytes) in store {
    if name.strip_suffix(".gz") is some(unzipped) {
      write_file("data/{unzipped}", gzip.decompress(bytes, max_output: 100_000))
    } else {
      write_file("data/{name}", bytes)
    }
  }

  move_clock(50m)
  start([])

  (dee, bo, cy, wen) = (returning("Dee"), returning("Bo"), returning("Cy"), returning("Wen"))
  dee.client.send(Server.polls.list())
    .reversed()
    .map(it => Team { dee, bo, cy, wen, poll_id: it.id })
}

fn returning(name: Str) -> Person {
  // A client of the same name would send the idempotency keys that the store has already seen.
  client = signed_in(name.lower_ascii())
  teammate = client.send(Server.setup.teammates()).first_where(it => it.name == name) else never
  Person { client, id: teammate.id }
}

test "a poll that was already closed keeps its words" {
  play(() => {
    teams = old_polls()
    expect outlook(teams[0].open_board(teams[0].cy)) == [
      "Launched",
      "Dee closed the poll on Mar 1 at 09:50:00.",
      "The last go was recorded on Mar 1 at 09:20:00.",
    ]
    expect outlook(teams[1].open_board(teams[1].cy)) == [
      "Launched",
      "Dee closed the poll on Mar 1 at 09:20:00.",
      "The last go was recorded on Mar 1 at 09:20:00, and was later withdrawn.",
    ]
  })
}

test "its timeline draws a go that had ended grey, and says no more of it than its summary" {
  play(() => {
    teams = old_polls()
    expect last_go(teams[0].open_board(teams[0].cy)) == ("neutral", ["At 09:20:00"])
    expect last_go(teams[1].open_board(teams[1].cy))
      == ("neutral", ["At 09:20:00", "It was later withdrawn"])
  })
}

test "a handover that was already logged keeps its words" {
  play(() => {
    team = copy old_polls()[2]
    expect team.cy.client.send(Server.poll_log.lines(team.poll_id))[0].what == "Handed it to Bo."
  })
}

test "polls that were open together keep working, and none is opened until all are closed" {
  play(() => {
    teams = old_polls()
    (third, fourth, dee) = (copy teams[2], copy teams[3], copy teams[3].dee.client)
    expect dee.send(third.open_next()) fails e
      and e.message.ends_with("close “Attempt 4” and “Attempt 3” first.")

    third.cy.client.send(third.no("Cooling"))
    fourth.bo.client.send(fourth.yes("Batteries", "09:00", "11:00"))
    dee.send(fourth.go())
    dee.send(fourth.close(:launched))
    expect dee.send(third.open_next()) fails e and e.message.ends_with("close “Attempt 3” first.")
    dee.send(third.close(:scrubbed))
    _ = dee.send(third.open_next())
  })
}

test "a poll that's closed now says that its old go had ended, and when if that's known" {
  (index, fate) = each((2, "was later withdrawn"), (3, "ran out at 09:45"))
  play(() => {
    words: Text = "The last go was recorded on Mar 1 at 09:20:00, and {fate}."
    expect close_by_form(old_polls()[index], "09:55") == ([words], words)
  })
}

test "a go from before there were launch lengths still stands, and its log keeps its words" {
  play(() => {
    team = copy old_polls(store: second_go)[0]
    expect team.board().launch_minutes == 0
    expect outlook(team.open_board(team.cy))
      == ["Go for launch", "Dee recorded the go at 09:46:00.", "First to run out: Weather."]
    expect team.log()[..3] == [
      "Recorded a go, in the window 09:10 to 10:00.",
      "Yes, 09:00 to 11:00. The earlier go is withdrawn.",
      "Recorded a go, in the window 09:10 to 09:45.",
    ]
  })
}

test "a no from before there was Undo has none, but a yes from then can be put back" {
  play(() => {
    team = copy old_polls()[2]
    team.bo.client.send(team.no("Weather"))
    expect team.bo.client.send(team.undo("Weather")) fails e and e.message.contains("has no yes")
    team.cy.client.send(team.no("Cooling"))
    team.cy.client.send(team.undo("Cooling"))
    expect team.log()[0] == "Undid the no. Yes, 09:10 to 11:00."
  })
}

test "a closed poll in which a yes was struck after it had run out keeps its words" {
  play(() => {
    team = copy old_polls(store: odd_names)[0]
    expect team.open_board(team.cy).texts(css(".station:first-child .bar"))
      == ["Yes ended when its owner was disabled"]
  })
}

test "names that would be refused today keep working" {
  play(() => {
    team = copy old_polls(store: odd_names)[1]
    team.open_board(team.wen).click(css(".answer:first-child .no"))
    team.wen.client.send(team.yes("Sun\nshade", "09:00", "11:00"))
    expect team.station("Weather\u{2800}").answer is :no and team.log()[0] == "Yes, 09:00 to 11:00."

    tab = team.open_board(team.dee)
    expect tab.has_text(
      css(".verdict"),
      "for \u{2068}Range\u{202e}\u{2069} (\u{2068}\u{202e}neW\u{2069}).",
    )

    team.dee.client.send(Server.people.invite("\u{202e}neW", "new@example.com", :crew))
    team.dee.client.send(Server.setup.add_system(team.poll_id, Assignment {
      name: "Cooling",
      owner_id: team.cy.id,
    }))
  })
}
