import test_tabs { css }
import server/scenarios
import ./main { play }
import ./screens { close_by_form, outlook }
import ./team { Team, person, ready_team }

with scenarios

test "only its director closes a poll, and not as launched without a go" {
  play(() => {
    team = ready_team()
    for client in [copy team.bo.client, person("Flo", is_director: true).client] {
      expect client.send(team.close(:scrubbed)) fails e and e.kind is :forbidden
    }

    expect team.dee.client.send(team.close(:launched)) fails e
      and e.message.contains("No go has been recorded")
    expect team.board().closing is none
  })
}

test "a poll isn't closed over a no that the director hasn't seen" {
  play(() => {
    team = ready_team()
    team.dee.client.send(team.go())
    old_close = team.close(:launched)
    team.wen.client.send(team.no("Weather"))
    expect team.dee.client.send(old_close) fails e and e.message.contains("it's still open")
  })
}

test "a closed poll takes no answers or decisions, and says why" {
  play(() => {
    team = ready_team()
    team.dee.client.send(team.close(:scrubbed))
    refusal = "That wasn't saved, because this poll has been closed as scrubbed."
    for call in [team.no("Weather"), team.yes("Weather", "09:00", "12:00")] {
      expect team.wen.client.send(call) fails e and e.message == refusal
    }

    for call in [team.go(), team.close(:launched)] {
      expect team.dee.client.send(call) fails e and e.message == refusal
    }
  })
}

test "a launch is recorded, and its board stays as it was at the close" with test_tabs {
  play(() => {
    team = ready_team()
    team.dee.client.send(team.go())
    team.skip_to("09:31")
    (director, crew) = (team.open_board(team.dee), team.open_board(team.bo))
    expect not crew.is_visible("Close the poll…") and crew.is_visible("No for Batteries")
    director.click("Close the poll…")
    director.click("Launched")
    director.type("Note (optional)", "Clean release")
    director.click("Close it")

    team.skip_to("15:00")
    expect outlook(crew) == [
      "Launched",
      "Dee closed the poll on Mar 1 at 09:31:00.",
      "The last go was recorded on Mar 1 at 09:20:00.",
      "“Clean release”",
    ]
    expect crew.texts(css(".standing")) == ["Ready", "Ready", "Ready", "Ready"]
    expect not crew.is_visible("No for Batteries") and not director.is_visible("Close the poll…")
  })
}

test "closing says when a go ran out, even if a yes has come since" with test_tabs {
  play(() => {
    team = ready_team()
    team.dee.client.send(team.go())
    if each(true, false) {
      team.skip_to("09:50")
      team.bo.client.send(team.yes("Batteries", "09:00", "11:00"))
    }

    words = "The last go was recorded on Mar 1 at 09:20:00, and ran out at 09:45."
    expect close_by_form(team, "09:55") == ([words], words)
  })
}

test "closing doesn't say that a go which was lengthened in time had ended" with test_tabs {
  play(() => {
    team = ready_team()
    team.dee.client.send(team.go())
    team.skip_to("09:40")
    team.bo.client.send(team.yes("Batteries", "09:00", "11:00"))
    expect close_by_form(team, "09:55") == ([], "The last go was recorded on Mar 1 at 09:20:00.")
  })
}

test "closing says when a go was first withdrawn" with test_tabs {
  play(() => {
    team = ready_team()
    team.dee.client.send(team.go())
    team.skip_to("09:30")
    team.wen.client.send(team.no("Weather"))
    team.skip_to("09:35")
    team.cy.client.send(team.no("Cooling"))
    words = "The last go was recorded on Mar 1 at 09:20:00, and was withdrawn at 09:30:00."
    expect close_by_form(team, "10:00") == ([words], words)
  })
}
