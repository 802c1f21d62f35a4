import test_tabs { css }
import server/scenarios { anonymous, wait }
import ./main { play }
import ./people { invited }
import ./setup { Assignment }
import ./team { ready_team }

with scenarios

test "a new team has no polls, and a visitor can't ask" with test_tabs {
  play(() => {
    expect invited("Bo").0.open_tab("/").is_visible("No poll is open")
    expect anonymous().send(Server.polls.list()) fails e and e.kind is :signed_out
  })
}

test "an open poll's card shows its outlook, and tells only an owner that they're needed"
    with test_tabs {
  play(() => {
    team = ready_team()
    (bo, cy) = (team.bo.client.open_tab("/"), team.cy.client.open_tab("/"))
    wait(500ms)
    expect bo.texts(css(".poll > p")) == ["All ready now", "Window closes in 24 min 59 s"]

    team.wen.client.send(team.no("Weather"))
    team.skip_to("09:50")
    wait(6s)
    expect bo.texts(css(".poll li"))
      == ["Batteries: Ran out", "Cooling: Ready", "Pointing: Ready", "Weather: No"]
    expect bo.texts(css(".poll > p")) == ["No from Weather", "Your answer is needed for Batteries."]
    expect cy.texts(css(".poll > p")) == ["No from Weather"]
    bo.click("Attempt 1")
    expect bo.address() == "/polls/{team.poll_id}"
  })
}

test "a card calls the go, and then a hold" with test_tabs {
  play(() => {
    team = ready_team()
    team.dee.client.send(team.go())
    tab = team.cy.client.open_tab("/")
    wait(500ms)
    expect tab.texts(css(".poll > p")) == ["Go for launch", "Go runs out in 24 min 59 s"]

    team.wen.client.send(team.no("Weather"))
    wait(2s)
    expect tab.texts(css(".poll > p")) == [
      "No from Weather",
      "Hold. The go of 09:20:00 no longer stands, and a launch takes a new one.",
    ]
  })
}

test "a closed poll moves to the table, and its answers don't carry over to the next"
    with test_tabs {
  play(() => {
    team = ready_team()
    team.dee.client.send(team.close(:scrubbed, "Surface winds"))
    _ = team.dee.client.send(Server.setup.open("Attempt 2", "", [
      Assignment { name: "Weather", owner_id: team.wen.id },
    ]))
    tab = team.wen.client.open_tab("/")
    expect tab.texts(css(".poll h2, .poll li")) == ["Attempt 2", "Weather: No answer"]
    expect tab.is_visible("Your answer is needed for Weather.")
    expect tab.texts(css("tbody :is(th, td)"))
      == ["Attempt 1", "Scrubbed", "2027-03-01 09:20", "Dee", "Surface winds"]
  })
}

test "someone who is handed another's no is told that they're needed, until they answer"
    with test_tabs {
  play(() => {
    team = ready_team()
    team.wen.client.send(team.no("Weather"))
    team.wen.client.send(team.hand_over("Weather", team.bo.id))
    (bo, wen) = (team.bo.client.open_tab("/"), team.wen.client.open_tab("/"))
    expect bo.texts(css(".poll > p")) == ["No from Weather", "Your answer is needed for Weather."]
    expect wen.texts(css(".poll > p")) == ["No from Weather"]

    team.bo.client.send(team.no("Weather"))
    wait(2s)
    expect bo.texts(css(".poll > p")) == ["No from Weather"]
  })
}
