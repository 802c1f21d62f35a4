// A go needs time for its launch. Here that takes 20 minutes, and Batteries runs out at 09:45.
import server/scenarios { move_clock, stored_rows }
import ./main { play }
import ./team { at, ready_team }

with scenarios

test "a go is accepted up to a second before the deadline, and logged with its due end" {
  play(() => {
    team = ready_team(launch_minutes: 20)
    team.skip_to("09:24")
    move_clock(59s)
    team.dee.client.send(team.go())
    expect team.log()[0]
      == "Recorded a go, in the window 09:10 to 09:45. The launch is due to end at 09:44:59."

    team.skip_to("09:30")
    expect team.dee.client.send(team.go()) fails e and e.message.contains("already been recorded")
  })
}

test "a go is refused from the deadline on, naming each system that falls short" {
  play(() => {
    team = ready_team(launch_minutes: 20)
    saved = (stored_rows("polls"), stored_rows("log"))
    team.skip_to("09:25")
    expect team.dee.client.send(team.go()) fails e
      and e.message
        == "The go wasn't recorded: Batteries runs out too soon (09:45). The launch would be due to end at 09:45:00."
    expect (stored_rows("polls"), stored_rows("log")) == saved

    team.cy.client.send(team.no("Cooling"))
    team.skip_to("09:40")
    expect team.dee.client.send(team.go()) fails e
      and e.message
        == "The go wasn't recorded: Batteries runs out too soon (09:45), Cooling has said no and Weather runs out too soon (10:00). The launch would be due to end at 10:00:00."
  })
}

test "with a length of 0, a go is accepted in the window's last second" {
  play(() => {
    team = ready_team()
    team.skip_to("09:44")
    move_clock(59s)
    team.dee.client.send(team.go())
    expect team.log()[0] == "Recorded a go, in the window 09:10 to 09:45."
  })
}

test "a yes that ends at the due end withdraws the go for good, and a later one doesn't" {
  play(() => {
    team = ready_team(launch_minutes: 20)
    team.dee.client.send(team.go())
    team.skip_to("09:30")
    team.wen.client.send(team.yes("Weather", "08:30", "09:41"))
    expect team.board().go?.is_withdrawn == false

    team.wen.client.send(team.yes("Weather", "08:30", "09:40"))
    expect team.log()[0] == "Yes, 08:30 to 09:40. The earlier go is withdrawn."
    team.skip_to("09:31")
    team.wen.client.send(team.yes("Weather", "08:30", "10:00"))
    expect team.board().go?.saved_end is some(:withdrawn(some(when)))
      and when.round_down(1m) == at("09:30")
  })
}
