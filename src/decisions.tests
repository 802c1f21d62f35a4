import test_tabs { BrowserTab, css }
import server/scenarios { anonymous, kill, start, wait }
import ./account { signed_in }
import ./main { play }
import ./screens { outlook }
import ./team { Team, person, ready_team }
import ./people

with scenarios

fn go_stands(team: Team) -> Bool { team.board().go?.is_withdrawn == false }

test "a go is refused, with the reasons, until now is inside every span" {
  play(() => {
    team = Team()
    team.bo.client.send(team.no("Batteries"))
    team.cy.client.send(team.yes("Cooling", "09:10", "11:00"))
    team.cy.client.send(team.yes("Pointing", "09:00", "11:00"))
    expect team.dee.client.send(team.go()) fails e
      and e.message
        == "The go wasn't recorded: Batteries has said no, Cooling isn't ready until 09:10 and Weather hasn't answered."

    team.say_yes()
    team.skip_to("09:09")
    expect team.dee.client.send(team.go()) fails e and e.message.contains("isn't ready until 09:10")
    team.skip_to("09:10")
    team.dee.client.send(team.go())
    kill()
    start([])
    expect go_stands(team) and team.board().go?.director == "Dee"
    expect team.dee.client.send(team.go()) fails e and e.message.contains("already been recorded")
  })
}

test "a go from an old screen is blocked by a no, by the clock, or by a shorter yes" {
  play(() => {
    team = ready_team()
    old_go = team.go()
    team.wen.client.send(team.no("Weather"))
    expect team.dee.client.send(old_go) fails e
      and e.message == "The go wasn't recorded: Weather has said no."

    team.wen.client.send(team.yes("Weather", "09:00", "09:22"))
    expect team.dee.client.send(old_go) fails e and e.message.contains("the poll has just changed")

    newer_go = team.go()
    team.skip_to("09:22")
    expect team.dee.client.send(newer_go) fails e
      and e.message == "The go wasn't recorded: Weather ran out at 09:22."
    expect team.board().go is none
  })
}

test "only the poll's own director records a go, and not once they've been demoted" {
  play(() => {
    (team, admin) = (ready_team(), signed_in("admin"))
    for client in [copy team.bo.client, person("Flo", is_director: true).client, copy admin] {
      expect client.send(team.go()) fails e and e.kind is :forbidden
    }

    expect anonymous().send(team.go()) fails e and e.kind is :signed_out
    admin.send(Server.people.set_role(team.dee.id, :crew))
    expect team.dee.client.send(team.go()) fails e and e.kind is :forbidden
    expect team.board().go is none
  })
}

test "a go survives a longer yes, but not a no, even once that's lifted" {
  play(() => {
    team = ready_team()
    team.dee.client.send(team.go())
    team.bo.client.send(team.yes("Batteries", "09:00", "11:00"))
    expect go_stands(team)
    team.wen.client.send(team.no("Weather"))
    team.wen.client.send(team.yes("Weather", "09:00", "10:00"))
    expect not go_stands(team)
    team.dee.client.send(team.go())
    expect go_stands(team)
  })
}

test "a go that has run out isn't brought back by a new yes" {
  play(() => {
    team = ready_team()
    team.dee.client.send(team.go())
    team.skip_to("09:46")
    team.bo.client.send(team.yes("Batteries", "09:00", "11:00"))
    expect not go_stands(team)
  })
}

test "a go is recorded once, even if the server crashes or its disk fails" {
  set_time_limit(2m)
  play(() => {
    team = ready_team()
    (same_call, go, revision) =
      (team.dee.client.with_header("idempotency-key", "go"), team.go(), team.board().revision)
    _ = simulate(() => same_call.post_call(go))
    same_call.send(go)
    expect go_stands(team) and team.board().revision == revision + 1
  })
}

// ## Through the page

fn press_go(tab: BrowserTab) {
  tab.click("Record go")
  tab.click("Go for launch")
}

test "only the director has the button, which works only while the window is open" with test_tabs {
  play(() => {
    team = Team()
    team.say_yes()
    (director, crew) = (team.open_board(team.dee), team.open_board(team.bo))
    expect director.is_disabled("Record go") and not crew.is_visible("Record go")

    team.skip_to("09:20")
    wait(6s)
    press_go(director)
    expect outlook(crew)
      == ["Go for launch", "Dee recorded the go at 09:20:06.", "First to run out: Batteries."]
    expect crew.texts(css(".countdown small")) == ["Go runs out in"]
    expect not director.is_visible("Record go")
  })
}

test "a no that overtakes the director's go blocks it, and they're told why" with test_tabs {
  play(() => {
    team = ready_team()
    (director, weather) = (team.open_board(team.dee), team.open_board(team.wen))
    director.set_network(:late_request(2s))
    press_go(director)
    weather.click("No for Weather")
    wait(10s)
    expect director.is_visible("The go wasn't recorded: Weather has said no.")
    expect director.is_visible("No from Weather") and team.board().go is none
  })
}

test "a yes that's cut short while the director is being asked stops the go" with test_tabs {
  play(() => {
    team = ready_team()
    tab = team.open_board(team.dee)
    tab.click("Record go")
    expect tab.has_text(css("dialog"), "Every system is ready until 09:45 UTC.")
    team.wen.client.send(team.yes("Weather", "09:00", "09:22"))
    wait(2s)
    tab.click("Go for launch")
    expect tab.has_text(css("body"), "the poll has just changed") and team.board().go is none
  })
}

test "every screen calls a hold when a go runs out or is withdrawn" with test_tabs {
  play(() => {
    team = ready_team()
    team.dee.client.send(team.go())
    tab = team.open_board(team.cy)
    expect tab.is_visible("Go for launch") and tab.count(css(".alarm")) == 0

    hold: List<Text> = ["Hold. The go of 09:20:00 no longer stands, and a launch takes a new one."]
    team.skip_to("09:45")
    expect outlook(tab)[0] == "Batteries ran out" and tab.texts(css(".alarm")) == hold
    team.bo.client.send(team.yes("Batteries", "09:00", "11:00"))
    expect outlook(tab)[0] == "All ready now" and tab.texts(css(".alarm")) == hold
  })
}

test "a screen that's cut off stops calling the go, and calls the hold once it's back"
    with test_tabs {
  play(() => {
    team = ready_team()
    team.dee.client.send(team.go())
    tab = team.dee.client.open_tab(each(Text("/"), Text("/polls/{team.poll_id}")))
    wait(30s)
    expect tab.is_visible("Go for launch")

    tab.set_network(:offline)
    team.wen.client.send(team.no("Weather"))
    wait(17s)
    expect not tab.is_visible("Go for launch")
    expect tab.is_visible("Go not confirmed") and not tab.is_visible("Record go")

    tab.set_network(:ok)
    wait(10s)
    expect tab.has_text(css("main"), "Hold.")
  })
}

test "a Hold isn't grayed with the rest of a screen that's cut off" with test_tabs {
  play(() => {
    team = ready_team(launch_minutes: 20)
    team.dee.client.send(team.go())
    team.skip_to("09:45")
    tab = team.cy.client.open_tab(each(Text("/"), Text("/polls/{team.poll_id}")))
    tab.set_network(:offline)
    wait(17s)
    expect tab.has_text(css("main"), "Hold.")
    grayed = tab.texts(css(".stale")).join(" ")
    expect grayed.contains("Batteries ran out") and not grayed.contains("Hold.")
  })
}
