// What a board's outlook says.
import test_tabs { BrowserTab, css }
import server/scenarios { becomes_true, move_clock, wait }
import ../share/wording
import ./account { signed_in }
import ./main { play }
import ./people
import ./screens { cards, expect_hold, last_go, outlook }
import ./team { Team, at, ready_team }

with scenarios, test_tabs

test "the board follows the answers as they come in" {
  play(() => {
    team = Team()
    tab = team.open_board(team.dee)
    expect outlook(tab)[0] == "Waiting for 4 systems"
    team.bo.client.send(team.yes("Batteries", "09:00", "09:45"))
    team.cy.client.send(team.yes("Cooling", "09:10", "11:00"))
    expect outlook(tab) == [
      "Waiting for Pointing and Weather",
      "No answer yet for Pointing (Cy) and Weather (Wen).",
      "So far, the yeses share 09:10 to 09:45.",
    ]

    team.say_yes()
    expect outlook(tab) == [
      "All ready at 09:10",
      "The window is 09:10 to 09:45 (35 min).",
      "Last to be ready: Cooling.",
    ]
    team.wen.client.send(team.no("Weather", "Gusts of 12 knots"))
    expect outlook(tab) == ["No from Weather", "Weather (Wen) says no: “Gusts of 12 knots”"]
  })
}

test "the window opens and shuts as time passes" {
  play(() => {
    team = Team()
    team.say_yes()
    tab = team.open_board(team.bo)
    team.skip_to("09:08")
    wait(10s)
    expect tab.texts(css(".countdown > *")) == ["Window opens in", "1 min 49 s"]

    team.skip_to("09:44")
    expect outlook(tab)
      == ["All ready now", "The window is 09:10 to 09:45 (35 min).", "First to run out: Batteries."]
    expect tab.texts(css(".countdown > *")) == ["Window closes in", "0 min 53 s"]
    wait(53s)
    expect tab.is_visible("All ready now")
    wait(2s)
    expect tab.texts(css(".verdict h2, .verdict li"))
      == ["Batteries ran out", "Batteries (Bo) ran out at 09:45."]
  })
}

test "systems that tie are all named, as first to run out or as last to be ready" {
  play(() => {
    team = ready_team(launch_minutes: 20)
    tab = team.open_board(team.dee)
    team.wen.client.send(team.yes("Weather", "08:30", "09:45"))
    expect outlook(tab) == [
      "All ready now",
      "The window is 09:10 to 09:45 (35 min).",
      "A go must be recorded before 09:25.",
      "First to run out: Batteries and Weather.",
    ]

    team.cy.client.send(team.yes("Cooling", "09:24", "11:00"))
    team.cy.client.send(team.yes("Pointing", "09:24", "10:30"))
    expect outlook(tab) == [
      "All ready at 09:24",
      "The window is 09:24 to 09:45 (21 min).",
      "A go must be recorded before 09:25.",
      "Last to be ready: Cooling and Pointing.",
    ]
  })
}

test "the headline names three noes and counts four, and they're given in the poll's order" {
  play(() => {
    team = ready_team(launch_minutes: 20)
    tab = team.open_board(team.dee)
    for system in ["Pointing", "Cooling"] { team.cy.client.send(team.no(system)) }
    team.bo.client.send(team.no("Batteries"))
    expect outlook(tab)[0] == "No from Batteries, Cooling and Pointing"
    team.wen.client.send(team.no("Weather"))
    expect outlook(tab) == [
      "No from 4 systems",
      "Batteries (Bo) says no.",
      "Cooling (Cy) says no.",
      "Pointing (Cy) says no.",
      "Weather (Wen) says no.",
    ]
  })
}

test "with no shared window, the board says who runs out before whom" {
  play(() => {
    team = Team()
    team.say_yes()
    team.cy.client.send(team.yes("Cooling", "10:15", "12:00"))
    team.cy.client.send(team.yes("Pointing", "09:45", "10:30"))
    expect outlook(team.open_board(team.wen)) == [
      "No shared window",
      "Batteries (Bo) runs out at 09:45, before Cooling (Cy) begins at 10:15.",
      "Weather (Wen) runs out at 10:00, before Cooling (Cy) begins at 10:15.",
    ]
  })
}

test "a yes that was ended by disabling its owner is told apart from no answer" {
  play(() => {
    team = Team()
    team.cy.client.send(team.yes("Cooling", "09:00", "11:00"))
    team.dee.client.send(Server.people.set_disabled(team.cy.id, true))
    tab = team.open_board(team.bo)
    expect outlook(tab) == [
      "Waiting for 4 systems",
      "The yes for Cooling (Cy) ended when its owner was disabled.",
      "No answer yet for Batteries (Bo), Pointing (Cy) and Weather (Wen).",
    ]
    expect tab.texts(css(".standing")) == ["No answer", "Yes ended", "No answer", "No answer"]
    expect tab.texts(css(".station .bar"))[1..3]
      == ["Yes ended when its owner was disabled", "Waiting for Cy"]
    expect team.bo.client.open_tab("/").texts(css(".poll li"))[1..3]
      == ["Cooling: Yes ended when its owner was disabled", "Pointing: No answer"]
    expect team.dee.client.send(team.go()) fails e
      and e.message.contains(
        "the yes for Cooling ended when its owner was disabled, Pointing hasn't"
      )

    team.dee.client.send(Server.people.set_disabled(team.cy.id, false))
    cy = signed_in("Cy")
    expect cards(cy.open_tab("/polls/{team.poll_id}")) == [
      "Your yes ended when your account was disabled. Answer again.",
      "Dee is asking whether you're ready.",
    ]
    cy.send(team.yes("Cooling", "09:00", "11:00"))
    wait(2s)
    expect not tab.has_text(css(".board"), "disabled")
  })
}

test "a yes that had run out goes on saying so when its owner is disabled, and stays theirs" {
  play(() => {
    team = ready_team(launch_minutes: 20)
    team.skip_to("09:50")
    dee = team.dee.client
    dee.send(Server.people.set_disabled(team.bo.id, true))
    tab = team.open_board(team.dee)
    expect outlook(tab)[..2]
      == ["Batteries ran out", "Batteries (Bo) ran out at 09:45. It needs to last until 10:11."]
    expect dee.send(team.go()) fails e
      and e.message.starts_with("The go wasn't recorded: Batteries ran out at 09:45 and Weather")

    expect dee.send(team.hand_over("Batteries", team.cy.id)) fails e and e.kind is :forbidden

    for is_closed in [false, true] {
      if is_closed { dee.send(team.close(:scrubbed)) }
      wait(2s)
      expect tab.texts(css(".station:first-child :is(.standing, p)"))
        == ["Ran out", "Bo · 09:00 to 09:45"]
      expect not tab.has_text(css("main"), "isabled")
    }
  })
}

test "a disabling ends only the yeses that have time left" {
  play(() => {
    team = ready_team()
    team.skip_to("10:30")
    team.dee.client.send(Server.people.set_disabled(team.cy.id, true))
    expect outlook(team.open_board(team.dee))[1..] == [
      "Batteries (Bo) ran out at 09:45.",
      "Pointing (Cy) ran out at 10:30.",
      "Weather (Wen) ran out at 10:00.",
      "The yes for Cooling (Cy) ended when its owner was disabled.",
    ]
  })
}

test "disabling the owner of two yeses calls a hold, with one line on the board and in the log" {
  play(() => {
    team = ready_team(launch_minutes: 20)
    team.dee.client.send(team.go())
    (tab, earlier_log) = (team.open_board(team.dee), team.log())
    team.skip_to("09:22")
    team.dee.client.send(Server.people.set_disabled(team.cy.id, true))
    expect outlook(tab)[1..] == [
      "The yeses for Cooling (Cy) and Pointing (Cy) ended when their owners were disabled.",
      "So far, the yeses share 09:00 to 09:45.",
    ]
    expect_hold([tab], "Waiting for Cooling and Pointing")
    expect team.log()[0]
      == "Disabled Cy's account, which ends their yeses. The earlier go is withdrawn."
    expect team.log()[1..] == earlier_log
  })
}

test "once a go has run out, only a disabling that ends a yes is logged, and it says so" {
  play(() => {
    team = ready_team(launch_minutes: 20)
    team.dee.client.send(team.go())
    earlier_log = team.log()
    team.skip_to("09:50")
    team.dee.client.send(Server.people.set_disabled(team.bo.id, true))
    expect team.log() == earlier_log
    team.dee.client.send(Server.people.set_disabled(team.wen.id, true))
    expect team.log()[0]
      == "Disabled Wen's account, which ends their yeses. The earlier go had run out at 09:45."

    tab = team.open_board(team.dee)
    expect outlook(tab)[0] == "Batteries ran out" and last_go(tab).1[1] == "It ran out at 09:45"
  })
}

test "a screen that has lost the server says so, until it's back" {
  play(() => {
    team = Team()
    tab = team.open_board(team.dee)
    wait(30s)
    expect not tab.has_text(css("main"), "isn't live") and tab.count(css(".stale")) == 0
    tab.set_network(:offline)
    wait(17s)
    expect tab.has_text(css("main"), "isn't live") and tab.count(css(".stale")) == 1
    tab.set_network(:ok)
    expect becomes_true(10s, () => not tab.has_text(css("main"), "isn't live"))
  })
}

test "it says so even if the device's clock is then set back" {
  play(() => {
    team = ready_team()
    tab = team.open_board(team.dee)
    tab.set_network(:offline)
    move_clock(-5m)
    wait(17s)
    expect tab.has_text(css("main"), "isn't live")
  })
}

test "it says so even if it never got the server's time" {
  play(() => {
    team = Team()
    tab = team.open_board(team.dee)
    tab.set_network(:lost_request(1_000), only: "server_time")
    tab.reload()
    tab.set_network(:offline)
    wait(17s)
    expect tab.has_text(css("main"), "isn't live")
  })
}

type Seconds = Int where 0 <= it <= 30
type Setbacks = List<(u16, Seconds)> where it.size <= 4

test "a screen that's cut off counts all the time that passes" (setbacks: Setbacks) {
  set_time_limit(3m)
  play(() => {
    tab = signed_in("admin").open_tab("/account")
    wait(500ms)
    tab.set_network(:offline)
    var passed = 0s
    for (back, seconds) in setbacks {
      move_clock(-1s * back)
      wait(1s * seconds)
      passed += 1s * seconds
      expect tab.texts(css(".mission-clock"))
        == ["{wording.to_the_second(at("09:00") + passed)} UTC"]
      if passed != 15s {
        expect tab.has_text(css("main"), "isn't live") == (passed > 15s)
      }
    }
  })
}

test "no run of clicks breaks a board" {
  set_time_limit(3m)
  play(() => {
    team = ready_team()
    team.open_board(each(copy team.dee, copy team.cy)).run_random_steps(60)
  })
}
