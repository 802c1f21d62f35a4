// A go needs time for its launch. Here that takes 20 minutes, and Batteries runs out at 09:45.
import test_tabs { css }
import server/scenarios { move_clock, stored_rows, wait }
import ../share/spans { Span }
import ./main { play }
import ./screens { expect_hold, last_go, outlook }
import ./team { at, ready_team }

with scenarios

test "a go is accepted up to a second before the deadline, and logged with its due end" {
  play(() => {
    team = ready_team(launch_minutes: 20)
    team.skip_to("09:24")
    move_clock(59s)
    team.dee.client.send(team.go())
    expect team.log()[0]
      == "Recorded a go, in the window 09:10 to 09:45. The launch is due to end at 09:44:59."

    team.skip_to("09:30")
    expect team.dee.client.send(team.go()) fails e and e.message.contains("already been recorded")
  })
}

test "a go is refused from the deadline on, naming each system that falls short" {
  play(() => {
    team = ready_team(launch_minutes: 20)
    saved = (stored_rows("polls"), stored_rows("log"))
    team.skip_to("09:25")
    expect team.dee.client.send(team.go()) fails e
      and e.message
        == "The go wasn't recorded: Batteries runs out too soon (09:45). The launch would be due to end at 09:45:00."
    expect (stored_rows("polls"), stored_rows("log")) == saved

    team.cy.client.send(team.no("Cooling"))
    team.skip_to("09:40")
    expect team.dee.client.send(team.go()) fails e
      and e.message
        == "The go wasn't recorded: Batteries runs out too soon (09:45), Cooling has said no and Weather runs out too soon (10:00). The launch would be due to end at 10:00:00."
  })
}

test "with a length of 0, a go is accepted in the window's last second" {
  play(() => {
    team = ready_team()
    team.skip_to("09:44")
    move_clock(59s)
    team.dee.client.send(team.go())
    expect team.log()[0] == "Recorded a go, in the window 09:10 to 09:45."
  })
}

test "a yes that ends at the due end withdraws the go for good, and a later one doesn't" {
  play(() => {
    team = ready_team(launch_minutes: 20)
    team.dee.client.send(team.go())
    team.skip_to("09:30")
    team.wen.client.send(team.yes("Weather", "08:30", "09:41"))
    expect team.board().go?.is_withdrawn == false

    team.wen.client.send(team.yes("Weather", "08:30", "09:40"))
    expect team.log()[0] == "Yes, 08:30 to 09:40. The earlier go is withdrawn."
    team.skip_to("09:31")
    team.wen.client.send(team.yes("Weather", "08:30", "10:00"))
    expect team.board().go?.saved_end is some(:withdrawn(some(when)))
      and when.round_down(1m) == at("09:30")
  })
}

// ## Through the page

test "the board gives the deadline, and counts down to it once the window is open" with test_tabs {
  play(() => {
    team = ready_team(launch_minutes: 20)
    (tab, home) = (team.open_board(team.dee), team.bo.client.open_tab("/"))
    wait(500ms)
    expect tab.texts(css(".countdown > *")) == ["Record a go within", "4 min 59 s"]
    expect home.texts(css(".poll > p")) == ["All ready now", "Record a go within 4 min 59 s"]
    expect outlook(tab) == [
      "All ready now",
      "The window is 09:10 to 09:45 (35 min).",
      "A go must be recorded before 09:25.",
      "First to run out: Batteries.",
    ]

    team.cy.client.send(team.yes("Cooling", "09:25", "11:00"))
    team.bo.client.send(team.yes("Batteries", "09:00", "09:46"))
    expect outlook(tab) == [
      "All ready at 09:25",
      "The window is 09:25 to 09:46 (21 min).",
      "A go must be recorded before 09:26.",
      "Last to be ready: Cooling.",
    ]
    expect tab.texts(css(".countdown small")) == ["Window opens in"]
      and tab.is_disabled("Record go")
  })
}

test "the confirmation's due end follows the clock, and the deadline still applies" with test_tabs {
  is_in_time = each(true, false)
  play(() => {
    team = ready_team(launch_minutes: 20)
    team.skip_to("09:24")
    tab = team.open_board(team.dee)
    tab.click("Record go")
    expect tab.has_text(css("dialog"), "A launch that starts now is due to end at 09:44:00.")
    wait(59s + 100ms)
    expect tab.has_text(css("dialog"), "A launch that starts now is due to end at 09:44:59.")
    if not is_in_time { wait(1s) }
    tab.click("Go for launch")
    if is_in_time {
      expect outlook(tab)[2] == "The launch is due to end at 09:44:59."
    } else {
      expect tab.has_text(
        css("body"),
        "The go wasn't recorded: Batteries runs out too soon (09:45).",
      )
      expect outlook(tab)
        == ["Window too short", "Batteries (Bo) runs out at 09:45. It needs to last until 09:46."]
      expect team.board().go is none and tab.is_disabled("Record go")
    }
  })
}

test "a go gives its due end, which moves with the length, and stands past it" with test_tabs {
  play(() => {
    team = ready_team(launch_minutes: 20)
    team.dee.client.send(team.go())
    team.skip_to("09:30")
    (tab, home) = (team.open_board(team.dee), team.bo.client.open_tab("/"))
    expect outlook(tab) == [
      "Go for launch",
      "Dee recorded the go at 09:20:00.",
      "The launch is due to end at 09:40:00.",
      "First to run out: Batteries.",
    ]
    expect home.is_visible("The launch is due to end at 09:40:00.")

    team.skip_to("09:42")
    expect outlook(tab)[0] == "Go for launch" and not tab.is_visible("Record go")
    expect home.is_visible("The launch was due to end at 09:40:00.")
    team.dee.client.send(team.set_length(24))
    expect outlook(tab)[2] == "The launch is due to end at 09:44:00."
    expect team.log()[1].ends_with("due to end at 09:40:00.")

    team.skip_to("09:45")
    expect outlook(tab)[0] == "Batteries ran out" and tab.has_text(css(".alarm"), "Hold.")
  })
}

test "a go whose launch crosses midnight gives the day of each time that needs one" with test_tabs {
  play(() => {
    team = ready_team(launch_minutes: 20)
    team.skip_to("23:50")
    overnight = Span { from: at("23:30"), until: at("00:30") + 24h }
    team.bo.client.send(team.yes_for("Batteries", overnight))
    for system in ["Cooling", "Pointing"] { team.cy.client.send(team.yes_for(system, overnight)) }
    team.wen.client.send(team.yes_for("Weather", overnight))
    team.dee.client.send(team.go())
    expect team.log()[0]
      == "Recorded a go, in the window 23:30 to Mar 2 00:30. The launch is due to end at Mar 2 00:10:00."

    move_clock(45m)
    tab = team.open_board(team.dee)
    expect_hold([tab], "4 systems ran out")
    expect last_go(tab).1
      == ["At Mar 1 23:50:00 · launch up to 00:10:00", "It ran out on Mar 2 at 00:30"]
  })
}
