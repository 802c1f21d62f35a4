// When an owner's card offers Undo, and what a press on it does.
import test_tabs { BrowserTab, css }
import server/scenarios { move_clock, wait }
import ./main { play }
import ./screens { cards, outlook }
import ./team { Team, between, front, noted_team }

with scenarios, test_tabs

// The times that each Undo on the screen shows.
fn offers(tab: BrowserTab) -> List<Text> { tab.texts(css(".undo span")) }

// Lets the last ten seconds before this time play out, so that every screen has caught up.
fn run_up_to(team: Team, clock: Str, less: Duration = 0s) {
  team.skip_to(clock)
  move_clock(-10s - less)
  wait(10s)
}

test "one press on Undo puts the yes back on every screen" {
  play(() => {
    team = noted_team()
    (tab, director) = (team.open_board(team.wen), team.open_board(team.dee))
    expect offers(tab).is_empty()
    tab.click("No for Weather")
    expect outlook(tab)[0] == "No from Weather"
    expect offers(tab) == ["08:30 to 10:00"] and offers(director).is_empty()

    run_up_to(team, "09:21")
    tab.click("Undo the no for Weather, and put back 08:30 to 10:00")
    for screen in [tab, director] {
      expect outlook(screen)[0] == "All ready now"
      expect screen.is_visible("A go must be recorded before 09:25.")
      expect screen.texts(css(".station q")) == [front] and offers(screen).is_empty()
      expect screen.texts(css(".log tbody :is(th, td)"))[..5]
        == ["Mar 1 09:21:00", "Wen", "Weather", "Undid the no. Yes, 08:30 to 10:00.", front]
    }
  })
}

test "another No, or a reason, neither restarts the five minutes nor changes the yes" {
  is_in_time = each(true, false)
  play(() => {
    team = noted_team()
    tab = team.open_board(team.wen)
    tab.click("No for Weather")
    wait(1s)
    tab.click("No for Weather")
    run_up_to(team, "09:23")
    tab.type("Reason for Weather", "Gusts")
    tab.click("Send the reason for Weather")
    expect team.log()[..3] == ["No.", "No.", "No."]

    run_up_to(team, "09:25", less: 1s)
    expect offers(tab) == ["08:30 to 10:00"]
    if is_in_time {
      tab.click(css(".undo"))
      station = team.station("Weather")
      expect station.answer == between("08:30", "10:00") and station.note == front
    } else {
      wait(1100ms)  // The first no was saved a moment after 09:20:00.
      expect offers(tab).is_empty()
      expect team.refusal(team.wen, team.undo("Weather"))
        == "The no stands, because the five minutes for undoing it ended at 09:25:00."
    }
  })
}

test "Undo puts back a yes that's too short, but not one that has run out" {
  clock = each("09:44", "09:45")
  play(() => {
    team = noted_team()
    team.skip_to("09:43")
    tab = team.open_board(team.bo)
    tab.click("No for Batteries")
    run_up_to(team, clock)
    wait(100ms)
    if clock == "09:44" {
      tab.click("Undo the no for Batteries, and put back 09:00 to 09:45")
      expect team.station("Batteries").answer == between("09:00", "09:45")
      expect outlook(tab) == [
        "Window too short",
        "Batteries (Bo) runs out at 09:45. It needs to last until 10:05.",
        "Weather (Wen) runs out at 10:00. It needs to last until 10:05.",
      ]
    } else {
      expect offers(tab).is_empty()
      expect team.refusal(team.bo, team.undo("Batteries"))
        == "The no stands, because the yes that it replaced ran out at 09:45."
    }
  })
}

test "there's none for a no that replaced no yes, or that was handed over" {
  play(() => {
    team = Team()
    (wen, bo) = (team.open_board(team.wen), team.open_board(team.bo))
    wen.click("No for Weather")
    expect outlook(wen)[0] == "No from Weather" and offers(wen).is_empty()

    team.wen.client.send(team.yes("Weather", "09:00", "09:50"))
    wen.click("No for Weather")
    wen.reload()
    expect offers(wen) == ["09:00 to 09:50"]
    team.wen.client.send(team.hand_over("Weather", team.bo.id))
    wait(2s)
    expect offers(wen).is_empty() and offers(bo).is_empty()
  })
}

test "an Undo that arrives too late says why" {
  play(() => {
    team = noted_team()
    tab = team.open_board(team.wen)
    tab.click("No for Weather")
    run_up_to(team, "09:25", less: 2s)
    tab.set_network(:late_request(5s))
    tab.click(css(".undo"))
    wait(6s)
    expect tab.has_text(css("body"), "the five minutes for undoing it ended at 09:25:00.")
    expect team.station("Weather").answer is :no
  })
}

test "an Undo whose reply is lost is saved once, and a No that overtakes one stands" {
  play(() => {
    team = noted_team()
    tab = team.open_board(team.wen)
    tab.click("No for Weather")
    tab.set_network(:lost_reply(1))
    tab.click(css(".undo"))
    wait(10s)
    expect team.log()[..2] == ["Undid the no. Yes, 08:30 to 10:00.", "No."]

    tab.click("No for Weather")
    tab.set_network(:late_request(5s), only: "undo_no")
    tab.click(css(".undo"))
    tab.click("No for Weather")
    wait(10s)
    expect team.station("Weather").answer is :no
  })
}

test "Undo stays beside the warning for a later no that was lost, and ends that warning" {
  play(() => {
    team = noted_team()
    tab = team.open_board(team.wen)
    tab.click("No for Weather")
    tab.set_network(:offline)
    tab.click("No for Weather")
    wait(40s)
    tab.set_network(:ok)
    expect tab.has_text(css(".answer p"), "isn't confirmed") and offers(tab) == ["08:30 to 10:00"]
    tab.click(css(".undo"))
    wait(2s)
    expect cards(tab) == ["You said yes for 08:30 to 10:00."]
  })
}
