// What the screens say of yeses that are too short for the launch.
import test_tabs { BrowserTab, css }
import server/scenarios { move_clock, wait }
import ./main { play }
import ./screens { cards, outlook }
import ./team { Team, ready_team }

with scenarios, test_tabs

// Returns what the open yes form says would come of this end.
fn preview(tab: BrowserTab, until: Str) -> List<Text> {
  tab.type("Good until", until)
  tab.texts(css(".preview .outcome"))
}

test "the board names each short yes and the end that it needs, until they're all lengthened" {
  play(() => {
    team = ready_team(launch_minutes: 45)
    move_clock(30s)
    (director, wen) = (team.open_board(team.dee), team.open_board(team.wen))
    expect outlook(director) == [
      "Window too short",
      "Batteries (Bo) runs out at 09:45. It needs to last until 10:06.",
      "Weather (Wen) runs out at 10:00. It needs to last until 10:06.",
    ]
    expect director.is_disabled("Record go")
    expect team.cy.client.open_tab("/").texts(css(".poll > p")) == ["Window too short"]

    team.bo.client.send(team.yes("Batteries", "09:00", "10:30"))
    wait(2s)
    wen.click("Change times for Weather")
    expect preview(wen, "10:05") == ["The board will say: Window too short"]
    expect preview(wen, "10:15") == ["The board will say: All ready now"]
    wen.click("Send yes")
    expect outlook(director)[0] == "All ready now" and director.is_enabled("Record go")
  })
}

// Cooling isn't ready until 09:25, and Weather hasn't answered.
fn late_team() -> Team {
  team = Team(launch_minutes: 20)
  team.bo.client.send(team.yes("Batteries", "09:00", "09:45"))
  team.cy.client.send(team.yes("Cooling", "09:25", "11:00"))
  team.cy.client.send(team.yes("Pointing", "09:05", "10:30"))
  team.skip_to("09:20")
  team
}

test "a yes is measured from the latest start, and ranks between a no and a wait" {
  play(() => {
    team = late_team()
    tab = team.open_board(team.bo)
    short = "Batteries (Bo) runs out at 09:45. It needs to last until 09:46."
    expect outlook(tab) == ["Window too short", short, "No answer yet for Weather (Wen)."]
    if each(true, false) {
      team.wen.client.send(team.no("Weather"))
      expect outlook(tab) == ["No from Weather", "Weather (Wen) says no.", short]
    } else {
      team.bo.client.send(team.yes("Batteries", "09:00", "09:46"))
      expect outlook(tab)[0] == "Waiting for Weather"
      team.wen.client.send(team.yes("Weather", "08:30", "10:00"))
      expect outlook(tab)[0] == "All ready at 09:25"
    }
  })
}

test "no yes is short while a go stands, until one is cut back to its due end" {
  play(() => {
    team = ready_team(launch_minutes: 20)
    team.dee.client.send(team.go())
    team.skip_to("09:30")
    (wen, home) = (team.open_board(team.wen), team.cy.client.open_tab("/"))
    wen.click("Change times for Weather")
    expect preview(wen, "09:41") == ["The board will say: Go for launch"]
    wen.click("Send yes")
    expect outlook(wen)[0] == "Go for launch" and home.is_visible("Go for launch")

    wen.click("Change times for Weather")
    expect preview(wen, "09:40")
      == ["The board will say: Window too short", "This yes withdraws the go."]
    wen.click("Send yes")
    wait(2s)
    expect wen.has_text(css("main"), "Hold.") and home.has_text(css("main"), "Hold.")

    team.skip_to("09:31")
    team.wen.client.send(team.yes("Weather", "08:30", "10:00"))
    expect outlook(wen)
      == ["Window too short", "Batteries (Bo) runs out at 09:45. It needs to last until 09:52."]
    expect wen.has_text(css(".alarm"), "Hold.")

    director = team.open_board(team.dee)
    director.click("Close the poll…")
    expect director.has_text(css("dialog .alert"), "was withdrawn at 09:30:")
  })
}

test "the card of each short yes gives the end needed, and no other does" {
  play(() => {
    team = ready_team(launch_minutes: 45)
    move_clock(30s)
    for owner in [copy team.bo, copy team.wen] {
      expect cards(team.open_board(owner))
        == ["Your yes is too short. It needs to last until 10:06."]
    }

    expect cards(team.open_board(team.cy))
      == ["You said yes for 09:10 to 11:00.", "You said yes for 09:05 to 10:30."]
    team.skip_to("09:40")
    move_clock(500ms)
    expect cards(team.open_board(team.bo))
      == ["Your yes runs out in 4 min 59 s. It needs to last until 10:26."]
    team.skip_to("09:45")
    expect cards(team.open_board(team.bo)) == ["Your yes ran out at 09:45. Answer again."]
  })
}

test "a card gives the end needed whatever the headline, unless the length is 0" {
  play(() => {
    team = late_team()
    team.wen.client.send(team.no("Weather"))
    expect cards(team.open_board(team.bo))
      == ["Your yes is too short. It needs to last until 09:46."]
    team.wen.client.send(team.yes("Weather", "10:00", "11:00"))
    expect cards(team.open_board(team.bo))
      == ["Your yes is too short. It needs to last until 10:21."]
    team.dee.client.send(team.set_length(0))
    expect cards(team.open_board(team.bo)) == ["You said yes for 09:00 to 09:45."]
  })
}

test "no card says that its yes is short while a go stands" {
  play(() => {
    team = ready_team(launch_minutes: 20)
    team.dee.client.send(team.go())
    team.skip_to("09:30")
    expect cards(team.open_board(team.bo)) == ["You said yes for 09:00 to 09:45."]
    team.wen.client.send(team.no("Weather"))
    expect cards(team.open_board(team.bo))
      == ["Your yes is too short. It needs to last until 09:51."]
  })
}
