// What an owner is told of a no that hasn't been saved.
import calls { Seen }
import test_tabs { BrowserTab, css }
import server/scenarios { wait }
import ./main { play }
import ./team { Team, ready_team }
import ./handovers

with scenarios, test_tabs

const being_sent = "Your no is being sent. If this lasts, tell the director."
const not_confirmed = "Your no isn't confirmed. Press No again, or tell the director."

fn cards(tab: BrowserTab) -> List<Text> { tab.texts(css(".answer p")) }

// Presses No while offline, and comes back online once the page has given up.
fn lose_no(tab: BrowserTab, system: Str) {
  tab.set_network(:offline)
  tab.click("No for {system}")
  wait(40s)
  tab.set_network(:ok)
  wait(10s)
}

test "a no that's lost is flagged on its card, until it's sent again" {
  play(() => {
    team = ready_team()
    team.dee.client.send(team.go())
    (tab, director) = (team.open_board(team.wen), team.open_board(team.dee))
    tab.set_network(:offline)
    tab.click("No for Weather")
    expect cards(tab) == [being_sent]
    wait(40s)
    expect cards(tab) == [not_confirmed]
    tab.set_network(:ok)
    wait(1m)
    expect cards(tab) == [not_confirmed] and director.is_visible("Go for launch")

    tab.click("No for Weather")
    wait(2s)
    expect cards(tab) == ["You said no. That stands until you answer again."]
    expect tab.has_text(css(".alarm"), "Hold.") and director.has_text(css(".alarm"), "Hold.")
  })
}

test "the warning is on that system's card alone, and can be dismissed" {
  play(() => {
    team = ready_team()
    tab = team.open_board(team.cy)
    lose_no(tab, "Pointing")
    expect cards(tab) == ["You said yes for 09:10 to 11:00.", not_confirmed]
    tab.click("Dismiss the warning for Pointing")
    expect cards(tab)[1] == "You said yes for 09:05 to 10:30."
  })
}

test "a yes that the screen had missed before the press doesn't end the warning" {
  play(() => {
    team = ready_team()
    tab = team.open_board(team.wen)
    tab.set_network(:offline)
    wait(200ms)
    team.wen.client.send(team.yes("Weather", "09:00", "11:00"))
    wait(200ms)
    lose_no(tab, "Weather")
    expect cards(tab) == [not_confirmed]
  })
}

test "the warning outlasts the card, if the system is moved or the poll is closed" {
  play(() => {
    team = Team()
    tab = team.open_board(team.wen)
    tab.set_network(:offline)
    tab.click("No for Weather")
    team.dee.client.send(
      each(
        Server.handovers.hand_over(team.poll_id, "Weather", Seen.of(1), team.bo.id),
        team.close(:scrubbed),
      )
    )
    tab.set_network(:ok)
    wait(40s)
    warning = "Your no for Weather isn't confirmed. Tell the director."
    expect cards(tab).is_empty() and tab.is_visible(warning)
    tab.click("Dismiss the warning for Weather")
    expect not tab.is_visible(warning)
  })
}

test "a device that can store nothing still sends a no, and flags one that's lost" {
  play(() => {
    team = ready_team()
    tab = team.open_board(team.wen)
    tab.set_storage_full(true)
    lose_no(tab, "Weather")
    expect cards(tab) == [not_confirmed]
    tab.click("No for Weather")
    expect team.station("Weather").answer is :no and cards(tab)[0].starts_with("You said no.")
  })
}
