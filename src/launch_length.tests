// Setting a poll's launch length.
import test_tabs { BrowserTab, css }
import server/scenarios { kill, start, stored_rows, wait }
import ./main { play }
import ./team { Team, person, ready_team }
import ./polls

with scenarios, test_tabs

test "a board shows its launch length, which the next poll's form offers" {
  play(() => {
    team = Team(launch_minutes: 20)
    crew = team.open_board(team.bo)
    expect crew.texts(css(".launch-length span")) == ["Launch length: 20 min"]
    team.dee.client.send(team.close(:scrubbed))

    tab = team.dee.client.open_tab("/new-poll")
    expect tab.value("Launch length (minutes)") == "20"
    expect crew.texts(css(".launch-length span")) == ["Launch length: 20 min"]
    tab.type("Title", "Attempt 2")
    tab.type("Launch length (minutes)", "720")
    tab.click("Open the poll")
    expect tab.texts(css(".launch-length span")) == ["Launch length: 720 min"]
  })
}

test "the first poll's form offers 0" {
  play(() => {
    tab = person("Dee", is_director: true).client.open_tab("/new-poll")
    expect tab.value("Launch length (minutes)") == "0"
  })
}

test "a poll isn't opened with a length that isn't whole minutes from 0 to 720" {
  play(() => {
    team = Team()
    team.dee.client.send(team.close(:scrubbed))
    tab = team.dee.client.open_tab("/new-poll")
    tab.type("Title", "Attempt 2")
    for typed in ["-1", "2.5", "721", ""] {
      tab.type("Launch length (minutes)", typed)
      tab.click("Open the poll")
      expect team.dee.client.send(Server.polls.list()).size == 1
    }
  })
}

test "only the director of an open poll changes it, and not from an old screen" {
  play(() => {
    (team, flo) = (ready_team(launch_minutes: 20), person("Flo", is_director: true))
    for other in [copy team.bo, flo] {
      expect other.client.send(team.set_length(30)) fails e and e.kind is :forbidden
      expect not team.open_board(other).is_visible("Change the launch length")
    }

    old_change = team.set_length(30)
    team.wen.client.send(team.yes("Weather", "08:30", "10:15"))
    expect team.dee.client.send(old_change) fails e and e.message.contains("has just changed")

    team.dee.client.send(team.close(:scrubbed))
    expect team.dee.client.send(team.set_length(30)) fails e and e.message.contains("been closed")
    expect not team.open_board(team.dee).is_visible("Change the launch length")
    expect team.board().launch_minutes == 20
  })
}

test "the server refuses a length that isn't whole minutes from 0 to 720, whatever the page does" {
  play(() => {
    team = Team(launch_minutes: 20)
    for (minutes, status) in [("-1", 400), ("2.5", 400), ("721", 400), ("720", 200)] {
      var call = team.set_length(555)
      call.body = call.body.replace(":555", ":{minutes}")
      expect team.dee.client.post_call(call).status() == status
    }

    expect team.log() == ["Changed the launch length from 20 to 720 min.", "Opened the poll."]
  })
}

fn save_length(tab: BrowserTab, typed: Str) {
  tab.type("Launch length (minutes)", typed)
  tab.click("Save")
}

test "its form saves nothing for a bad length, a poll that has changed, or the same length" {
  play(() => {
    team = ready_team(launch_minutes: 20)
    tab = team.open_board(team.dee)
    tab.click("Change the launch length")
    expect tab.value("Launch length (minutes)") == "20"
    for typed in ["-1", "2.5", "721", ""] {
      save_length(tab, typed)
      expect tab.count(css("dialog [aria-invalid=true]")) == 1
    }

    team.wen.client.send(team.yes("Weather", "08:30", "10:15"))
    saved = (stored_rows("polls"), stored_rows("log"))
    wait(2s)
    save_length(tab, "30")
    expect tab.has_text(css("body"), "changed") and tab.count(css("dialog")) == 1
    wait(1s)
    save_length(tab, "20")
    expect tab.count(css("dialog")) == 0 and (stored_rows("polls"), stored_rows("log")) == saved

    tab.click("Change the launch length")
    save_length(tab, "30")
    expect tab.texts(css(".launch-length span")) == ["Launch length: 30 min"]
  })
}

test "a length that a yes doesn't outlast withdraws the go, and undoing it doesn't bring that back" {
  play(() => {
    team = ready_team(launch_minutes: 20)
    team.dee.client.send(team.go())
    team.skip_to("09:22")
    team.dee.client.send(team.set_length(24))
    expect team.board().go?.is_withdrawn == false
    team.dee.client.send(team.set_length(25))
    team.dee.client.send(team.set_length(10))
    if each(false, true) {
      kill()
      start([])
    }

    expect team.open_board(team.cy).has_text(css(".alarm"), "Hold.")
    team.dee.client.send(team.go())
    expect team.log()[..4] == [
      "Recorded a go, in the window 09:10 to 09:45. The launch is due to end at 09:32:00.",
      "Changed the launch length from 25 to 10 min.",
      "Changed the launch length from 24 to 25 min. The earlier go is withdrawn.",
      "Changed the launch length from 20 to 24 min.",
    ]
  })
}

test "a change of length after a go has run out is logged with when it did" {
  play(() => {
    team = ready_team(launch_minutes: 20)
    team.dee.client.send(team.go())
    team.skip_to("09:50")
    team.dee.client.send(team.set_length(5))
    expect team.log()[0]
      == "Changed the launch length from 20 to 5 min. The earlier go had run out at 09:45."
  })
}
