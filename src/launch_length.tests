// Setting a poll's launch length.
import test_tabs { css }
import server/scenarios
import ./main { play }
import ./team { Team, person }
import ./polls

with scenarios, test_tabs

test "a board shows its launch length, which the next poll's form offers" {
  play(() => {
    team = Team(launch_minutes: 20)
    crew = team.open_board(team.bo)
    expect crew.texts(css(".launch-length span")) == ["Launch length: 20 min"]
    team.dee.client.send(team.close(:scrubbed))

    tab = team.dee.client.open_tab("/new-poll")
    expect tab.value("Launch length (minutes)") == "20"
    expect crew.texts(css(".launch-length span")) == ["Launch length: 20 min"]
    tab.type("Title", "Attempt 2")
    tab.type("Launch length (minutes)", "720")
    tab.click("Open the poll")
    expect tab.texts(css(".launch-length span")) == ["Launch length: 720 min"]
  })
}

test "the first poll's form offers 0" {
  play(() => {
    tab = person("Dee", is_director: true).client.open_tab("/new-poll")
    expect tab.value("Launch length (minutes)") == "0"
  })
}

test "a poll isn't opened with a length that isn't whole minutes from 0 to 720" {
  play(() => {
    team = Team()
    team.dee.client.send(team.close(:scrubbed))
    tab = team.dee.client.open_tab("/new-poll")
    tab.type("Title", "Attempt 2")
    for typed in ["-1", "2.5", "721", ""] {
      tab.type("Launch length (minutes)", typed)
      tab.click("Open the poll")
      expect team.dee.client.send(Server.polls.list()).size == 1
    }
  })
}
