import test_tabs { css }
import server/scenarios { anonymous, stored_rows, wait }
import ./main { play }
import ./team { Team, person, ready_team }
import ./polls
import ./people

with scenarios

test "the whole team sees a new poll, with its systems in order" {
  play(() => {
    team = Team()
    board = person("Observer").client.send(Server.polls.board(team.poll_id))
    expect board.title == "Attempt 1" and board.director == "Dee"
    expect board.stations.map(it => "{it.name} {it.owner}")
      == ["Batteries Bo", "Cooling Cy", "Pointing Cy", "Weather Wen"]
    expect anonymous().send(Server.polls.board(team.poll_id)) fails e and e.kind is :signed_out
  })
}

test "crew can't open a poll" {
  play(() => {
    bo = person("Bo")
    opening = Server.setup.open("Mine", "", [Assignment { name: "Batteries", owner_id: bo.id }])
    expect bo.client.send(opening) fails e and e.message == "Only a flight director can do that."
  })
}

test "a poll needs systems that have different names, and owners who are on the team" {
  play(() => {
    (dee, left) = (person("Dee", is_director: true), person("Left"))
    dee.client.send(Server.people.set_disabled(left.id, true))
    expect dee.client.send(Server.setup.teammates()).map(it => it.name) == ["Admin", "Dee"]

    weather = Assignment { name: "Weather", owner_id: dee.id }
    mistakes: List<(List<Assignment>, Str)> = [
      ([], "A poll needs at least one system."),
      (
        [weather, Assignment { ..weather, name: " weather" }],
        "This poll already has a system called weather.",
      ),
      (
        [weather, Assignment { ..weather, name: "Weather\u{200b}" }],
        "This poll already has a system called Weather\u{200b}.",
      ),
      ([Assignment { ..weather, name: "\u{ad}" }], "Name the system."),
      ([Assignment { ..weather, owner_id: left.id }], "Choose an owner who is on the team."),
      ([Assignment { ..weather, owner_id: "nobody" }], "Choose an owner who is on the team."),
      (
        List.filled_by(41, i => Assignment { ..weather, name: "System {i}" }),
        "A poll can have at most 40 systems.",
      ),
    ]

    for (systems, message) in mistakes {
      expect dee.client.send(Server.setup.open("Attempt 1", "", systems)) fails e
        and e.message == message
    }

    expect dee.client.send(Server.polls.list()).is_empty()
  })
}

test "a director opens a poll from the form, and is told of a mistake" with test_tabs {
  play(() => {
    (dee, _) = (person("Dee", is_director: true), person("Bo"))
    tab = dee.client.open_tab("/")
    tab.click("Open a poll")
    tab.type("Title", "Attempt 1")
    tab.click("Remove system 2")
    tab.click("Add a system")
    tab.type("System 4", "weather")
    for number in 1..=4 {
      tab.type("Owner {number}", if number == 3 { "Dee" } else { "Bo" })
    }

    tab.click("Open the poll")
    expect tab.is_visible("This poll already has a system called weather.")

    tab.type("System 4", "Telemetry")
    tab.click("Open the poll")
    board = dee.client.send(Server.polls.list())[0]
    expect tab.address() == "/polls/{board.id}"
    expect board.stations.map(it => "{it.name} {it.owner}")
      == ["Batteries Bo", "Pointing Bo", "Weather Dee", "Telemetry Bo"]
  })
}

test "the next poll starts with the last one's systems, and is opened once" with test_tabs {
  play(() => {
    team = Team()
    team.dee.client.send(team.close(:scrubbed))
    tab = team.dee.client.open_tab("/new-poll")
    tab.type("Title", "Attempt 2")
    tab.set_network(:lost_reply(1))
    tab.click("Open the poll")
    wait(10s)
    boards = team.dee.client.send(Server.polls.list())
    expect boards.map(it => it.title) == ["Attempt 2", "Attempt 1"]
    expect boards[0].stations.map(it => it.owner) == ["Bo", "Cy", "Cy", "Wen"]
    expect tab.address() == "/polls/{boards[0].id}"
    expect not team.bo.client.open_tab("/").is_visible("Open a poll")
  })
}

test "no poll is opened beside one that has a no, and the next has none of its answers" {
  play(() => {
    (team, flo) = (ready_team(), person("Flo", is_director: true))
    team.wen.client.send(team.no("Weather"))
    saved = (stored_rows("polls"), stored_rows("log"))
    for director in [copy team.dee, copy flo] {
      expect director.client.send(team.open_next()) fails e
        and e.message == "Only one poll can be open at a time, so close “Attempt 1” first."
    }

    expect (stored_rows("polls"), stored_rows("log")) == saved
    team.dee.client.send(team.close(:scrubbed))
    id = flo.client.send(team.open_next())
    expect flo.client.send(Server.polls.board(id)).stations.map(it => it.answer is :unanswered)
      == [true]
  })
}

test "while a poll is open, its name is shown in place of the form" with test_tabs {
  play(() => {
    team = Team()
    tab = team.dee.client.open_tab("/")
    tab.click("Open a poll")
    expect tab.texts(css("main .alert"))
      == ["Only one poll can be open at a time, so close “Attempt 1” first."]
    expect not tab.is_visible("Title")

    team.dee.client.send(team.close(:scrubbed))
    wait(2s)
    expect tab.is_visible("Title") and tab.count(css("main .alert")) == 0
  })
}
