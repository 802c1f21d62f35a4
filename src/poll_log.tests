import test_tabs { css }
import server/scenarios { anonymous }
import ./main { play }
import ./setup { Assignment }
import ./team { Team, person, ready_team }
import ./handovers
import ./people { invitee }

with scenarios, test_tabs

test "the log tells the whole story, newest first" {
  play(() => {
    team = ready_team()
    (id, flo) = (team.poll_id, person("Flo", is_director: true).client)
    team.dee.client.send(team.go())
    team.wen.client.send(team.no("Weather", "Gusts"))
    team.wen.client.send(team.hand_over("Weather", team.bo.id))
    flo.send(Server.handovers.take_over(id))
    flo.send(Server.setup.add_system(id, Assignment { name: "Telemetry", owner_id: team.dee.id }))
    flo.send(Server.people.set_disabled(team.cy.id, true))
    flo.send(team.close(:scrubbed, "Try tomorrow"))
    _ = flo.send(Server.setup.open("Attempt 2", "", [
      Assignment { name: "Weather", owner_id: team.bo.id },
    ]))

    tab = team.open_board(team.bo)
    expect tab.is_visible(
      "The last go was recorded on Mar 1 at 09:20:00, and was withdrawn at 09:20:00."
    )
    cells = tab.texts(css(".log tbody :is(th, td)"))
    expect cells.chunks(5).map(row => row[1..].join(" | ")) == [
      "Flo |  | Closed the poll as scrubbed. | Try tomorrow",
      "Flo |  | Disabled Cy's account, which ends their yeses. | ",
      "Flo | Telemetry | Added it, with Dee as its owner. | ",
      "Flo |  | Took over as director. | ",
      "Wen | Weather | Handed it from Wen to Bo. | ",
      "Wen | Weather | No. The earlier go is withdrawn. | Gusts",
      "Dee |  | Recorded a go, in the window 09:10 to 09:45. | ",
      "Wen | Weather | Yes, 08:30 to 10:00. | ",
      "Cy | Pointing | Yes, 09:05 to 10:30. | ",
      "Cy | Cooling | Yes, 09:10 to 11:00. | ",
      "Bo | Batteries | Yes, 09:00 to 09:45. | ",
      "Dee |  | Opened the poll. | ",
    ]
    expect cells[0] == "Mar 1 09:20:00" and cells[55] == "Mar 1 09:00:00"
    expect anonymous().send(Server.poll_log.lines(id)) fails e and e.kind is :signed_out
  })
}

test "the first change after a go has run out says when it did" {
  play(() => {
    team = ready_team()
    team.dee.client.send(team.go())
    team.skip_to("09:50")
    team.bo.client.send(team.yes("Batteries", "09:00", "11:00"))
    team.wen.client.send(team.no("Weather"))
    expect team.log()[..2] == ["No.", "Yes, 09:00 to 11:00. The earlier go had run out at 09:45."]
  })
}

test "a closed poll keeps an invitee's name, whatever becomes of their invitation" {
  play(() => {
    (team, sam_id) = (Team(), invitee("Sam"))
    (dee, id) = (team.dee.client, team.poll_id)
    dee.send(team.hand_over("Weather", sam_id))
    dee.send(team.close(:scrubbed))
    dee.send(Server.people.invite("Sam", "sam@example.com", :crew))
    if each(false, true) {
      expect dee.send(Server.people.invite("Max", "sam@example.com", :crew)) fails e
        and e.message == "A poll already has them as Sam, so invite them by that name."
    }

    dee.send(Server.people.withdraw(sam_id))
    expect team.station("Weather").owner == "Sam"
    expect dee.send(Server.poll_log.lines(id))[1].what == "Handed it from Wen to Sam."
    expect dee.send(Server.people.invite("Sam", "other@example.com", :crew)) fails e
      and e.message.contains("has that name")
  })
}

test "a longer log doesn't make a board any heavier to open" {
  set_time_limit(2m)
  play(() => {
    team = Team()
    var sizes = List<Int>()
    for viewer in [copy team.bo, copy team.cy] {
      for _ in 0..500 { team.wen.client.send(team.no("Weather", "Gusts")) }
      tab = team.open_board(viewer)
      sizes.push(tab.received_text().size)
      tab.close()
    }

    expect sizes[1] < sizes[0] * 11 / 10
  })
}

test "all of a long log can be reached, a part at a time" {
  set_time_limit(2m)
  play(() => {
    team = Team()
    for _ in 0..500 { team.wen.client.send(team.no("Weather")) }
    tab = team.open_board(team.bo)
    expect tab.is_visible("This table has entries 2 to 501.")
    tab.click("Earlier entries")
    expect tab.is_visible("This table has entries 1 to 1.") and tab.is_visible("Opened the poll.")
    expect tab.is_disabled("Earlier entries")
    tab.click("Latest entries")
    expect tab.is_visible("This table has entries 2 to 501.")
  })
}
