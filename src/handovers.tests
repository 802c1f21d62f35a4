import test_tabs { css }
import server/scenarios { kill, start, wait }
import ./account { signed_in }
import ./main { play }
import ./poll_log
import ./screens { outlook }
import ./setup { Assignment }
import ./team { Team, person, ready_team }
import ./people { invitee }

with scenarios

test "the director can replace a silent owner, but can't get round an answer" {
  play(() => {
    team = Team()
    expect team.bo.client.send(team.hand_over("Weather", team.bo.id)) fails e
      and e.kind is :forbidden
    team.dee.client.send(team.hand_over("Weather", team.bo.id))
    expect team.wen.client.send(team.no("Weather")) fails e
      and e.message == "Only Bo can answer for Weather."

    for answer in [team.yes("Weather", "11:00", "12:00"), team.no("Weather")] {
      team.bo.client.send(answer)
      expect not team.station("Weather").may_hand_over
      expect team.dee.client.send(team.hand_over("Weather", team.cy.id)) fails e
        and e.kind is :forbidden
    }
  })
}

test "disabling an owner doesn't let the director take a system that they've answered for" {
  play(() => {
    team = ready_team()
    team.cy.client.send(team.yes("Cooling", "10:30", "12:00"))
    for is_disabled in [true, false, true, false] {
      team.dee.client.send(Server.people.set_disabled(team.cy.id, is_disabled))
      expect team.station("Cooling").answer is :unanswered
      expect not team.station("Cooling").may_hand_over
      expect team.dee.client.send(team.hand_over("Cooling", team.dee.id)) fails e
        and e.message
          == "Only Cy can hand over Cooling, because they had answered for it before their account was disabled."
    }

    // Cy can still answer or hand over, and a new owner who is silent can be replaced.
    cy = signed_in("Cy")
    cy.send(team.yes("Pointing", "09:00", "10:00"))
    cy.send(team.hand_over("Cooling", team.bo.id))
    team.dee.client.send(team.hand_over("Cooling", team.wen.id))
  })
}

test "the director can replace a disabled owner who never answered" {
  play(() => {
    team = Team()
    team.cy.client.send(team.yes("Cooling", "09:00", "10:00"))
    team.dee.client.send(Server.people.set_disabled(team.cy.id, true))
    team.dee.client.send(team.hand_over("Pointing", team.bo.id))
    expect team.station("Pointing").owner == "Bo"
  })
}

test "a yes ends when its owner hands over, and takes the go with it" {
  play(() => {
    team = ready_team()
    team.dee.client.send(team.go())
    expect team.wen.client.send(team.hand_over("Weather", team.wen.id)) fails e
      and e.message == "They already own Weather."
    team.wen.client.send(team.hand_over("Weather", team.bo.id))
    expect team.station("Weather").answer is :unanswered and team.board().go?.is_withdrawn == true
  })
}

test "a handover from an old screen can't throw away a newer yes" {
  play(() => {
    team = Team()
    old_handover = team.hand_over("Weather", team.bo.id)
    team.wen.client.send(team.yes("Weather", "09:00", "10:00"))
    expect team.wen.client.send(old_handover) fails e and e.code == "changed_elsewhere"
  })
}

test "no system goes to someone who has left" {
  play(() => {
    (team, left) = (Team(), person("Left"))
    team.dee.client.send(Server.people.set_disabled(left.id, true))
    adding =
      Server.setup.add_system(team.poll_id, Assignment { name: "Telemetry", owner_id: left.id })
    for call in [team.hand_over("Weather", left.id), adding] {
      expect team.dee.client.send(call) fails e
        and e.message == "Choose an owner who is on the team."
    }
  })
}

test "a no isn't left with someone who may never join, but a system with no answer can be" {
  play(() => {
    (team, sam_id) = (Team(), invitee("Sam"))
    team.cy.client.send(team.no("Cooling"))
    giving = team.hand_over("Cooling", sam_id)
    expect team.cy.client.send(giving) fails e and e.message.contains("accepted their invitation")

    team.cy.client.send(team.hand_over("Pointing", sam_id))
    expect team.board().stations.map(it => it.owner) == ["Bo", "Cy", "Sam", "Wen"]
  })
}

test "adding a system can't wipe one that has the same name, and is only for the director" {
  play(() => {
    team = Team()
    adding =
      Server.setup.add_system(team.poll_id, Assignment { name: "Weather ", owner_id: team.dee.id })
    expect team.dee.client.send(adding) fails e and e.message.contains("already has a system")
    expect person("Flo", is_director: true).client.send(adding) fails e and e.kind is :forbidden
  })
}

test "a no outlasts a change of shift, until the new owner answers" with test_tabs {
  play(() => {
    team = ready_team()
    team.wen.client.send(team.no("Weather"))
    (leaving, arriving) = (team.open_board(team.wen), team.open_board(team.bo))
    expect not arriving.is_visible("Hand over Weather")
    leaving.click("Hand over Weather")
    leaving.type("New owner", "Bo")
    leaving.click(css("dialog button", text: "Hand over"))
    expect outlook(arriving) == ["No from Weather", "Weather (Wen) says no."]
    expect arriving.is_visible("Wen said no. That stands until you answer.")
    expect not leaving.is_visible("Yes for Weather")
    expect team.dee.client.send(team.hand_over("Weather", team.cy.id)) fails e
      and e.kind is :forbidden

    team.bo.client.send(team.yes("Weather", "09:00", "10:00"))
    expect outlook(arriving)[0] == "All ready now"
  })
}

test "another director takes over, and adds a system that ends the go" with test_tabs {
  play(() => {
    team = ready_team()
    team.dee.client.send(team.go())
    expect team.bo.client.send(Server.handovers.take_over(team.poll_id)) fails e
      and e.kind is :forbidden
    tab = team.open_board(person("Flo", is_director: true))
    tab.click("Take over as director…")
    tab.click("Take over")
    expect outlook(tab)[0] == "Go for launch"
    expect team.dee.client.send(team.close(:scrubbed)) fails e
      and e.message.contains("Flo is directing")

    tab.click("Add a system…")
    tab.type("System", "Telemetry")
    tab.type("Owner", "Cy")
    tab.click("Add it")
    expect outlook(tab)[0] == "Waiting for Telemetry" and tab.count(css(".alarm")) == 1
  })
}

test "no director takes a silent owner's system, but its owner can give it to one" {
  play(() => {
    (team, flo) = (Team(), person("Flo", is_director: true))
    refusal = "You can't take Weather yourself. Choose someone else, or ask Wen to hand it to you."
    expect team.dee.client.send(team.hand_over("Weather", team.dee.id)) fails e
      and e.message == refusal
    flo.client.send(Server.handovers.take_over(team.poll_id))
    expect flo.client.send(team.hand_over("Weather", flo.id)) fails e and e.message == refusal
    expect team.station("Weather").owner == "Wen"

    team.wen.client.send(team.hand_over("Weather", flo.id))
    expect team.station("Weather").owner == "Flo"
  })
}

test "the form offers a system to the director only in its owner's hands" with test_tabs {
  play(() => {
    team = Team()
    for (giver, offered) in [(copy team.dee, "Admin Bo Cy"), (copy team.wen, "Admin Bo Cy Dee")] {
      tab = team.open_board(giver)
      tab.click("Hand over Weather")
      expect tab.texts(css("dialog option"))[1..].join(" ") == offered
    }
  })
}

test "a replaced owner is named in the log, and told on their board" with test_tabs {
  play(() => {
    team = Team()
    team.dee.client.send(team.hand_over("Weather", team.bo.id))
    kill()
    start([])
    line = copy team.cy.client.send(Server.poll_log.lines(team.poll_id))[0]
    expect (line.author, line.system, line.what) == ("Dee", "Weather", "Handed it from Wen to Bo.")
    tab = team.open_board(team.wen)
    expect tab.texts(css(".moved")) == ["Dee moved Weather from you, and Bo has it now."]
    expect team.open_board(team.cy).count(css(".moved")) == 0

    team.bo.client.send(team.hand_over("Weather", team.cy.id))
    wait(2s)
    expect tab.texts(css(".moved")) == ["Dee moved Weather from you, and Cy has it now."]
    team.dee.client.send(team.close(:scrubbed))
    wait(2s)
    expect tab.count(css(".moved")) == 0
  })
}

test "a replaced owner isn't told once they've had the system back" with test_tabs {
  play(() => {
    team = Team()
    tab = team.open_board(team.wen)
    for (giver, to, told) in [
      (copy team.dee, copy team.bo, 1),
      (copy team.bo, copy team.wen, 0),
      (copy team.wen, copy team.cy, 0),
    ] {
      giver.client.send(team.hand_over("Weather", to.id))
      wait(2s)
      expect tab.count(css(".moved")) == told
    }
  })
}

test "the log goes on naming a replaced invitee whose invitation is withdrawn" {
  play(() => {
    (dee, sam_id) = (person("Dee", is_director: true).client, invitee("Sam"))
    id = dee.send(Server.setup.open("Attempt 1", "", [
      Assignment { name: "Weather", owner_id: sam_id },
    ]))
    bo = person("Bo")
    dee.send(Team.seen_by(bo, id).hand_over("Weather", bo.id))
    dee.send(Server.people.withdraw(sam_id))
    expect dee.send(Server.poll_log.lines(id))[0].what == "Handed it from Sam to Bo."
  })
}
