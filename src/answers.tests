import server/scenarios { anonymous, power_loss, start }
import ./account { signed_in }
import ./main { play }
import ./team { Team, at, between }

with scenarios

test "an owner's latest answer replaces their last, and survives a power cut" {
  play(() => {
    team = Team()
    team.cy.client.send(team.yes("Cooling", "09:30", "11:00"))
    team.cy.client.send(team.yes("Pointing", "09:00", "10:00"))
    team.cy.client.send(team.no("Cooling", "The dewar is icing up"))
    power_loss()
    start([])
    expect team.board().stations.map(it => it.answer)
      == [Answer.unanswered, Answer.no, between("09:00", "10:00"), Answer.unanswered]
    expect team.station("Cooling").note == "The dewar is icing up"
  })
}

test "nobody but its owner answers for a system, not even the director or an admin" {
  play(() => {
    team = Team()
    for call in [team.yes("Weather", "09:00", "10:00"), team.no("Weather")] {
      for client in [copy team.bo.client, copy team.dee.client, signed_in("admin")] {
        expect client.send(call) fails e and e.message == "Only Wen can answer for Weather."
      }

      expect anonymous().send(call) fails e and e.kind is :signed_out
    }

    expect team.wen.client.send(team.no("Wind")) fails e and e.kind is :not_found
    expect team.station("Weather").answer is :unanswered
  })
}

test "a yes that was held up can't undo a later no, but a no that was held up counts" {
  play(() => {
    team = Team()
    (late_yes, late_no) = (team.yes("Weather", "09:00", "10:00"), team.no("Weather"))
    team.wen.client.send(team.no("Weather"))
    expect team.wen.client.send(late_yes) fails e and e.message.contains("the yes wasn't saved")
    expect team.station("Weather").answer is :no

    team.wen.client.send(team.yes("Weather", "09:00", "10:00"))
    team.wen.client.send(late_no)
    expect team.station("Weather").answer is :no
  })
}

test "another system's answer doesn't get in the way of a yes" {
  play(() => {
    team = Team()
    weather = team.yes("Weather", "09:00", "10:00")
    team.bo.client.send(team.no("Batteries"))
    team.wen.client.send(weather)
  })
}

test "a yes needs times that make sense" {
  now = at("09:00")
  expect checked_span(at("08:00"), at("09:01"), now).until == at("09:01")
  expect checked_span(now, now + 720h, now).length() == 720h
  expect checked_span(at("10:00"), each(at("10:00"), at("09:30")), now) fails e
    and e.message.contains("end after it begins")
  expect checked_span(at("08:00"), each(now, at("08:30")), now) fails e
    and e.message.contains("already passed")
  expect checked_span(now, now + 720h + 1m, now) fails e and e.message.contains("Check the dates")
  expect checked_span(now - 721h, now + 1h, now) fails e and e.message.contains("Check the dates")
  expect checked_span(now, now + 90s, now) fails e and e.message.contains("whole minutes")
}
